// The attic in the rain, which frames the puzzle and carries its name.
import ./game

pub view House(children: view()) {
  <section class="house" aria-label="The attic">
    <div class="gable">
      <svg viewBox="0 0 640 140" aria-hidden="true">
        <path class="chimney" d="M492 100V40h-6V28h52v12h-6v70z"/>
        <path class="wall" d="M20 141V130L320 12 620 130v11z"/>
        <path class="slates" d="M4 132 320 10 636 132"/>
        <path class="slate-edges" d="M320 4 2 127M320 4 638 127"/>
      </svg>
      <hgroup>
        <p>{game.level.caption()}</p>
        <h2>{game.level.title()}</h2>
      </hgroup>
    </div>
    <div class="room">children()</div>
  </section>
}
