import ./ceiling { Ceiling }
import ./game
import ./house { House }

view Page() {
  <div class="page dark">
    <header><h1>"Pans Under the Roof"</h1></header>
    <main>
      <p class="lesson">{game.level.lesson()}</p>
      <div class="scene"><House><Ceiling/></House></div>
    </main>
  </div>
}
