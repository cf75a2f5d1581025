import icons { Icon }
import widgets/dialog
import widgets/tooltips
import ./ceiling { Ceiling }
import ./finale { Finale }
import ./game
import ./help { Help }
import ./house { House }
import ./keys
import ./notebook { Notebook }
import ./notice { Notices }
import ./picker { Picker }
import ./player
import ./preferences
import ./speaker { Speaker, WebAudio }
import ./saves

with Speaker = WebAudio {}

// So the claims of `player.play` are about all that the speaker is ever given.
claim never uses Speaker.play except [player.play]

// So no attic's records are written but as `saves.write` claims.
claim never uses saves.put except [saves.write]

view Page() {
  var is_picking = false
  var shows_help = false

  <div class="page dark" on.keydown={keys.press(event)}>
    <header>
      <h1>"Pans Under the Roof"</h1>
      <button class="ghost" on.click={@is_picking = true}>
        <Icon name={icons.house}/>"Attics"
      </button>
      <button class="ghost" aria-label="How to play" on.click={@shows_help = true}>
        <Icon name={icons.circle_question_mark}/><span class="wide-only">"How to play"</span>
      </button>
    </header>
    <Notices/>
    <main>
      <p class="lesson" id="lesson" tabindex="-1">
        if game.is_solved {
          "Now each leak has a pan of its own, and each pan has a voice. Let the rain play."
        } else {
          {game.level.lesson()}
        }
      </p>
      <div class="scene">
        <House>
          <Ceiling/>
          if player.has_no_sound {
            <p class="alert warning" role="alert">
              "This browser isn't playing sound. The written strips give the same clues."
            </p>
          }
        </House>
        <div class="floor"><preferences.Controls/></div>
      </div>
      <section class="paper light" aria-label="Notebook">
        if game.is_solved { <Finale/> } else { <Notebook/> }
      </section>
    </main>
    if @is_picking { <Picker on.close={@is_picking = false}/> }
    if @shows_help { <Help on.close={@shows_help = false}/> }
    <div class="light"><dialog.ConfirmDialog/></div>
    <tooltips.Tooltips/>
  </div>
}
