// The sixteen things that the selected tile could be, to mark or to rule out.
import ./dial { LeakShape }
import ./edits
import ./game
import ./rhythm { Spacing, Tile, leaks_every }
import ./selection

var is_ruling_out = false
var pointed_at: Tile? = none

// The rhythm whose beats are lit on the strips.
pub live tried = @pointed_at else game.sheet.notes(selection.spot).mark else Tile.dry

pub fn choose(tile: Tile) {
  if @is_ruling_out { edits.toggle_ruled_out(tile) } else { edits.toggle_mark(tile) }
}

pub fn choose_spacing(spacing: Spacing) {
  if @is_ruling_out { edits.toggle_spacing(spacing) } else { edits.mark_next_leak(spacing) }
}

pub view Chooser() {
  // A choice that's removed from under the pointer never hears it leave.
  task start_afresh {
    restart on game.level

    @pointed_at = none
    @is_ruling_out = false
  }

  <div class="chooser" class.ruling-out={@is_ruling_out}>
    <div class="prompt">
      <p>
        if @is_ruling_out {
          "What can't it be?"
        } else {
          "How often does it drip, and from which beat?"
        }
      </p>
      <label><input type="checkbox" role="switch" checked={edit @is_ruling_out}/>"Rule out"</label>
    </div>
    for spacing in Spacing.all {
      <span class="spacing">"every " <b>{spacing.beats}</b></span>
      for i, tile in leaks_every(spacing) key i { <Choice tile={tile}/> }
      if spacing == :two { <Choice tile={:dry}/> }
      if spacing == :three {
        <button class="silences small" on.click={edits.use_silences()}>"Use silences"</button>
      }
    }
  </div>
}

view Choice(tile: Tile) {
  live notes = game.sheet.notes(selection.spot)
  live is_ruled_out = @notes.ruled_out.has(tile)

  <button
    class="choice plain"
    class.dry={tile == :dry}
    class.ruled-out={@is_ruled_out}
    aria-label={if @is_ruled_out { "{tile.describe()}, ruled out" } else { tile.describe() }}
    aria-pressed={@notes.mark == tile}
    on.click={choose(tile)}
    on.pointerenter={@pointed_at = tile}
    on.pointerleave={@pointed_at = none}
    on.contextmenu.prevent={edits.toggle_ruled_out(tile)}
  >
    <LeakShape tile={tile} caption={if tile is :leak(leak) { "{leak.first + 1}" } else { "dry" }}/>
  </button>
}
