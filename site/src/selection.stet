// The tile that's being worked on, and the focus, which keeps to it.
import page
import ./game
import ./grid { Spot }
import ./level { Level }

// A selection belongs to its level, since the next one may have fewer tiles.
var latest: (Level, Spot)? = none

pub live spot: Spot = if @latest is some((owner, chosen)) and owner == game.level {
  chosen
} else {
  0
}

pub live lines = [game.grid.row_of(@spot), game.grid.column_of(@spot)]

pub fn select(chosen: Spot) {
  @latest = (game.level, chosen)
  bring_focus_along()
}

pub fn focus() { Window.focus(tile_id()) }

fn tile_id() -> Text { "tile-{game.grid.name_of(@spot)}" }

// The keys act on the selected tile, so no other may be left with the focus.
fn bring_focus_along() {
  if page.exists(".tile:focus:not(#{tile_id()})") { focus() }
}

task bring_focus_to_new_level {
  restart on game.level

  await next_draw()
  bring_focus_along()
}
