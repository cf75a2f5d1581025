// Every way in which the player changes the open attic's sheet.
import ./game
import ./grid { Line, Spot }
import ./hint { Hint }
import ./history
import ./player
import ./preferences
import ./rhythm { Beat, Spacing, Tile }
import ./saves
import ./selection
import ./sheet { Sheet }
import ./silences

pub fn toggle_mark(tile: Tile) { change((it, spot) => it.toggle_mark(spot, tile)) }

pub fn mark_next_leak(spacing: Spacing) { change((it, spot) => it.mark_next_leak(spot, spacing)) }

pub fn toggle_ruled_out(tile: Tile) { change((it, spot) => it.toggle_ruled_out(spot, tile)) }

pub fn toggle_spacing(spacing: Spacing) { change((it, spot) => it.toggle_spacing(spot, spacing)) }

pub fn use_silences() {
  (answer, shows_strips) = (game.puzzle.answer, preferences.shows_strips)
  change((it, spot) => silences.use_silences(edit it, answer, spot, shows_strips))
}

pub fn carry_out(given: Hint) {
  answer = game.puzzle.answer
  selection.select(given.spot())
  change((it, _) => given.carry_out(answer, edit it))
}

pub fn erase() { change((it, spot) => it.erase(spot)) }

pub fn cycle_jot(line: Line, beat: Beat) { change((it, _) => it.cycle_jot(line, beat)) }

// This doesn't ask first, as `start_over` does.
pub fn clear_sheet() { change((it, _) => it = Sheet()) }

pub fn undo() {
  if history.step_back() is some(earlier) { save_and_celebrate_if_solved(earlier) }
}

pub fn redo() {
  if history.step_forward() is some(later) { save_and_celebrate_if_solved(later) }
}

// `make_change` is given the newest saved sheet and the selected tile.
fn change(make_change: pure fn(edit Sheet, Spot)) {
  history.catch_up()
  var changed = copy game.sheet
  make_change(edit changed, selection.spot)
  if changed == game.sheet { return }
  history.add_step(changed)
  save_and_celebrate_if_solved(changed)
}

// Only a change that's made in this tab starts the piece and moves the focus to its score.
fn save_and_celebrate_if_solved(changed: Sheet) {
  is_solved = game.puzzle.is_solved_by(changed.guess(game.grid))
  saves.save(game.level, changed, is_solved)
  if is_solved {
    player.play(:piece)
    Window.focus("finale")
  }
}
