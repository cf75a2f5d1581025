// The puzzle that's being played, and the player's work on it.
import json { Json }
import page
import storage
import extra/undo
import ./address
import ./attic { Strip }
import ./grid { Line, Spot }
import ./level { Level }
import ./player
import ./preferences
import ./rhythm { Beat, Spacing, Tile }
import ./sheet { Sheet }

// Levels are named here by their ids.
data Progress { sheets: Map<Text, Sheet> = Map(), solved: List<Text> = [] }

Progress is Json

live progress =
  storage.slot("progress", Progress {}, on.outside_change: forget_history_if_stale(@sheet))

pub var history = undo.History<Sheet>.new()

// The sheet as this tab left it, which is what the history leads to.
var left_sheet = Sheet()

pub live level = address.level
pub live puzzle = @level.puzzle()
pub live grid = @puzzle.answer.grid
pub live sheet: Sheet = @progress.value.sheets.get(@level.id()) else Sheet()
pub live guess = @sheet.guess(@grid)
pub live is_solved = @puzzle.is_solved_by(@guess)

// A selection belongs to its level, since the next one may have fewer tiles.
var selection: (Level, Spot)? = none

pub live selected: Spot = if @selection is some((owner, spot)) and owner == @level {
  spot
} else {
  0
}

pub live selected_lines = [@grid.row_of(@selected), @grid.column_of(@selected)]

pub fn clue(line: Line) -> Strip { @puzzle.answer.strip(line) }

// Someone who plays by ear sees only what they've jotted down themselves.
pub fn written(line: Line) -> Strip {
  if preferences.shows_strips { clue(line) } else { @sheet.jotted(line) }
}

pub fn is_matched(line: Line) -> Bool { @guess.strip(line) == clue(line) }

pub fn was_ever_solved(other: Level) -> Bool { @progress.value.solved.has(other.id()) }

pub fn select(spot: Spot) {
  @selection = (@level, spot)
  bring_focus_along()
}

pub fn focus_selected() { Window.focus(selected_id()) }

fn selected_id() -> Text { "tile-{@grid.name_of(@selected)}" }

// The keys act on the selected tile, so no other may be left with the focus.
fn bring_focus_along() {
  if page.exists(".tile:focus:not(#{selected_id()})") { focus_selected() }
}

task bring_focus_to_new_level {
  restart on @level

  await next_draw()
  bring_focus_along()
}

pub fn toggle_mark(tile: Tile) { change((it, spot) => it.toggle_mark(spot, tile)) }

pub fn mark_next_leak(spacing: Spacing) { change((it, spot) => it.mark_next_leak(spot, spacing)) }

pub fn toggle_ruled_out(tile: Tile) { change((it, spot) => it.toggle_ruled_out(spot, tile)) }

pub fn toggle_spacing(spacing: Spacing) { change((it, spot) => it.toggle_spacing(spot, spacing)) }

pub fn erase() { change((it, spot) => it.erase(spot)) }

pub fn cycle_jot(line: Line, beat: Beat) { change((it, _) => it.cycle_jot(line, beat)) }

pub fn start_over() { change((it, _) => it = Sheet()) }

// `make_change` is given the sheet and the selected tile.
fn change(make_change: pure fn(edit Sheet, Spot)) {
  spot = @selected
  (before, after) = save(it => make_change(edit it, spot))
  forget_history_if_stale(before)
  if before != after { @history.record(before) }
  @left_sheet = after
}

pub fn step_back() {
  var earlier = copy @left_sheet
  if @history.undo(edit earlier) { restore(earlier) }
}

pub fn step_forward() {
  var later = copy @left_sheet
  if @history.redo(edit later) { restore(later) }
}

fn restore(wanted: Sheet) {
  expected = copy @left_sheet
  (before, after) = save(it => if it == expected { it = wanted })
  forget_history_if_stale(before)
  @left_sheet = after
}

// Once another tab has changed this attic's sheet, Undo would erase its work.
fn forget_history_if_stale(saved: Sheet) {
  if saved != @left_sheet { @history.clear() }
}

task forget_history_on_leaving {
  restart on @level

  @history.clear()
}

// Changes the newest saved sheet, which this tab may not have seen, and returns it as it was before
// and after.
fn save(make_change: pure fn(edit Sheet)) -> (Sheet, Sheet) {
  (id, open_puzzle) = (@level.id(), @puzzle)
  (before, after, is_win) = @progress.change(it => {
    found = copy it.sheets.get(id) else Sheet()
    var changed = copy found
    make_change(edit changed)
    wins = changed != found and open_puzzle.is_solved_by(changed.guess(open_puzzle.answer.grid))
    if wins and not it.solved.has(id) { it.solved.push(id) }
    if changed == Sheet() { _ = it.sheets.swap_remove(id) } else { it.sheets[id] = changed }
    (found, changed, wins)
  })

  if is_win {
    player.play(:piece)
    Window.focus("finale")
  }

  (before, after)
}
