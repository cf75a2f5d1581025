// The puzzle that's being played, and the player's work on it.
import json { Json }
import storage
import extra/undo
import ./address
import ./attic { Strip }
import ./grid { Line, Spot }
import ./level { Level }
import ./player
import ./preferences
import ./rhythm { Spacing, Tile }
import ./sheet { Sheet }

// Levels are named here by their ids.
data Progress { sheets: Map<Text, Sheet> = Map(), solved: List<Text> = [] }

Progress is Json

// Another tab's save clears the history, so that Undo can't erase that tab's work.
live progress = storage.slot("progress", Progress {}, on.outside_change: @history.clear())
pub var history = undo.History<Sheet>.new()

pub live level = address.level
pub live puzzle = @level.puzzle()
pub live grid = @puzzle.answer.grid
pub live sheet = @progress.value.sheets.get(@level.id()) else Sheet()
pub live guess = @sheet.guess(@grid)
pub live is_solved = @puzzle.is_solved_by(@guess)

// A selection belongs to its level, since the next one may have fewer tiles.
var selection: (Level, Spot)? = none

pub live selected: Spot = if @selection is some((owner, spot)) and owner == @level {
  spot
} else {
  0
}

pub live selected_lines = [@grid.row_of(@selected), @grid.column_of(@selected)]

pub fn clue(line: Line) -> Strip { @puzzle.answer.strip(line) }

// Someone who plays by ear sees only what they've jotted down themselves.
pub fn written(line: Line) -> Strip {
  if preferences.shows_strips { clue(line) } else { @sheet.jotted(line) }
}

pub fn is_matched(line: Line) -> Bool { @guess.strip(line) == clue(line) }

pub fn was_ever_solved(other: Level) -> Bool { @progress.value.solved.has(other.id()) }

pub fn select(spot: Spot) { @selection = (@level, spot) }

pub fn change(make_change: fn(edit Sheet)) {
  var changed = copy @sheet
  make_change(edit changed)
  if changed == @sheet { return }
  @history.record(@sheet)
  save(changed)
}

pub fn toggle_mark(tile: Tile) { change(it => it.toggle_mark(@selected, tile)) }

pub fn mark_next_leak(spacing: Spacing) { change(it => it.mark_next_leak(@selected, spacing)) }

pub fn toggle_ruled_out(tile: Tile) { change(it => it.toggle_ruled_out(@selected, tile)) }

pub fn erase() { change(it => it.erase(@selected)) }

pub fn start_over() { change(it => it = Sheet()) }

pub fn step_back() {
  var earlier = copy @sheet
  if @history.undo(edit earlier) { save(earlier) }
}

pub fn step_forward() {
  var later = copy @sheet
  if @history.redo(edit later) { save(later) }
}

task forget_history {
  restart on @level

  @history.clear()
}

fn save(changed: Sheet) {
  id = @level.id()
  is_win = @puzzle.is_solved_by(changed.guess(@grid))
  @progress.change(it => {
    if is_win and not it.solved.has(id) { it.solved.push(id) }
    if changed == Sheet() { _ = it.sheets.swap_remove(id) } else { it.sheets[id] = changed }
  })

  if is_win {
    player.play(:piece)
    Window.focus("finale")
  }
}
