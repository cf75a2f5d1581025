// The puzzle that's being played, and the player's work on it.
import storage
import extra/undo
import widgets/dialog
import ./address
import ./attic { Strip }
import ./grid { Line, Spot }
import ./hint { Hint }
import ./level { Level }
import ./player
import ./preferences
import ./rhythm { Beat, Spacing, Tile }
import ./saves
import ./selection
import ./sheet { Sheet, WrittenStrip }
import ./silences

live other_tabs = storage.watch("", on.outside_change: catch_up())

pub var history = undo.History<Sheet>.new()

// The sheet as this tab left it, which is what the history leads to.
var left_sheet = Sheet()

pub live level = address.level
pub live puzzle = @level.puzzle()
pub live grid = @puzzle.answer.grid
live saved_sheet = saves.work(@level).sheet
pub live is_unreadable = @saved_sheet is none
pub live sheet: Sheet = @saved_sheet else Sheet()
pub live guess = @sheet.guess(@grid)
pub live is_solved = @puzzle.is_solved_by(@guess)

pub fn clue(line: Line) -> Strip { @puzzle.answer.strip(line) }

// Someone who plays by ear sees only what they've jotted down themselves.
pub fn written(line: Line) -> WrittenStrip {
  if preferences.shows_strips { clue(line).map(pulse => some(pulse)) } else { @sheet.jotted(line) }
}

pub fn is_matched(line: Line) -> Bool { @guess.strip(line) == clue(line) }

pub fn was_ever_solved(other: Level) -> Bool { saves.work(other).is_lit }

pub fn toggle_mark(tile: Tile) { change((it, spot) => it.toggle_mark(spot, tile)) }

pub fn mark_next_leak(spacing: Spacing) { change((it, spot) => it.mark_next_leak(spot, spacing)) }

pub fn toggle_ruled_out(tile: Tile) { change((it, spot) => it.toggle_ruled_out(spot, tile)) }

pub fn toggle_spacing(spacing: Spacing) { change((it, spot) => it.toggle_spacing(spot, spacing)) }

pub fn use_silences() {
  (answer, shows_strips) = (@puzzle.answer, preferences.shows_strips)
  change((it, spot) => silences.cross_off(edit it, answer, spot, shows_strips))
}

pub fn carry_out(given: Hint) {
  answer = @puzzle.answer
  selection.select(given.spot())
  change((it, _) => given.carry_out(answer, edit it))
}

pub fn erase() { change((it, spot) => it.erase(spot)) }

pub fn cycle_jot(line: Line, beat: Beat) { change((it, _) => it.cycle_jot(line, beat)) }

// Only Back and Forward can open another attic meanwhile, and the dialog takes those as a no.
pub action start_over() {
  skip if running

  catch_up()
  if @sheet == Sheet() { return }
  asked = @level
  agrees = await dialog.confirm(
    "Clear your work on {asked.title()}?",
    detail: "Undo can bring it back, until you reload or leave this attic.",
    accept: "Start over",
    decline: "Keep my work",
    is_destructive: true,
  )

  if agrees and @level == asked { change((it, _) => it = Sheet()) }
}

// `make_change` is given the sheet and the selected tile.
fn change(make_change: pure fn(edit Sheet, Spot)) {
  spot = selection.spot
  (before, after) = save(it => make_change(edit it, spot))
  forget_history_if_stale(before)
  if before != after { @history.record(before) }
  @left_sheet = after
}

pub fn step_back() {
  var earlier = copy @left_sheet
  if @history.undo(edit earlier) { restore(earlier) }
}

pub fn step_forward() {
  var later = copy @left_sheet
  if @history.redo(edit later) { restore(later) }
}

fn restore(wanted: Sheet) {
  expected = copy @left_sheet
  (before, after) = save(it => if it == expected { it = wanted })
  forget_history_if_stale(before)
  @left_sheet = after
}

fn catch_up() {
  saves.read_again()
  forget_history_if_stale(@sheet)
}

// Once another tab has changed this attic's sheet, Undo would erase its work.
fn forget_history_if_stale(saved: Sheet) {
  if saved != @left_sheet { @history.clear() }
}

task forget_history_on_leaving {
  restart on @level

  @history.clear()
}

// Changes the newest saved sheet, which this tab may not have seen, and returns it as it was before
// and after.
fn save(make_change: pure fn(edit Sheet)) -> (Sheet, Sheet) {
  saves.read_again()
  before = copy @sheet
  var after = copy before
  make_change(edit after)
  if after == before { return (before, after) }

  is_win = @puzzle.is_solved_by(after.guess(@grid))
  saves.save(@level, after, is_win)
  if is_win {
    player.play(:piece)
    Window.focus("finale")
  }

  (before, after)
}
