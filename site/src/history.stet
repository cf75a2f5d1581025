// The steps that Undo and Redo retrace. They go once they would erase another tab's work.
import storage
import extra/undo
import ./game
import ./saves
import ./sheet { Sheet }

var steps = undo.History<Sheet>.new()

// The sheet as this tab last knew it, which is what the steps lead to.
var latest = Sheet()

live other_tabs = storage.watch("", on.outside_change: catch_up())

pub live can_undo = @steps.can_undo()
pub live can_redo = @steps.can_redo()

// Reads the newest saved work. A tab that was frozen may not have heard of it, so this comes before
// every change.
pub fn catch_up() {
  saves.read_again()
  if game.sheet != @latest { @steps.clear() }
  @latest = game.sheet
}

pub fn add_step(changed: Sheet) { @steps.record(replace(edit @latest, changed)) }

// These two return the sheet to save, or none if there's no step to retrace.
pub fn step_back() -> Sheet? {
  if @can_undo { catch_up() }
  if @steps.undo(edit @latest) { @latest } else { none }
}

pub fn step_forward() -> Sheet? {
  if @can_redo { catch_up() }
  if @steps.redo(edit @latest) { @latest } else { none }
}

task forget_on_leaving {
  restart on game.level

  @steps.clear()
}
