// The open attic's puzzle, and the player's work on it as it stands. `edits` changes that work.
import ./address
import ./attic { Strip }
import ./grid { Line }
import ./preferences
import ./saves
import ./sheet { Sheet, WrittenStrip }

pub live level = address.level
pub live puzzle = @level.puzzle()
pub live grid = @puzzle.answer.grid
live saved_sheet = saves.work(@level).sheet
pub live is_unreadable = @saved_sheet is none
pub live sheet: Sheet = @saved_sheet else Sheet()

// The whole attic as it's marked. Yours is one line of this.
pub live guess = @sheet.guess(@grid)
pub live is_solved = @puzzle.is_solved_by(@guess)

pub fn clue(line: Line) -> Strip { @puzzle.answer.strip(line) }

// Someone who plays by ear sees only what they've jotted down themselves.
pub fn written(line: Line) -> WrittenStrip {
  if preferences.shows_strips { clue(line).map(pulse => some(pulse)) } else { @sheet.jotted(line) }
}

pub fn is_matched(line: Line) -> Bool { @guess.strip(line) == clue(line) }
