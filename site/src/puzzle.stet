// An attic that's fair to set as a puzzle.
import ./attic { Attic }
import ./sheet { Sheet }
import ./solver { Options, clues_of, is_stuck }

// `rounds` is how long a chain of reasoning it takes, which is a measure of how hard it is.
pub type Puzzle { pub readonly answer: Attic, pub readonly rounds: Int }
  // Silent, single and crowded are enough to tell the answer from every other attic.
  claim every other: Attic {
    if other.sounds_like(@answer) { other == @answer }
  }
  // Taking one beat at a time never gets stuck while a wrong option is left.
  claim every sheet: Sheet {
    if is_stuck(sheet, @answer) {
      every spot in 0..@answer.tiles.size {
        every tile in sheet.options(spot) { tile == @answer.tiles[spot] }
      }
    }
  }

// Returns none unless reasoning from the clues alone settles every tile.
pub fn Puzzle.from_answer(answer: Attic) -> Puzzle? {
  claim if result is some(puzzle) { puzzle.answer == answer }

  var options = Options(answer.grid)
  rounds = options.narrow(clues_of(answer))
  if options.unsettled_count() > 0 { return none }
  prove options.allows(answer)
  prove every sheet: Sheet {
    if is_stuck(sheet, answer) { options.trails(sheet, answer) }
  }

  prove every spot in 0..answer.tiles.size { options.tiles[spot] == [answer.tiles[spot]] }
  Puzzle { answer, rounds }
}

// A guess wins when every pan sounds right, and then it has every tile right too.
pub fn Puzzle.is_solved_by(self, guess: Attic) -> Bool {
  claim result == (guess == @answer)

  guess.sounds_like(@answer)
}
