import ./grid { Grid }
import ./rhythm { Tile, all_tiles }
import ./samples { attic_of }

fn is_fair(code: Str) -> Bool { Puzzle.from_answer(attic_of(code)) is not none }

test "two lone leaks take two rounds: the silences, and then the drips" {
  expect Puzzle.from_answer(attic_of("4@1 - / - 3@2"))?.rounds == 2
}

test "an attic whose leaks could swap corners is refused" {
  expect attic_of("4@1 - / - 4@1").sounds_like(attic_of("- 4@1 / 4@1 -"))
  expect not is_fair("4@1 - / - 4@1")
}

test "an attic that only loudness could settle is refused" {
  three_drips = "6@1 6@1 6@1 / 6@1 6@1 6@1 / 6@1 6@1 6@1"
  expect attic_of(three_drips).sounds_like(attic_of("- 6@1 6@1 / 6@1 6@1 6@1 / 6@1 6@1 6@1"))
  expect not is_fair(three_drips)
}

test "a guess has to be the answer" {
  puzzle = Puzzle.from_answer(attic_of("4@1 - / - 3@2")) else panic("refused")
  expect puzzle.is_solved_by(attic_of("4@1 - / - 3@2"))
  expect not puzzle.is_solved_by(attic_of(each("4@1 - / - -", "- 4@1 / 3@2 -", "4@1 - / - 3@1")))
}

test "any single leak makes a fair puzzle" {
  tiles: List<Tile> = [:dry, all_tiles[each(0..16)], :dry, :dry]
  expect Puzzle.from_answer(Attic { grid: Grid { rows: 2, columns: 2 }, tiles }) is not none
}
