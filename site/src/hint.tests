import ./level { Level }
import ./rhythm { Tile }
import ./samples { Scribble, attic_of, scribbled, tile_of }
import ./tour

// Returns how many hints it took.
fn solve_by_hints(answer: Attic, edit sheet: Sheet) -> Int {
  var count = 0
  while sheet.guess(answer.grid) != answer {
    given = find(answer, sheet) else panic("no hint")
    expect given.as_it_stands(answer, sheet) == given
    given.carry_out(answer, edit sheet)
    expect given.as_it_stands(answer, sheet) is none
      and not is_mistaken(answer, sheet, given.spot())
    count += 1
  }

  count
}

test "hints alone solve any level, from any notes" (level: Level, scribbles: List<Scribble>) {
  set_time_limit(120s)
  var sheet = scribbled(scribbles)
  _ = solve_by_hints(level.puzzle().answer, edit sheet)
}

test "the tour's attics take as many hints as the owner counted" {
  (number, count) = each((4, 8), (5, 13), (8, 23), (12, 43))
  var sheet = Sheet()
  expect solve_by_hints(tour.stops[number - 1].answer, edit sheet) == count
}

test "a wrong mark, or the answer ruled out, is pointed out first" {
  answer = attic_of("3@1 4@1 / - 6@3")
  var sheet = Sheet()
  sheet.toggle_ruled_out(3, :dry)
  expect find(answer, sheet) is some(:step(_))
  sheet.toggle_ruled_out(3, tile_of("6@3"))
  expect find(answer, sheet) == Hint.mistake(3)
  sheet.toggle_mark(1, :dry)
  expect find(answer, sheet) == Hint.mistake(1)
}

test "a hint builds on the player's marks and crossings" {
  // These leaks could swap corners, so the clues alone settle nothing.
  answer = attic_of("4@1 - / - 4@1")
  var sheet = Sheet()
  for spot in 0..4 { sheet.keep_only(spot, [Tile.dry, tile_of("4@1")]) }
  expect find(answer, sheet) is none
  sheet.toggle_ruled_out(0, :dry)
  expect find(answer, sheet)?.spot() == 0
  sheet.toggle_mark(0, tile_of("4@1"))
  expect find(answer, sheet)?.spot() == 1
}
