import ./level { Level }
import ./samples { attic_of, tile_of }

test "hints alone solve any level, and each one's reasons leave just the right tile" (
  level: Level,
) {
  set_time_limit(120s)
  answer = level.puzzle().answer
  var sheet = Sheet()
  for _ in answer.tiles {
    some(:lead(lead)) = find(answer, sheet) else panic("no lead")
    left = lead.candidates.filter(tile => lead.reasons.all(reason => reason.permits(tile)))
    expect left == [answer.tiles[lead.spot]]
    sheet.toggle_mark(lead.spot, left[0])
  }

  expect sheet.guess(answer.grid) == answer
  expect find(answer, sheet) is none
}

test "a wrong mark, or the answer ruled out, is pointed out first" {
  answer = attic_of("3@1 4@1 / - 6@3")
  var sheet = Sheet()
  sheet.toggle_ruled_out(3, :dry)
  expect find(answer, sheet) is some(:lead(_))
  sheet.toggle_ruled_out(3, tile_of("6@3"))
  expect find(answer, sheet) == Hint.mistake(3)
  sheet.toggle_mark(1, :dry)
  expect find(answer, sheet) == Hint.mistake(1)
}

test "each kind of reason has its own words" {
  // Row A is "X..oo.o.oo..".
  (beat, drips, words) = each(
    (0, true, "Without a drip from A1, beat 1 of row A can't be crowded."),
    (3, true, "No other tile can make the drip on beat 4 of row A."),
    (4, false, "The one drip on beat 5 of row A has to come from another tile."),
  )
  reason = Deduction { spot: 0, line: :row(0), beat, drips }
  expect explain_reason(attic_of("3@1 4@1 / - 6@3"), reason) == words
}

test "a hint builds on the player's marks" {
  // These leaks could swap corners, so the clues alone settle nothing.
  answer = attic_of("4@1 - / - 4@1")
  var sheet = Sheet()
  expect find(answer, sheet) is none
  sheet.toggle_mark(0, tile_of("4@1"))
  expect find(answer, sheet)?.spot() == 1
}
