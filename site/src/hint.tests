import ./grid { Grid }
import ./level { Level }
import ./rhythm { all_beats }
import ./samples { attic_from, attic_of, tile_of }
import ./tour

test "hints alone solve any level, and each one's reasons leave just the right tile" (
  level: Level,
) {
  set_time_limit(120s)
  answer = level.puzzle().answer
  var sheet = Sheet()
  for _ in answer.tiles {
    some(:lead(lead)) = find(answer, sheet) else panic("no lead")
    left = lead.candidates.filter(tile => lead.reasons.all(reason => reason.permits(tile)))
    expect left == [answer.tiles[lead.spot]]
    sheet.toggle_mark(lead.spot, left[0])
  }

  expect sheet.guess(answer.grid) == answer
  expect find(answer, sheet) is none
}

// Every lead that's given to someone who fills in each hint in turn.
fn leads_through(answer: Attic) -> List<Lead> {
  var sheet = Sheet(), leads = List<Lead>()
  while find(answer, sheet) is some(:lead(lead)) {
    sheet.toggle_mark(lead.spot, answer.tiles[lead.spot])
    leads.push(lead)
  }

  leads
}

// The tiles that could go in a spot without turning any pan's silence into a drip.
fn quiet_swaps(answer: Attic, spot: Spot) -> List<Tile> {
  all_tiles.filter(tile => {
    var swapped = copy answer
    swapped.tiles[spot] = tile
    answer.grid.lines().all(
      line => all_beats.all(
        beat => answer.pulse(line, beat) != :silent or swapped.pulse(line, beat) == :silent
      )
    )
  })
}

// Reads a hint's sentences, and holds each against the answer.
fn expect_true_words(answer: Attic, lead: Lead) {
  grid = answer.grid
  name = grid.name_of(lead.spot)
  silences = "silences of row {name[..1]} and column {name[1..]}"
  options = quiet_swaps(answer, lead.spot)
  sentences = lead.explain(answer)
  if options == [Tile.dry] {
    expect sentences == ["No rhythm fits between the {silences}, so {name} is dry."]
    return
  }

  listed = if options.size > 4 {
    ""
  } else {
    ": " + options.map(tile => tile.describe()).join(", or ")
  }

  expect sentences[0] == "The {silences} leave {options.size} options for {name}{listed}."
  expect sentences[1 + lead.reasons.size..] == ["Only one option fits."]
  for i, reason in lead.reasons {
    beat = "beat {reason.beat + 1} of {reason.line.describe()}"
    spots = grid.spots_in(reason.line)
    dripping = spots.filter(spot => answer.tiles[spot].drips_on(reason.beat))
    expect spots.has(lead.spot)
    expect sentences[1 + i] == match (dripping.has(lead.spot), dripping.size) {
      (true, 1) => "No other tile can make the drip on {beat}."
      (true, 2) => "Without a drip from {name}, {beat} can't be crowded."
      (false, 1) => "The one drip on {beat} has to come from another tile."
      else => panic("nothing about the tile follows from this beat")
    }
  }
}

test "every sentence of every hint on the tour is true" {
  for stop in tour.stops {
    leads = leads_through(stop.answer)
    expect leads.size == stop.answer.tiles.size
    for lead in leads { expect_true_words(stop.answer, lead) }
  }
}

test "every sentence of a hint is true in any attic" (grid: Grid, tiles: [Tile; 16]) {
  answer = attic_from(grid, tiles)
  for lead in leads_through(answer) { expect_true_words(answer, lead) }
}

test "a wrong mark, or the answer ruled out, is pointed out first" {
  answer = attic_of("3@1 4@1 / - 6@3")
  var sheet = Sheet()
  sheet.toggle_ruled_out(3, :dry)
  expect find(answer, sheet) is some(:lead(_))
  sheet.toggle_ruled_out(3, tile_of("6@3"))
  expect find(answer, sheet) == Hint.mistake(3)
  sheet.toggle_mark(1, :dry)
  expect find(answer, sheet) == Hint.mistake(1)
}

test "each kind of reason has its own words" {
  // Row A is "X..oo.o.oo..".
  (beat, drips, words) = each(
    (0, true, "Without a drip from A1, beat 1 of row A can't be crowded."),
    (3, true, "No other tile can make the drip on beat 4 of row A."),
    (4, false, "The one drip on beat 5 of row A has to come from another tile."),
  )
  reason = Deduction { spot: 0, line: :row(0), beat, drips }
  expect explain_reason(attic_of("3@1 4@1 / - 6@3"), reason) == words
}

test "a hint builds on the player's marks" {
  // These leaks could swap corners, so the clues alone settle nothing.
  answer = attic_of("4@1 - / - 4@1")
  var sheet = Sheet()
  expect find(answer, sheet) is none
  sheet.toggle_mark(0, tile_of("4@1"))
  expect find(answer, sheet)?.spot() == 1
}
