import ./rhythm { Tile, all_beats, all_tiles }
import ./samples { Scribble, attic_from, scribbled }
import ./step_words { explain }
import ./tour

// The tiles that could go in a spot without turning any pan's silence into a drip.
fn quiet_swaps(answer: Attic, spot: Spot) -> List<Tile> {
  all_tiles.filter(tile => {
    var swapped = copy answer
    swapped.tiles[spot] = tile
    answer.grid.lines().all(
      line => all_beats.all(
        beat => answer.pulse(line, beat) != :silent or swapped.pulse(line, beat) == :silent
      )
    )
  })
}

// A plain model of the rules in README.md. The lowest rank is the hint that should be given.
data Candidate { rank: List<Int>, spot: Spot, left: List<Tile>, why: Text }

fn candidates(answer: Attic, sheet: Sheet, quiet: [List<Tile>]) -> List<Candidate> {
  grid = answer.grid
  options = List.filled_by(answer.tiles.size, spot => {
    notes = sheet.notes(spot)
    all_tiles.filter(tile => (notes.mark else tile) == tile and not notes.ruled_out.has(tile))
  })

  var found = List<Candidate>()
  for spot, own in options {
    if sheet.notes(spot).mark is not none { continue }
    name = grid.name_of(spot)
    if own.size == 1 {
      found.push(Candidate {
        rank: [1, spot],
        spot,
        left: own,
        why: "Everything else is crossed off.",
      })
    }

    kept = own.filter(tile => quiet[spot].has(tile))
    if kept != own {
      why = "{name} can't drip in the silences of row {name[..1]} and column {name[1..]}."
      found.push(Candidate { rank: [2, kept.size, spot], spot, left: kept, why })
    }

    for order, line in grid.lines() {
      if not grid.spots_in(line).has(spot) { continue }
      others = grid.spots_in(line).filter(other => other != spot)
      for beat in all_beats {
        could = others.filter(other => options[other].any(tile => tile.drips_on(beat)))
        sure = others.filter(other => options[other].all(tile => tile.drips_on(beat)))
        (drips, words) = match answer.pulse(line, beat) {
          :single if could.is_empty() =>
            (true, "single, and no other tile there could drip then, so {name} must")
          :crowded if could.size == 1 => (
            true,
            "crowded, and only {grid.name_of(could[0])} could join in, so {name} must drip then",
          )
          :single if sure.size > 0 =>
            (false, "single, and {grid.name_of(sure[0])} must drip then, so {name} can't")
          else => continue
        }

        left = own.filter(tile => tile.drips_on(beat) == drips)
        if left == own { continue }
        why = "Beat {beat + 1} of {line.describe()} is {words}."
        found.push(Candidate { rank: [3, left.size, spot, order, beat], spot, left, why })
      }
    }
  }

  found
}

// Takes every step in turn, and holds each one and its words against the model and the answer.
fn expect_steps_like_the_model(answer: Attic, edit sheet: Sheet) {
  quiet = List.filled_by(answer.tiles.size, spot => quiet_swaps(answer, spot))
  while candidates(answer, sheet, quiet).min_by(found => found.rank) is some(best) {
    given = next(answer, sheet) else panic("no step")
    expect (given.spot, given.left) == (best.spot, best.left)
    expect given.left.has(answer.tiles[given.spot])

    (name, count) = (answer.grid.name_of(best.spot), best.left.size)
    listed = best.left.map(tile => tile.describe()).join(", or ")
    if count == 1 {
      expect explain(given, answer.grid) == "{best.why} Only {listed} is left for {name}."
      sheet.toggle_mark(best.spot, best.left[0])
    } else {
      ending = if count > 4 { "." } else { ": {listed}." }
      expect explain(given, answer.grid)
        == "{best.why} That leaves {count} options for {name}{ending}"
      sheet.keep_only(best.spot, best.left)
    }
  }

  expect next(answer, sheet) is none
}

test "every step on the tour is the model's, and they settle every tile" {
  set_time_limit(120s)
  for stop in tour.stops {
    var sheet = Sheet()
    expect_steps_like_the_model(stop.answer, edit sheet)
    for spot, tile in stop.answer.tiles { expect sheet.notes(spot).mark == tile }
  }
}

test "every step is the model's in any attic, from any notes that have no mistake" (
  grid: Grid,
  tiles: [Tile; 16],
  scribbles: List<Scribble>,
) {
  set_time_limit(120s)
  answer = attic_from(grid, tiles)
  var sheet = scribbled(scribbles)
  for spot, tile in answer.tiles {
    if not sheet.options(spot).has(tile) { sheet.erase(spot) }
  }

  expect_steps_like_the_model(answer, edit sheet)
}
