// Finds a mistake, or else the next step that a stuck player could take, and carries it out.
import ./attic { Attic }
import ./grid { Spot }
import ./no_dead_end { steps_last_to_the_end }
import ./puzzle { Puzzle }
import ./rhythm { Tile }
import ./sheet { Sheet }
import ./step { Step }
import ./step_search

pub type Hint = mistake(Spot) | step(Step)

pub fn Hint.spot(self) -> Spot {
  match self {
    :mistake(spot) => spot
    :step(given) => given.spot
  }
}

pub fn is_mistaken(answer: Attic, sheet: Sheet, spot: Spot) -> Bool {
  // A marked tile is judged by its mark, so a right one is never called wrong.
  claim match sheet.notes(spot).mark {
    some(mark) => result == (mark != answer.tiles[spot])
    none => result == sheet.notes(spot).ruled_out.has(answer.tiles[spot])
  }

  notes = sheet.notes(spot)
  tile = answer.tiles[spot]
  (notes.mark is some(mark) and mark != tile) or notes.ruled_out.has(tile)
}

// A mistake comes first, since nothing sound can be built on it.
pub fn find(answer: Attic, sheet: Sheet) -> Hint? {
  claim if result is some(:mistake(spot)) {
    spot < answer.tiles.size and is_mistaken(answer, sheet, spot)
  } else {
    every spot in 0..answer.tiles.size { not is_mistaken(answer, sheet, spot) }
  }

  claim if result is some(:step(given)) {
    given.is_true_of(answer, sheet)
      and given.follows(answer, sheet)
      and given.left.has(answer.tiles[given.spot])
  }

  claim if result is some(:step(given)) { given.reason.gives_a_step(answer, sheet, given.spot) }
  claim if result is none {
    sheet.allows(answer) and step_search.has_no_steps(answer, sheet)
  }

  for spot in 0..answer.tiles.size {
    if is_mistaken(answer, sheet, spot) { return Hint.mistake(spot) }
  }

  found = try step_search.next(answer, sheet)
  proof step.a_true_step_follows(found, answer, sheet)
  Hint.step(found)
}

// This is the whole rule of when a hint that's showing stays.
spec fn Hint.stays(self, answer: Attic, sheet: Sheet) -> Bool {
  match self {
    :mistake(spot) => is_mistaken(answer, sheet, spot)
    :step(given) => {
      right = answer.tiles[given.spot]

      // Its tile is unmarked, its reason holds, and it leaves the answer and nothing new.
      still_follows = given.reason.applies(answer, sheet, given.spot)
        and given.leaves_now(answer, sheet, right)
        and every tile: Tile {
          not given.leaves_now(answer, sheet, tile) or given.left.has(tile)
        }

      // One that has come down to one option isn't carried out until that's marked.
      can_fill_in = every tile: Tile { given.leaves_now(answer, sheet, tile) == (tile == right) }
      can_cross_off = given.reason.has_any_to_cross_off(answer, sheet, given.spot)

      sheet.guess(answer.grid) != answer and still_follows and (can_fill_in or can_cross_off)
    }
  }
}

// What to show of an earlier hint now that the notes may have changed, or none if it should go.
pub fn Hint.as_it_stands(self, answer: Attic, sheet: Sheet) -> Hint? {
  claim (result is not none) == @stays(answer, sheet)

  // One that stays is the same hint. All that it now says is true, and its button has work to do.
  claim if result is some(standing) {
    match (self, standing) {
      (:step(given), :step(now)) => (now.spot, now.reason) == (given.spot, given.reason)
        and now.is_true_of(answer, sheet)
        and now.follows(answer, sheet)
        and now.left.has(answer.tiles[now.spot])
        and (now.left.size == 1 or any tile in sheet.options(now.spot) { not now.left.has(tile) })
      else => standing == self
    }
  }

  match self {
    :mistake(spot) => if is_mistaken(answer, sheet, spot) { self } else { none }
    :step(given) => {
      now = try Step.by(given.reason, answer, sheet, given.spot)
      proof step.a_true_step_follows(now, answer, sheet)

      // If the tile's answer has been crossed off since, whatever is left would be wrong.
      if not now.left.has(answer.tiles[now.spot]) { return none }
      if not now.left.all(tile => given.left.has(tile)) { return none }
      prove if now.left.size > 1 { now.left[0] != now.left[1] }
      has_work = now.left.size == 1 or now.left.size < sheet.options(now.spot).size
      if has_work and sheet.guess(answer.grid) != answer { Hint.step(now) } else { none }
    }
  }
}

// The tile has gained its right mark, or has lost an option, gained none and kept its answer. That
// can only happen so often.
spec fn is_nearer(answer: Attic, spot: Spot, before: Sheet, after: Sheet) -> Bool {
  right = answer.tiles[spot]
  if after.notes(spot).mark is some(mark) {
    mark == right and before.notes(spot).mark != right
  } else {
    before.notes(spot).mark is none
      and after.is_option(spot, right)
      and every tile: Tile {
        before.is_option(spot, tile) or not after.is_option(spot, tile)
      }
      and any tile: Tile {
        before.is_option(spot, tile) and not after.is_option(spot, tile)
      }
  }
}

// Another tab may have changed the sheet since the hint was shown, so it's judged again here.
pub fn Hint.carry_out(self, answer: Attic, edit sheet: Sheet) {
  claim sheet.differs_only_at(@spot(), old sheet)
  claim if @as_it_stands(answer, old sheet) is not none {
    is_nearer(answer, @spot(), old sheet, sheet)
  }

  standing = @as_it_stands(answer, sheet) else return
  match standing {
    :mistake(spot) => sheet.toggle_mark(spot, answer.tiles[spot])
    :step(given) if given.left.size == 1 => sheet.toggle_mark(given.spot, given.left[0])
    :step(given) => sheet.keep_only(given.spot, given.left)
  }
}

// Whatever the notes, there's a hint to carry out until the puzzle is solved.
pub proof fn hints_never_run_out(puzzle: Puzzle, sheet: Sheet) {
  spec answer = puzzle.answer

  require sheet.guess(answer.grid) != answer

  claim if find(answer, sheet) returns found {
    found is some(given) and given.as_it_stands(answer, sheet) is not none
  }

  if find(answer, sheet) returns found {
    if found is none { steps_last_to_the_end(puzzle, sheet) }
  }
}
