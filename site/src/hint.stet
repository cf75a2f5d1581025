// Finds a mistake, or else the next step that a stuck player could take, and carries it out.
import ./attic { Attic }
import ./grid { Spot }
import ./sheet { Sheet }
import ./step { Step }

pub type Hint = mistake(Spot) | step(Step)

pub fn Hint.spot(self) -> Spot {
  match self {
    :mistake(spot) => spot
    :step(given) => given.spot
  }
}

pub fn is_mistaken(answer: Attic, sheet: Sheet, spot: Spot) -> Bool {
  // A marked tile is judged by its mark, so a right one is never called wrong.
  claim match sheet.notes(spot).mark {
    some(mark) => result == (mark != answer.tiles[spot])
    none => result == sheet.notes(spot).ruled_out.has(answer.tiles[spot])
  }

  notes = sheet.notes(spot)
  tile = answer.tiles[spot]
  (notes.mark is some(mark) and mark != tile) or notes.ruled_out.has(tile)
}

// A mistake comes first, since nothing sound can be built on it.
pub fn find(answer: Attic, sheet: Sheet) -> Hint? {
  claim if result is some(:mistake(spot)) {
    spot < answer.tiles.size and is_mistaken(answer, sheet, spot)
  } else {
    every spot in 0..answer.tiles.size { not is_mistaken(answer, sheet, spot) }
  }

  claim if result is some(:step(given)) {
    given.is_true_of(answer, sheet)
      and given.follows(answer, sheet)
      and given.left.has(answer.tiles[given.spot])
  }

  for spot in 0..answer.tiles.size {
    if is_mistaken(answer, sheet, spot) { return Hint.mistake(spot) }
  }

  prove sheet.allows(answer)
  found = try step.next(answer, sheet)
  proof step.a_true_step_follows(found, answer, sheet)
  Hint.step(found)
}

// What to show of an earlier hint, now that the notes may have changed. It's none if that should
// go.
pub fn Hint.as_it_stands(self, answer: Attic, sheet: Sheet) -> Hint? {
  match self {
    :mistake(spot) => if is_mistaken(answer, sheet, spot) { self } else { none }
    :step(given) => {
      standing = try given.as_it_stands(answer, sheet)

      // If the tile's answer has been crossed off since, whatever is left would be wrong.
      is_right = standing.left.has(answer.tiles[given.spot])
      if is_right and sheet.guess(answer.grid) != answer { Hint.step(standing) } else { none }
    }
  }
}

// Another tab may have changed the sheet since the hint was shown, so it's judged again here.
pub fn Hint.carry_out(self, answer: Attic, edit sheet: Sheet) {
  claim sheet.differs_only_at(@spot(), old sheet)

  standing = @as_it_stands(answer, sheet) else return
  match standing {
    :mistake(spot) => sheet.toggle_mark(spot, answer.tiles[spot])
    :step(given) if given.left.size == 1 => sheet.toggle_mark(given.spot, given.left[0])
    :step(given) => sheet.keep_only(given.spot, given.left)
  }
}
