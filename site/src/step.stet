// One step of reasoning about one tile, from a clue or two and the player's notes.
import ./attic { Attic }
import ./grid { Spot }
import ./reason { Reason, a_reason_is_sound }
import ./rhythm { Tile }
import ./sheet { Sheet }

// `left` is those of the tile's options that the reason permits.
pub data Step { spot: Spot, reason: Reason, left: List<Tile> }

// With the notes as they are now, this is an option that the step's reason permits.
pub spec fn Step.leaves_now(self, answer: Attic, sheet: Sheet, tile: Tile) -> Bool {
  sheet.is_option(@spot, tile) and @reason.permits(answer, @spot, tile)
}

// It's about an unmarked tile, its reason holds, and it lists once each option that's permitted.
pub spec fn Step.is_true_of(self, answer: Attic, sheet: Sheet) -> Bool {
  @spot < answer.tiles.size and @reason.applies(answer, sheet, @spot) and every tile: Tile {
    @left.count(other => other == tile) == (if @leaves_now(answer, sheet, tile) { 1 } else { 0 })
  }
}

// It's right for every attic that fits the notes and the clues that it names, whatever the rest
// say.
pub spec fn Step.follows(self, answer: Attic, sheet: Sheet) -> Bool {
  every attic: Attic {
    if sheet.allows(attic) and @reason.is_heard_in(attic, answer, @spot) {
      @left.has(attic.tiles[@spot])
    }
  }
}

pub proof fn a_true_step_follows(step: Step, answer: Attic, sheet: Sheet) {
  require step.is_true_of(answer, sheet)
  claim step.follows(answer, sheet)
  claim if sheet.allows(answer) { step.left.has(answer.tiles[step.spot]) }

  prove every attic: Attic {
    if sheet.allows(attic) and step.reason.is_heard_in(attic, answer, step.spot) {
      step.left.has(attic.tiles[step.spot])
    }
  } by {
    if sheet.allows(attic) and step.reason.is_heard_in(attic, answer, step.spot) {
      a_reason_is_sound(step.reason, answer, sheet, step.spot, attic)
    }
  }
}

// What a reason leaves of a tile, or none if the tile is marked or the reason doesn't hold.
pub fn Step.by(reason: Reason, answer: Attic, sheet: Sheet, spot: Spot) -> Step? {
  require spot < answer.tiles.size
  claim (result is not none) == reason.applies(answer, sheet, spot)
  claim if result is some(step) {
    step.is_true_of(answer, sheet) and (step.spot, step.reason) == (spot, reason)
  }

  claim if result is some(step) {
    (step.left.size < sheet.options(spot).size) == reason.has_any_to_cross_off(answer, sheet, spot)
  }

  if sheet.notes(spot).mark is not none or not reason.holds(answer, sheet, spot) { return none }
  Step { spot, reason, left: reason.leaves(answer, spot, sheet.options(spot)) }
}
