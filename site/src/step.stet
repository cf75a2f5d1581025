// One step of reasoning about one tile, from a clue or two and the player's notes.
import ./attic { Attic }
import ./grid { Spot }
import ./reason { Reason, a_reason_is_sound }
import ./rhythm { Tile }
import ./sheet { Sheet }

// `left` is those of the tile's options that the reason permits.
pub data Step { spot: Spot, reason: Reason, left: List<Tile> }

// It's about an unmarked tile, its reason holds, and it lists once each option that's permitted.
pub spec fn Step.is_true_of(self, answer: Attic, sheet: Sheet) -> Bool {
  @spot < answer.tiles.size
    and sheet.notes(@spot).mark is none
    and @reason.holds(answer, sheet, @spot)
    and every tile: Tile {
      is_left = sheet.is_option(@spot, tile) and @reason.permits(answer, @spot, tile)
      @left.count(other => other == tile) == (if is_left { 1 } else { 0 })
    }
}

// It's right for every attic that fits the notes and the clues that it names, whatever the rest
// say.
pub spec fn Step.follows(self, answer: Attic, sheet: Sheet) -> Bool {
  every attic: Attic {
    if sheet.allows(attic) and @reason.is_heard_in(attic, answer, @spot) {
      @left.has(attic.tiles[@spot])
    }
  }
}

pub proof fn a_true_step_follows(step: Step, answer: Attic, sheet: Sheet) {
  require step.is_true_of(answer, sheet)
  claim step.follows(answer, sheet)
  claim if sheet.allows(answer) { step.left.has(answer.tiles[step.spot]) }

  prove every attic: Attic {
    if sheet.allows(attic) and step.reason.is_heard_in(attic, answer, step.spot) {
      step.left.has(attic.tiles[step.spot])
    }
  } by {
    if sheet.allows(attic) and step.reason.is_heard_in(attic, answer, step.spot) {
      a_reason_is_sound(step.reason, answer, sheet, step.spot, attic)
    }
  }
}

pub spec fn Step.leaves_now(self, answer: Attic, sheet: Sheet, tile: Tile) -> Bool {
  sheet.is_option(@spot, tile) and @reason.permits(answer, @spot, tile)
}

pub spec fn Step.leaves_only(self, answer: Attic, sheet: Sheet, only: Tile) -> Bool {
  every tile: Tile { @leaves_now(answer, sheet, tile) == (tile == only) }
}

pub spec fn Step.has_any_to_cross_off(self, answer: Attic, sheet: Sheet) -> Bool {
  any tile in sheet.options(@spot) { not @reason.permits(answer, @spot, tile) }
}

// Its tile is unmarked, its reason holds, and it leaves nothing now that it didn't at first.
pub spec fn Step.still_follows(self, answer: Attic, sheet: Sheet) -> Bool {
  sheet.notes(@spot).mark is none
    and @reason.holds(answer, sheet, @spot)
    and every tile: Tile { not @leaves_now(answer, sheet, tile) or @left.has(tile) }
}

// The step with what it leaves now, or none if it no longer follows or has been carried out.
pub fn Step.as_it_stands(self, answer: Attic, sheet: Sheet) -> Step? {
  require @spot < answer.tiles.size
  claim if result is some(step) {
    step.is_true_of(answer, sheet) and (step.spot, step.reason) == (@spot, @reason)
  }

  claim if result is some(step) {
    step.left.size <= 1 or any tile in sheet.options(@spot) { not step.left.has(tile) }
  }

  claim if @is_true_of(answer, sheet) and @reason.gives_a_step(answer, sheet, @spot) {
    result is not none
  }

  claim if @still_follows(answer, sheet) {
    (result is not none)
      == (@has_any_to_cross_off(answer, sheet)
        or any only: Tile { @leaves_only(answer, sheet, only) })
  }

  if sheet.notes(@spot).mark is not none or not @reason.holds(answer, sheet, @spot) { return none }
  options = sheet.options(@spot)
  left = @reason.leaves(answer, @spot, options)
  prove every tile in left {
    if @is_true_of(answer, sheet) { @left.count(other => other == tile) == 1 and @left.has(tile) }
  }

  if not left.all(tile => @left.has(tile)) { return none }
  prove if left.size == 1 { @leaves_only(answer, sheet, left[0]) }

  // A step that has come down to one option isn't carried out until that's marked.
  if left.size == 1 or left.size < options.size { Step { ..self, left } } else { none }
}
