// Proves that the steps go as far as the solver does, and so to the end of any puzzle.
import ./attic { Attic, pulse_by_tiles }
import ./grid { Line, Spot, each_tile_drips_into_two_pans }
import ./puzzle { Puzzle }
import ./reason { Reason, a_reason_is_sound }
import ./rhythm { Beat }
import ./sheet { Sheet }
import ./solver { is_spent, is_stuck }
import ./step_search { has_no_steps }

proof fn every_option_is_permitted(reason: Reason, answer: Attic, sheet: Sheet, spot: Spot) {
  require sheet.allows(answer) and has_no_steps(answer, sheet) and spot < answer.tiles.size
  require reason.holds(answer, sheet, spot)
  claim every tile in sheet.options(spot) { reason.permits(answer, spot, tile) }

  a_reason_is_sound(reason, answer, sheet, spot, answer)
}

// Whatever the solver can deduce from a beat is one of the reasons here.
proof fn every_beat_is_spent(answer: Attic, sheet: Sheet, line: Line, spot: Spot, beat: Beat) {
  require sheet.allows(answer) and has_no_steps(answer, sheet)
  require answer.grid.spots_in(line).has(spot)
  claim is_spent(sheet, answer, line, spot, beat)

  spots = answer.grid.spots_in(line)
  sure = spots.filter(other => other != spot and sheet.options(other).all(it => it.drips_on(beat)))
  able = spots.filter(other => other != spot and sheet.options(other).any(it => it.drips_on(beat)))
  prove every at in spots { sheet.options(at).has(answer.tiles[at]) }
  pulse_by_tiles(answer, line, beat)
  match answer.pulse(line, beat) {
    :silent => {
      each_tile_drips_into_two_pans(answer.grid, spot, line)
      every_option_is_permitted(:silences, answer, sheet, spot)
      prove every tile in sheet.options(spot) { not tile.drips_on(beat) }
    }
    :single => {
      if able.is_empty() {
        every_option_is_permitted(:beat(line, beat, :alone), answer, sheet, spot)
      }

      if sure.size > 0 {
        every_option_is_permitted(:beat(line, beat, :yields_to(sure[0])), answer, sheet, spot)
      }
    }
    :crowded => {
      if able.size == 1 {
        every_option_is_permitted(:beat(line, beat, :joins(able[0])), answer, sheet, spot)
      }
    }
  }
}

// The steps can't run out while a tile of a puzzle is unmarked.
pub proof fn steps_last_to_the_end(puzzle: Puzzle, sheet: Sheet) {
  spec answer = puzzle.answer

  require sheet.allows(answer) and has_no_steps(answer, sheet)

  claim every spot in 0..answer.tiles.size { sheet.notes(spot).mark == answer.tiles[spot] }

  prove every line: Line {
    every spot in answer.grid.spots_in(line) {
      every beat: Beat { is_spent(sheet, answer, line, spot, beat) }
    }
  } by {
    every_beat_is_spent(answer, sheet, line, spot, beat)
  }

  // A puzzle then leaves each tile one option, which would be a step if the tile had no mark.
  prove is_stuck(sheet, answer)
  prove every spot in 0..answer.tiles.size { sheet.notes(spot).mark == answer.tiles[spot] } by {
    prove not Reason.last_option.gives_a_step(answer, sheet, spot)
  }
}
