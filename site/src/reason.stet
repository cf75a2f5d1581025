// The reasons that a hint can give for narrowing a tile down, and the proof that they're sound.
import ./attic { Attic, pulse_by_tiles }
import ./chance { Chance }
import ./grid { Line, Spot }
import ./rhythm { Beat, Tile }
import ./sheet { Sheet }
import ./silences { keeps_silences, the_answer_keeps_its_silences }

// A tile makes a single beat alone, joins another in a crowded one, or yields a single one.
pub type Rule = alone | joins(Spot) | yields_to(Spot)

pub type Reason = last_option | silences | beat(line: Line, beat: Beat, rule: Rule)

// Whether what a reason says of its beat and of the line's other tiles is so.
pub fn Reason.holds(self, answer: Attic, sheet: Sheet, spot: Spot) -> Bool {
  :beat(line, beat, rule) = self else return true
  spots = answer.grid.spots_in(line)
  pulse = answer.pulse(line, beat)
  spots.has(spot) and match rule {
    :alone => pulse == :single and spots.all(at => at == spot or not could_drip(sheet, at, beat))
    :joins(other) => pulse == :crowded
      and other != spot
      and spots.has(other)
      and spots.all(at => at == spot or could_drip(sheet, at, beat) == (at == other))
    :yields_to(other) =>
      pulse == :single and other != spot and spots.has(other) and must_drip(sheet, other, beat)
  }
}

fn could_drip(sheet: Sheet, spot: Spot, beat: Beat) -> Bool {
  Chance.among(sheet.options(spot), beat) != :cannot_drip
}

fn must_drip(sheet: Sheet, spot: Spot, beat: Beat) -> Bool {
  Chance.among(sheet.options(spot), beat) == :must_drip
}

pub fn Reason.permits(self, answer: Attic, spot: Spot, tile: Tile) -> Bool {
  match self {
    :last_option => true
    :silences => keeps_silences(answer, spot, tile)
    :beat(_, beat, :alone | :joins(_)) => tile.drips_on(beat)
    :beat(_, beat, :yields_to(_)) => not tile.drips_on(beat)
  }
}

pub fn Reason.leaves(self, answer: Attic, spot: Spot, options: [Tile]) -> List<Tile> {
  claim every tile: Tile {
    result.has(tile) == (options.has(tile) and @permits(answer, spot, tile))
  }

  claim (result.size < options.size) == any tile in options { not @permits(answer, spot, tile) }

  options.filter(tile => @permits(answer, spot, tile))
}

pub spec fn Reason.applies(self, answer: Attic, sheet: Sheet, spot: Spot) -> Bool {
  sheet.notes(spot).mark is none and @holds(answer, sheet, spot)
}

pub spec fn Reason.has_any_to_cross_off(self, answer: Attic, sheet: Sheet, spot: Spot) -> Bool {
  any tile in sheet.options(spot) { not @permits(answer, spot, tile) }
}

// Whether it's worth a hint: it finds a tile's last option, or else takes an option away.
pub spec fn Reason.gives_a_step(self, answer: Attic, sheet: Sheet, spot: Spot) -> Bool {
  @applies(answer, sheet, spot)
    and if self == :last_option {
      sheet.options(spot).size == 1
    } else {
      @has_any_to_cross_off(answer, sheet, spot)
    }
}

// Whether another attic agrees with the answer on the clues that a reason names.
pub spec fn Reason.is_heard_in(self, attic: Attic, answer: Attic, spot: Spot) -> Bool {
  attic.grid == answer.grid and match self {
    :last_option => true
    :silences => every beat: Beat {
      (row, column) = (answer.grid.row_of(spot), answer.grid.column_of(spot))
      (answer.pulse(row, beat) != :silent or attic.pulse(row, beat) == :silent)
        and (answer.pulse(column, beat) != :silent or attic.pulse(column, beat) == :silent)
    }
    :beat(line, beat, _) => attic.pulse(line, beat) == answer.pulse(line, beat)
  }
}

pub proof fn a_reason_is_sound(
  reason: Reason,
  answer: Attic,
  sheet: Sheet,
  spot: Spot,
  attic: Attic,
) {
  require spot < answer.tiles.size and reason.holds(answer, sheet, spot)
  require sheet.allows(attic) and reason.is_heard_in(attic, answer, spot)
  claim reason.permits(answer, spot, attic.tiles[spot])

  match reason {
    :last_option => {}
    :silences => the_answer_keeps_its_silences(attic, spot)
    :beat(line, beat, _) => {
      pulse_by_tiles(attic, line, beat)
      prove every at in answer.grid.spots_in(line) { sheet.options(at).has(attic.tiles[at]) }
      prove every at in answer.grid.spots_in(line) {
        if attic.tiles[at].drips_on(beat) {
          could_drip(sheet, at, beat)
        } else {
          not must_drip(sheet, at, beat)
        }
      }
    }
  }
}
