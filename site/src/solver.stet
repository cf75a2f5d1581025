// Works an attic out from its clues, one beat at a time, as a person would. It never guesses.
import ./attic { Attic, Pulse, Strip }
import ./grid { Grid, Line, Spot }
import ./rhythm { Beat, Tile, all_tiles, loop_beats }
import ./sheet { Sheet }

// The solver is given these and not the attic, so it knows no more than a listener does.
pub data Clue { line: Line, strip: Strip }

// What one beat of one pan shows about one tile.
data Deduction { spot: Spot, beat: Beat, drips: Bool }

// What each tile might still be.
pub type Options { pub readonly grid: Grid, pub readonly tiles: List<List<Tile>> }
  claim @tiles.size == @grid.tile_count()

pub fn clues_of(attic: Attic) -> List<Clue> {
  attic.grid.lines().map(line => Clue { line, strip: attic.strip(line) })
}

pub spec fn fits(attic: Attic, clues: [Clue]) -> Bool {
  clues.all(clue => attic.strip(clue.line) == clue.strip)
}

pub spec fn Options.allows(self, attic: Attic) -> Bool {
  attic.grid == @grid and every spot in 0..@tiles.size { @tiles[spot].has(attic.tiles[spot]) }
}

spec fn Deduction.is_true_of(self, attic: Attic) -> Bool {
  @spot < attic.tiles.size and @permits(attic.tiles[@spot])
}

// Everything that a player's notes allow is still an option here.
pub spec fn Options.covers(self, sheet: Sheet) -> Bool {
  every spot in 0..@tiles.size {
    every tile in sheet.options(spot) { @tiles[spot].has(tile) }
  }
}

// Whether a tile can make this pulse, with from `fewest` to `most` drips from the line's others.
pub spec fn suits(tile: Tile, beat: Beat, pulse: Pulse, fewest: Int, most: Int) -> Bool {
  if tile.drips_on(beat) {
    pulse == :crowded or fewest < pulse.fewest_drips
  } else {
    most >= pulse.fewest_drips
  }
}

// Given a player's notes, this beat has nothing more to show about this tile.
pub spec fn is_spent(sheet: Sheet, attic: Attic, line: Line, spot: Spot, beat: Beat) -> Bool {
  spots = attic.grid.spots_in(line)
  fewest = spots.count(other => other != spot and sheet.options(other).all(it => it.drips_on(beat)))
  most = spots.count(other => other != spot and sheet.options(other).any(it => it.drips_on(beat)))
  pulse = attic.pulse(line, beat)
  every tile in sheet.options(spot) { suits(tile, beat, pulse, fewest, most) }
}

pub spec fn is_stuck(sheet: Sheet, attic: Attic) -> Bool {
  every line: Line {
    every spot in attic.grid.spots_in(line) {
      every beat: Beat { is_spent(sheet, attic, line, spot, beat) }
    }
  }
}

spec fn Deduction.is_noted_in(self, sheet: Sheet) -> Bool {
  every tile in sheet.options(@spot) { @permits(tile) }
}

// The notes are stuck on these clues, though they know all that the solver does so far.
pub spec fn Options.trails(self, sheet: Sheet, attic: Attic) -> Bool {
  attic.grid == @grid and @covers(sheet) and is_stuck(sheet, attic)
}

fn Deduction.permits(self, tile: Tile) -> Bool { tile.drips_on(@beat) == @drips }

pub fn Options.new(grid: Grid) -> Options {
  claim every attic: Attic {
    if attic.grid == grid { result.allows(attic) }
  }

  claim result.grid == grid and every sheet: Sheet { result.covers(sheet) }

  Options { grid, tiles: List.filled(grid.tile_count(), all_tiles) }
}

// A pan gets at least the drips that must fall into it, and at most those that may.
proof fn pulse_is_bounded(options: Options, attic: Attic, line: Line, spot: Spot, beat: Beat) {
  require options.allows(attic) and attic.grid.spots_in(line).has(spot)

  spec spots = attic.grid.spots_in(line)
  spec tiles = options.tiles
  spec fewest = spots.count(other => other != spot and tiles[other].all(it => it.drips_on(beat)))
  spec most = spots.count(other => other != spot and tiles[other].any(it => it.drips_on(beat)))
  spec own = if attic.tiles[spot].drips_on(beat) { 1 } else { 0 }
  spec pulse = attic.pulse(line, beat)
  claim pulse.fewest_drips <= most + own
  claim pulse == :crowded or pulse.fewest_drips >= fewest + own

  prove fewest + own <= spots.count(other => attic.tiles[other].drips_on(beat)) <= most + own
}

// With more options, fewer tiles must drip and more may, so a beat shows no more than it did.
proof fn stays_spent(
  options: Options,
  sheet: Sheet,
  attic: Attic,
  line: Line,
  spot: Spot,
  beat: Beat,
) {
  require options.trails(sheet, attic) and attic.grid.spots_in(line).has(spot)

  spec spots = attic.grid.spots_in(line)
  spec tiles = options.tiles
  spec fewest = spots.count(other => other != spot and tiles[other].all(it => it.drips_on(beat)))
  spec most = spots.count(other => other != spot and tiles[other].any(it => it.drips_on(beat)))
  spec pulse = attic.pulse(line, beat)
  claim every tile in sheet.options(spot) { suits(tile, beat, pulse, fewest, most) }

  prove is_spent(sheet, attic, line, spot, beat)
  prove fewest
    <= spots.count(other => other != spot and sheet.options(other).all(it => it.drips_on(beat)))
  prove every other in spots {
    every tile in sheet.options(other) { tiles[other].has(tile) }
  }

  prove every other in spots {
    if sheet.options(other).any(it => it.drips_on(beat)) {
      tiles[other].any(it => it.drips_on(beat))
    }
  }

  prove most
    >= spots.count(other => other != spot and sheet.options(other).any(it => it.drips_on(beat)))
}

// Compares a beat's clue with the fewest and the most drips that the line's other tiles can add.
fn Options.deduce(self, clue: Clue, spot: Spot, beat: Beat) -> Deduction? {
  proved require @grid.spots_in(clue.line).has(spot)
  claim if result is some(found) {
    found.spot == spot and every attic: Attic {
      if @allows(attic) and attic.strip(clue.line) == clue.strip { found.is_true_of(attic) }
    }
  }

  claim if result is some(found) {
    every sheet: Sheet {
      every attic: Attic {
        if @trails(sheet, attic) and attic.strip(clue.line) == clue.strip {
          found.is_noted_in(sheet)
        }
      }
    }
  }

  spots = @grid.spots_in(clue.line)
  fewest = spots.count(other => other != spot and @tiles[other].all(tile => tile.drips_on(beat)))
  most = spots.count(other => other != spot and @tiles[other].any(tile => tile.drips_on(beat)))
  pulse = clue.strip[beat]
  prove every attic: Attic {
    if @allows(attic) and attic.strip(clue.line) == clue.strip {
      own = if attic.tiles[spot].drips_on(beat) { 1 } else { 0 }
      pulse.fewest_drips <= most + own and (pulse == :crowded or pulse.fewest_drips >= fewest + own)
    }
  } by {
    if @allows(attic) { pulse_is_bounded(self, attic, clue.line, spot, beat) }
  }

  prove every sheet: Sheet {
    every attic: Attic {
      if @trails(sheet, attic) and attic.strip(clue.line) == clue.strip {
        every tile in sheet.options(spot) { suits(tile, beat, pulse, fewest, most) }
      }
    }
  } by {
    if @trails(sheet, attic) { stays_spent(self, sheet, attic, clue.line, spot, beat) }
  }

  if most < pulse.fewest_drips { return Deduction { spot, beat, drips: true } }

  // A crowded beat always has room for one more drip.
  if pulse == :crowded or fewest < pulse.fewest_drips { return none }
  Deduction { spot, beat, drips: false }
}

// Everything new that follows directly from the clues and these options.
fn Options.deductions(self, clues: [Clue]) -> List<Deduction> {
  claim every deduction in result { deduction.spot < @tiles.size }
  claim every attic: Attic {
    if @allows(attic) and fits(attic, clues) {
      every deduction in result { deduction.is_true_of(attic) }
    }
  }

  claim every sheet: Sheet {
    every attic: Attic {
      if @trails(sheet, attic) and fits(attic, clues) {
        every deduction in result { deduction.is_noted_in(sheet) }
      }
    }
  }

  var found = List<Deduction>()
  for clue in clues {
    for spot in @grid.spots_in(clue.line) {
      for beat in 0..loop_beats {
        deduction = @deduce(clue, spot, beat) else continue
        if not @tiles[spot].all(tile => deduction.permits(tile)) { found.push(deduction) }
      }
    }
  }

  found
}

fn Options.apply(edit self, deduction: Deduction) {
  require deduction.spot < @tiles.size
  claim @grid == old @grid
  claim every attic: Attic {
    if (old self).allows(attic) and deduction.is_true_of(attic) { @allows(attic) }
  }

  claim every sheet: Sheet {
    if (old self).covers(sheet) and deduction.is_noted_in(sheet) { @covers(sheet) }
  }

  @tiles[deduction.spot].retain(tile => deduction.permits(tile))
}

// Deduces until nothing more follows, and returns how many rounds that took.
pub fn Options.narrow(edit self, clues: [Clue]) -> Int {
  // No attic that fits the clues is ever ruled out.
  claim every attic: Attic {
    if (old self).allows(attic) and fits(attic, clues) { @allows(attic) }
  }

  // The solver gets no further than a player whose notes are stuck.
  claim every sheet: Sheet {
    every attic: Attic {
      if (old self).trails(sheet, attic) and fits(attic, clues) { @trails(sheet, attic) }
    }
  }

  var rounds = 0
  loop {
    found = @deductions(clues)
    if found.is_empty() { return rounds }
    for deduction in found { @apply(deduction) }
    rounds += 1
  }
}

pub fn Options.unsettled_count(self) -> Int { @tiles.count(tiles => tiles.size != 1) }
