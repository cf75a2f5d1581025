// What the silent beats of a tile's row and column rule out.
import ./attic { Attic }
import ./grid { Grid, Spot, each_tile_drips_into_two_pans }
import ./rhythm { Beat, Tile, all_tiles }
import ./sheet { Sheet }

pub spec fn breaks_a_silence(answer: Attic, spot: Spot, tile: Tile) -> Bool {
  any beat: Beat {
    tile.drips_on(beat)
      and (answer.pulse(answer.grid.row_of(spot), beat) == :silent
        or answer.pulse(answer.grid.column_of(spot), beat) == :silent)
  }
}

spec fn breaks_a_jotted_silence(sheet: Sheet, grid: Grid, spot: Spot, tile: Tile) -> Bool {
  any beat: Beat {
    tile.drips_on(beat)
      and (sheet.jot_at(grid.row_of(spot), beat) == :silent
        or sheet.jot_at(grid.column_of(spot), beat) == :silent)
  }
}

pub proof fn the_answer_keeps_its_silences(answer: Attic, spot: Spot) {
  require spot < answer.tiles.size
  claim not breaks_a_silence(answer, spot, answer.tiles[spot])

  // The tile is in its own row and column, so each of its drips is heard in both.
  each_tile_drips_into_two_pans(answer.grid, spot, answer.grid.row_of(spot))
  each_tile_drips_into_two_pans(answer.grid, spot, answer.grid.column_of(spot))
  prove answer.grid.spots_in(answer.grid.row_of(spot)).has(spot)
  prove answer.grid.spots_in(answer.grid.column_of(spot)).has(spot)
}

pub fn keeps_silences(answer: Attic, spot: Spot, tile: Tile) -> Bool {
  claim result == not breaks_a_silence(answer, spot, tile)

  lines = [answer.grid.row_of(spot), answer.grid.column_of(spot)]
  tile.drip_beats().all(beat => lines.all(line => answer.pulse(line, beat) != :silent))
}

fn keeps_jotted_silences(sheet: Sheet, grid: Grid, spot: Spot, tile: Tile) -> Bool {
  claim result == not breaks_a_jotted_silence(sheet, grid, spot, tile)

  lines = [grid.row_of(spot), grid.column_of(spot)]
  tile.drip_beats().all(beat => lines.all(line => sheet.jot_at(line, beat) != :silent))
}

pub fn use_silences(edit sheet: Sheet, answer: Attic, spot: Spot, shows_strips: Bool) {
  require spot < answer.tiles.size
  spec is_open = (old sheet).notes(spot).mark is none and (old sheet).guess(answer.grid) != answer

  // With the strips off, the answer has no part in what's crossed off, so nothing is given away.
  claim every tile: Tile {
    is_forbidden = if shows_strips {
      breaks_a_silence(answer, spot, tile)
    } else {
      breaks_a_jotted_silence(old sheet, answer.grid, spot, tile)
    }

    sheet.rules_out(spot, tile) == ((old sheet).rules_out(spot, tile) or (is_open and is_forbidden))
  }

  claim if shows_strips and (old sheet).is_option(spot, answer.tiles[spot]) {
    sheet.is_option(spot, answer.tiles[spot])
  }

  claim sheet.notes(spot).mark == (old sheet).notes(spot).mark
  claim sheet.differs_only_at(spot, old sheet)

  if sheet.guess(answer.grid) == answer { return }
  kept = if shows_strips {
    all_tiles.filter(tile => keeps_silences(answer, spot, tile))
  } else {
    all_tiles.filter(tile => keeps_jotted_silences(sheet, answer.grid, spot, tile))
  }

  proof the_answer_keeps_its_silences(answer, spot)
  sheet.keep_only(spot, kept)
}
