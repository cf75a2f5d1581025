import ./grid { Grid }
import ./rhythm { Tile, all_beats }
import ./samples { attic_from, attic_of }

test "the quickest leak opens with the tune, and the slowest joins as the bass" {
  attic = attic_of("3@1 - / - 6@1")
  expect notes(attic, 0, 0) == [Note { spot: 0, pitch: 74 }]
  expect notes(attic, 0, 3) == [Note { spot: 0, pitch: 78 }]
  expect notes(attic, 1, 0) == [Note { spot: 3, pitch: 47 }, Note { spot: 0, pitch: 81 }]
}

test "a third of the pans join in each opening bar" {
  // No two of these leaks share a beat, so a bar's spots are listed in the order of the tiles.
  attic = attic_of("6@1 6@2 6@3 / 6@4 6@5 6@6")
  (bar, spots) = each((0, "2 5"), (1, "1 2 4 5"), (2, "0 1 2 3 4 5"))
  first_half = all_beats[..6].flat_map(beat => notes(attic, bar, beat))
  expect first_half.map(note => "{note.spot}").join(" ") == spots
}

test "pans that sound together have different notes of D major" (
  grid: Grid,
  tiles: [Tile; 16],
  bar: Bar,
  beat: Beat,
) {
  pitches = notes(attic_from(grid, tiles), bar, beat).map(note => note.pitch)
  expect Set.of(pitches).size == pitches.size
  expect pitches.all(pitch => [2, 4, 6, 7, 9, 11, 1].has(pitch % 12))
}
