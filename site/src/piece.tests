import ./grid { Grid }
import ./rhythm { Tile }
import ./samples { attic_from, attic_of }

test "the quickest leak opens with the tune, and the slowest joins as the bass" {
  attic = attic_of("3@1 - / - 6@1")
  expect notes(attic, 0, 0) == [Note { spot: 0, pitch: 74 }]
  expect notes(attic, 0, 3) == [Note { spot: 0, pitch: 78 }]
  expect notes(attic, 1, 0) == [Note { spot: 3, pitch: 47 }, Note { spot: 0, pitch: 81 }]
}

test "pans that sound together have different notes of D major" (
  grid: Grid,
  tiles: [Tile; 16],
  bar: Bar,
  beat: Beat,
) {
  pitches = notes(attic_from(grid, tiles), bar, beat).map(note => note.pitch)
  expect Set.of(pitches).size == pitches.size
  expect pitches.all(pitch => [2, 4, 6, 7, 9, 11, 1].has(pitch % 12))
}
