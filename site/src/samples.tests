// Helpers with which the other tests write attics and read strips.
import ./attic { Attic, Pulse }
import ./grid { Grid, Line }
import ./rhythm { Beat, Tile }
import ./sheet { Sheet }

pub fn tile_of(code: Str) -> Tile { Tile.parse(code) else panic("not a tile") }

pub fn attic_of(code: Str) -> Attic { Attic.parse(code) else panic("not an attic") }

// Makes an attic of any shape out of generated tiles.
pub fn attic_from(grid: Grid, tiles: [Tile; 16]) -> Attic {
  Attic { grid, tiles: tiles[..grid.tile_count()] }
}

pub type AnySpot = Int where 0 <= it < 16

pub type Scribble = mark(AnySpot, Tile) | cross(AnySpot, List<Tile>) | jot(AnySpot, Beat)

// Makes a sheet of notes, right or wrong, out of generated edits.
pub fn scribbled(scribbles: [Scribble]) -> Sheet {
  var notes = Sheet()
  for scribble in scribbles {
    match scribble {
      :mark(spot, tile) => notes.toggle_mark(spot, tile)
      :cross(spot, tiles) => for tile in tiles { notes.toggle_ruled_out(spot, tile) }
      :jot(spot, beat) => notes.cycle_jot(Line.row(spot / 4), beat)
    }
  }

  notes
}

pub table symbol(pulse: Pulse) -> Str {
  :silent  => "."
  :single  => "o"
  :crowded => "X"
}

pub fn written(strip: [Pulse]) -> Text { strip.map(pulse => symbol(pulse)).join("") }

pub const fourth_sheet =
  `{"tiles":[[0,{"mark":{"leak":{"spacing":"three","first":0}},"ruled_out":[]}]],"jots":[]}`

// What the page saved as "progress", when all attics shared that record.
pub const old_progress = `{"sheets":{"1":{"tiles":[[1,{"mark":{"leak":{"spacing":"four","first":0}},"ruled_out":[]}]],"jots":[]},"4":{"tiles":[[0,{"mark":{"leak":{"spacing":"three","first":0}},"ruled_out":[]}]],"jots":[]},"5":{"tiles":[[0,{"mark":"dry","ruled_out":[]}]],"jots":[]}},"solved":["1"]}`
