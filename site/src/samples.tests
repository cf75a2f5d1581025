// Helpers with which the other tests write attics and read strips.
import json
import ./attic { Attic, Flag, Pulse }
import ./grid { Grid, Line }
import ./rhythm { Beat, Tile }
import ./sheet { Sheet }

pub fn tile_of(code: Str) -> Tile { Tile.parse(code) else panic("not a tile") }

pub fn attic_of(code: Str) -> Attic { Attic.parse(code) else panic("not an attic") }

// Makes an attic of any shape out of generated tiles.
pub fn attic_from(grid: Grid, tiles: [Tile; 16]) -> Attic {
  Attic { grid, tiles: tiles[..grid.tile_count()] }
}

pub type AnySpot = Int where 0 <= it < 16

pub type Scribble = mark(AnySpot, Tile) | cross(AnySpot, List<Tile>) | jot(AnySpot, Beat)

// Makes a sheet of notes, right or wrong, out of generated edits.
pub fn scribbled(scribbles: [Scribble]) -> Sheet {
  var notes = Sheet()
  for scribble in scribbles {
    match scribble {
      :mark(spot, tile) => notes.toggle_mark(spot, tile)
      :cross(spot, tiles) => for tile in tiles { notes.toggle_ruled_out(spot, tile) }
      :jot(spot, beat) => notes.cycle_jot(Line.row(spot / 4), beat)
    }
  }

  notes
}

// The sign for each kind of beat, by what it says to a screen reader. The scripts in test/ read
// the same file.
const signs_text: Str = embed "signs.json"
const signs = json.try_decode<Map<Text, Text>>(signs_text) else panic("signs.json is miswritten")

pub fn sign(pulse: Pulse?, flag: Flag? = none) -> Text {
  name = pulse?.name else "blank"
  words: Text = if flag is some(raised) { "{name}, {raised.words}" } else { name }
  signs.get(words) else panic("a beat has a flag that doesn't suit it")
}

pub fn written(strip: [Pulse]) -> Text { strip.map(pulse => sign(pulse)).join("") }

pub const fourth_sheet =
  `{"tiles":[[0,{"mark":{"leak":{"spacing":"three","first":0}},"ruled_out":[]}]],"jots":[]}`

// What the page saved as "progress", when all attics shared that record.
pub const old_progress = `{"sheets":{"1":{"tiles":[[1,{"mark":{"leak":{"spacing":"four","first":0}},"ruled_out":[]}]],"jots":[]},"4":{"tiles":[[0,{"mark":{"leak":{"spacing":"three","first":0}},"ruled_out":[]}]],"jots":[]},"5":{"tiles":[[0,{"mark":"dry","ruled_out":[]}]],"jots":[]}},"solved":["1"]}`
