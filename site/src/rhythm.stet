// What one ceiling tile can do over the twelve-beat loop.
import json { Json }

pub const loop_beats = 12

// The code counts beats from 0, and the page shows them from 1.
pub type Beat = Int where 0 <= it < loop_beats

pub const all_beats: List<Beat> = List.filled_by(loop_beats, beat => beat)

pub table Spacing | beats: Int {
  two             | 2
  three           | 3
  four            | 4
  six             | 6
}

pub data Leak { spacing: Spacing, first: Beat } where first < spacing.beats

pub type Tile = dry | leak(Leak)

pub Spacing is Json
pub Leak is Json
pub Tile is Json

// Everything that a tile can be, which is dry or one of fifteen leaks.
pub const all_tiles: List<Tile> = [Tile.dry] + Spacing.all.flat_map(spacing => leaks_every(spacing))

pub fn leaks_every(spacing: Spacing) -> List<Tile> {
  claim every tile: Tile {
    result.has(tile) == (tile is :leak(leak) and leak.spacing == spacing)
  }

  List.filled_by(spacing.beats, first => Tile.leak(Leak { spacing, first }))
}

pub fn Tile.drips_on(self, beat: Beat) -> Bool {
  match self {
    :dry => false
    :leak(leak) => beat % leak.spacing.beats == leak.first
  }
}

pub fn Tile.drip_beats(self) -> List<Beat> {
  claim every beat: Beat { result.has(beat) == @drips_on(beat) }
  claim result.size <= loop_beats / 2

  all_beats.filter(beat => @drips_on(beat))
}

// A leak starts on its first beat, and keeps its spacing even where the loop comes round.
pub proof fn leaks_keep_time(leak: Leak, beat: Beat, gap: Beat) {
  spec tile = Tile.leak(leak)
  claim leak.spacing.beats is 2 | 3 | 4 | 6
  claim tile.drips_on(leak.first)
  claim if beat < leak.first { not tile.drips_on(beat) }
  claim if tile.drips_on(beat) {
    tile.drips_on((beat + gap) % loop_beats) == (gap % leak.spacing.beats == 0)
  }

  claim not Tile.dry.drips_on(beat)
}

pub fn Tile.describe(self) -> Text {
  match self {
    :dry => "dry"
    :leak(leak) => "every {leak.spacing.beats} from beat {leak.first + 1}"
  }
}

pub fn describe_options(tiles: [Tile]) -> Text { tiles.map(tile => tile.describe()).join(", or ") }

// The short form in which attics are written down: "4@2" drips every four beats from the second.
pub fn Tile.code(self) -> Text {
  match self {
    :dry => "-"
    :leak(leak) => "{leak.spacing.beats}@{leak.first + 1}"
  }
}

pub fn Tile.parse(code: Str) -> Tile? { all_tiles.first_where(tile => tile.code() == code) }
