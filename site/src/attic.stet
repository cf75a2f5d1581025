// A ceiling of tiles, and the clues that its pans give.
import json { Json }
import ./grid { Grid, Line, Side, Spot }
import ./rhythm { Beat, Tile, loop_beats }

// All that a pan tells of one beat. Two drips and four are both just crowded.
pub table Pulse | fewest_drips: Int {
  silent        | 0
  single        | 1
  crowded       | 2
}

pub Pulse is Json

pub type Strip = List<Pulse> where it.size == loop_beats

pub data Attic { grid: Grid, tiles: List<Tile> } where tiles.size == grid.tile_count()

spec fn Attic.drips_at(self, row: Int, column: Int, beat: Beat) -> Bool {
  @tiles.get(@grid.spot_at(row, column)) is some(tile) and tile.drips_on(beat)
}

// This is private so that nothing can draw or play a count, but only a Pulse.
fn Attic.drip_count(self, line: Line, beat: Beat) -> Int {
  claim if line is :row(row) and row < @grid.rows {
    result == range_list(0, @grid.columns).count(column => @drips_at(row, column, beat))
  }

  claim if line is :column(column) and column < @grid.columns {
    result == range_list(0, @grid.rows).count(row => @drips_at(row, column, beat))
  }

  @grid.spots_in(line).count(spot => @tiles[spot].drips_on(beat))
}

pub fn Attic.pulse(self, line: Line, beat: Beat) -> Pulse {
  claim (result == :silent) == (@drip_count(line, beat) == 0)
  claim (result == :single) == (@drip_count(line, beat) == 1)
  claim (result == :crowded) == (@drip_count(line, beat) >= 2)

  pulse_of(@drip_count(line, beat))
}

table pulse_of(drips: Size) -> Pulse {
  0    => :silent
  1    => :single
  else => :crowded
}

// A beat sounds if one of the line's tiles drips then, and is crowded if two different ones do.
pub proof fn pulse_by_tiles(attic: Attic, line: Line, beat: Beat) {
  spec spots = attic.grid.spots_in(line)
  spec pulse = attic.pulse(line, beat)
  claim (pulse != :silent) == any one in spots { attic.tiles[one].drips_on(beat) }
  claim (pulse == :crowded) == any one in spots {
    any other in spots {
      one != other and attic.tiles[one].drips_on(beat) and attic.tiles[other].drips_on(beat)
    }
  }

  dripping = spots.filter(spot => attic.tiles[spot].drips_on(beat))
  prove dripping.size == attic.drip_count(line, beat)
  prove if dripping.size >= 2 { dripping[0] != dripping[1] }
}

// A line's clue. Both its sound and its written strip are made from this.
pub fn Attic.strip(self, line: Line) -> Strip {
  claim every beat in 0..loop_beats { result[beat] == @pulse(line, beat) }

  List.filled_by(loop_beats, beat => @pulse(line, beat))
}

pub table Flag | words: Str {
  too_many     | "too many"
  may_be_more  | "may be more"
}

// One beat of a pan, with the marked drips taken out.
pub data Remainder { pulse: Pulse, flag: Flag? = none }

// This is given only pulses, so it can't tell two drips from three.
table take_out(pan: Pulse, marked: Pulse) -> Remainder {
  _        | :silent  => Remainder { pulse: pan }
  :crowded | :single  => Remainder { pulse: :single, flag: :may_be_more }
  :crowded | :crowded => Remainder { pulse: :silent, flag: :may_be_more }
  :single  | :single  => Remainder { pulse: :silent }
  _        | _        => Remainder { pulse: :silent, flag: :too_many }
}

// What remains of a beat once each of the guess's drips has taken one away. A crowded beat counts
// as two drips, however many it has.
pub fn Attic.remainder(self, guess: Attic, line: Line, beat: Beat) -> Remainder {
  spec drips = min(@drip_count(line, beat), 2)
  spec marked = guess.drip_count(line, beat)
  claim result.pulse.fewest_drips == max(drips - marked, 0)
  claim (result.flag == :too_many) == (drips < 2 and marked > drips)
  claim (result.flag == :may_be_more) == (drips == 2 and marked > 0)

  take_out(@pulse(line, beat), guess.pulse(line, beat))
}

// Yours flags a beat by the same rule as Others does: it has more marked drips than the pan has.
pub fn Attic.has_too_many(self, guess: Attic, line: Line, beat: Beat) -> Bool {
  claim result == (guess.pulse(line, beat).fewest_drips > @pulse(line, beat).fewest_drips)

  @remainder(guess, line, beat).flag == :too_many
}

// A line's "others". Both its sound and its written strip are made from this.
pub fn Attic.others(self, guess: Attic, line: Line) -> List<Remainder> {
  claim result.size == loop_beats
  claim every beat in 0..loop_beats { result[beat] == @remainder(guess, line, beat) }

  List.filled_by(loop_beats, beat => @remainder(guess, line, beat))
}

// Whatever is marked, two pans with the same strip leave the same, with the same flags.
pub proof fn what_remains_tells_only_the_strip(a: Attic, b: Attic, guess: Attic, line: Line) {
  require a.strip(line) == b.strip(line)
  claim a.others(guess, line) == b.others(guess, line)
}

// Right marks never mislead. If each of a line's tiles is either in the guess or in `unfound`, what
// remains is just what the unfound ones would sound like alone, unless it says that there may be
// more. Even then it has no drip that isn't there.
pub proof fn right_marks_leave_the_unfound_leaks(
  answer: Attic,
  guess: Attic,
  unfound: Attic,
  line: Line,
  beat: Beat,
) {
  spec left = answer.remainder(guess, line, beat)

  require guess.grid == answer.grid and unfound.grid == answer.grid
  require every spot in answer.grid.spots_in(line) { answer.is_split_at(spot, guess, unfound) }

  claim left.flag != :too_many
  claim if left.flag is none { left.pulse == unfound.pulse(line, beat) }
  claim left.pulse.fewest_drips <= unfound.pulse(line, beat).fewest_drips

  drips_add_up(answer, guess, unfound, answer.grid.spots_in(line), beat)
  prove answer.drip_count(line, beat)
    == guess.drip_count(line, beat) + unfound.drip_count(line, beat)
}

proof fn drips_add_up(whole: Attic, one: Attic, other: Attic, spots: [Spot], beat: Beat) {
  require one.grid == whole.grid and other.grid == whole.grid
  require every spot in spots {
    spot < whole.tiles.size and whole.is_split_at(spot, one, other)
  }

  claim spots.count(spot => whole.tiles[spot].drips_on(beat))
    == spots.count(spot => one.tiles[spot].drips_on(beat))
      + spots.count(spot => other.tiles[spot].drips_on(beat))

  if spots.size > 0 { drips_add_up(whole, one, other, spots[1..], beat) }
}

// One of two attics has this tile, and the other is dry there.
spec fn Attic.is_split_at(self, spot: Spot, one: Attic, other: Attic) -> Bool {
  (one.tiles.get(spot) == @tiles.get(spot) and other.tiles.get(spot) == Tile.dry)
    or (other.tiles.get(spot) == @tiles.get(spot) and one.tiles.get(spot) == Tile.dry)
}

// Whether no pan can tell the two attics apart.
pub fn Attic.sounds_like(self, other: Attic) -> Bool {
  // If it were stricter than the pulses, a puzzle might hide a second answer behind it.
  spec has_same_pulses = every line: Line {
    every beat: Beat { @pulse(line, beat) == other.pulse(line, beat) }
  }

  claim result == (@grid == other.grid and has_same_pulses)

  @grid == other.grid and @grid.lines().all(line => @strip(line) == other.strip(line))
}

pub fn Attic.leak_count(self) -> Int { @tiles.count(tile => tile != :dry) }

// Writes the tiles' codes with a slash between rows, as in "4@1 - / - 3@2".
pub fn Attic.code(self) -> Text {
  @tiles.chunks(@grid.columns).map(row => row.map(tile => tile.code()).join(" ")).join(" / ")
}

pub fn Attic.parse(code: Str) -> Attic? {
  rows = code.split('/').list().map(row => row.words().list())
  grid = Grid { rows: try Side.of(rows.size), columns: try Side.of(rows[0].size) }
  var tiles = List<Tile>()
  for row in rows {
    if row.size != grid.columns { return none }
    for word in row { tiles.push(try Tile.parse(word)) }
  }

  Attic { grid, tiles }
}
