// What the player has written down about one attic.
import json { Json }
import ./attic { Attic, Pulse }
import ./grid { Grid, Line, Spot }
import ./rhythm { Beat, Leak, Spacing, Tile, all_tiles, leaks_every, loop_beats }

// `mark` is what the player takes a tile to be, if they've decided.
pub type TileNotes { pub readonly mark: Tile? = none, pub readonly ruled_out: List<Tile> = [] }
  claim if @mark is some(tile) { not @ruled_out.has(tile) }

pub TileNotes is Json

// What someone who plays by ear thinks that they heard.
pub data Jot { line: Line, beat: Beat, pulse: Pulse }

pub Jot is Json

// A strip as the player sees it, in which a blank beat is none.
pub type WrittenStrip = List<Pulse?> where it.size == loop_beats

pub type Sheet { tiles: Map<Spot, TileNotes> = Map(), jots: List<Jot> = [] }

pub Sheet is Json

pub fn Sheet.new() -> Sheet { Sheet {} }

// A misspelled field makes the text unreadable, where skipping it would lose notes unnoticed.
pub fn Sheet.from_saved(text: Str) -> Sheet? {
  json.decode_saved<Sheet>(text) catch _ { return none }
}

pub fn Sheet.notes(self, spot: Spot) -> TileNotes { @tiles.get(spot) else TileNotes {} }

// What the notes still allow a tile to be: its mark, or else whatever isn't ruled out.
pub fn Sheet.options(self, spot: Spot) -> List<Tile> {
  claim every tile: Tile { result.has(tile) == @is_option(spot, tile) }
  claim every tile: Tile {
    result.count(other => other == tile) == (if @is_option(spot, tile) { 1 } else { 0 })
  }

  notes = @notes(spot)
  if notes.mark is some(mark) { return [mark] }
  all_tiles.filter(tile => not notes.ruled_out.has(tile))
}

pub spec fn Sheet.is_option(self, spot: Spot, tile: Tile) -> Bool {
  if @notes(spot).mark is some(mark) { tile == mark } else { not @rules_out(spot, tile) }
}

pub spec fn Sheet.allows(self, attic: Attic) -> Bool {
  every spot in 0..attic.tiles.size { @is_option(spot, attic.tiles[spot]) }
}

// The attic that the marks describe. A tile with no mark counts as dry.
pub fn Sheet.guess(self, grid: Grid) -> Attic {
  claim result.grid == grid
  claim every spot, tile in result.tiles {
    if @notes(spot).mark is some(mark) { tile == mark } else { tile == :dry }
  }

  Attic { grid, tiles: List.filled_by(grid.tile_count(), spot => @notes(spot).mark else Tile.dry) }
}

pub spec fn Sheet.rules_out(self, spot: Spot, tile: Tile) -> Bool {
  @notes(spot).ruled_out.has(tile)
}

pub spec fn Sheet.differs_only_at(self, spot: Spot, earlier: Sheet) -> Bool {
  @jots == earlier.jots
    and every other: Spot { other == spot or @notes(other) == earlier.notes(other) }
}

// Choosing the mark that a tile already has takes it off.
pub fn Sheet.toggle_mark(edit self, spot: Spot, tile: Tile) {
  claim @notes(spot).mark == (if (old self).notes(spot).mark == tile { none } else { some(tile) })
  claim every other: Tile {
    @rules_out(spot, other) == (other != tile and (old self).rules_out(spot, other))
  }

  claim @differs_only_at(spot, old self)

  notes = @notes(spot)
  mark = if notes.mark == tile { none } else { some(tile) }
  @write(spot, TileNotes { mark, ruled_out: notes.ruled_out.filter(other => other != tile) })
}

// Each call starts the tile's leak on the next beat that hasn't been ruled out, if there's one.
pub fn Sheet.mark_next_leak(edit self, spot: Spot, spacing: Spacing) {
  claim @notes(spot).ruled_out == (old self).notes(spot).ruled_out
  claim @differs_only_at(spot, old self)

  notes = @notes(spot)
  left = leaks_every(spacing).filter(tile => not notes.ruled_out.has(tile))
  if left.is_empty() { return }
  next = left.find_where(tile => notes.mark == tile).map(at => (at + 1) % left.size) else 0
  @write(spot, TileNotes { ..notes, mark: left[next] })
}

pub fn Sheet.toggle_ruled_out(edit self, spot: Spot, tile: Tile) {
  spec old_mark = (old self).notes(spot).mark
  claim @notes(spot).mark == (if old_mark == tile { none } else { old_mark })
  claim every other: Tile {
    (@rules_out(spot, other) != (old self).rules_out(spot, other)) == (other == tile)
  }

  claim @differs_only_at(spot, old self)

  notes = @notes(spot)
  var ruled_out = notes.ruled_out.filter(other => other != tile)
  if not notes.ruled_out.has(tile) { ruled_out.push(tile) }
  @write(spot, TileNotes { mark: if notes.mark == tile { none } else { notes.mark }, ruled_out })
}

// Rules out every rhythm of a spacing, or restores them if they're all ruled out already.
pub fn Sheet.toggle_spacing(edit self, spot: Spot, spacing: Spacing) {
  spec restores = every leak: Leak {
    if leak.spacing == spacing { (old self).rules_out(spot, :leak(leak)) }
  }

  claim every tile: Tile {
    if tile is :leak(leak) and leak.spacing == spacing {
      @rules_out(spot, tile) == not restores
    } else {
      @rules_out(spot, tile) == (old self).rules_out(spot, tile)
    }
  }

  // The tile is never given a mark, and loses one only by its being ruled out.
  claim if (old self).notes(spot).mark is some(tile) and not @rules_out(spot, tile) {
    @notes(spot).mark == tile
  } else {
    @notes(spot).mark is none
  }

  claim @differs_only_at(spot, old self)

  (notes, leaks) = (@notes(spot), leaks_every(spacing))
  var ruled_out = notes.ruled_out.filter(tile => not leaks.has(tile))
  if not leaks.all(tile => notes.ruled_out.has(tile)) { ruled_out.extend(leaks) }
  mark = if notes.mark is some(tile) and leaks.has(tile) { none } else { notes.mark }
  @write(spot, TileNotes { mark, ruled_out })
}

// Rules out all of an unmarked tile's options but these. If there are no others, nothing changes.
pub fn Sheet.keep_only(edit self, spot: Spot, kept: [Tile]) {
  claim @notes(spot).mark == (old self).notes(spot).mark
  claim every tile: Tile {
    @rules_out(spot, tile)
      == ((old self).rules_out(spot, tile) or (@notes(spot).mark is none and not kept.has(tile)))
  }

  claim @differs_only_at(spot, old self)

  notes = @notes(spot)
  others = all_tiles.filter(tile => not kept.has(tile) and not notes.ruled_out.has(tile))
  if notes.mark is not none or others.is_empty() { return }
  prove every tile: Tile {
    others.has(tile) == (not kept.has(tile) and not notes.ruled_out.has(tile))
  }

  ruled_out = notes.ruled_out + others
  prove every tile: Tile {
    ruled_out.has(tile) == (@rules_out(spot, tile) or not kept.has(tile))
  }

  @write(spot, TileNotes { ruled_out })
}

pub fn Sheet.erase(edit self, spot: Spot) {
  claim @notes(spot) == TileNotes {} and @differs_only_at(spot, old self)

  @write(spot, TileNotes {})
}

// Empty notes aren't kept, so a sheet that's been rubbed clean equals a new one.
fn Sheet.write(edit self, spot: Spot, notes: TileNotes) {
  if notes == TileNotes {} { _ = @tiles.swap_remove(spot) } else { @tiles[spot] = notes }
}

pub fn Sheet.jot_at(self, line: Line, beat: Beat) -> Pulse? {
  @jots.last_where(jot => jot.line == line and jot.beat == beat)?.pulse
}

pub fn Sheet.jotted(self, line: Line) -> WrittenStrip {
  List.filled_by(loop_beats, beat => @jot_at(line, beat))
}

// Turns a beat from blank to silent, to single, to crowded, and back to blank.
pub fn Sheet.cycle_jot(edit self, line: Line, beat: Beat) {
  claim identical(@tiles, old @tiles)
  claim every jot: Jot {
    if jot.line != line or jot.beat != beat { @jots.has(jot) == (old @jots).has(jot) }
  }

  previous = @jot_at(line, beat)
  @jots.retain(jot => jot.line != line or jot.beat != beat)
  match previous {
    none => @jots.push(Jot { line, beat, pulse: :silent })
    some(:silent) => @jots.push(Jot { line, beat, pulse: :single })
    some(:single) => @jots.push(Jot { line, beat, pulse: :crowded })
    some(:crowded) => {}
  }
}
