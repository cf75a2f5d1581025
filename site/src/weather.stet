// Makes new puzzles. The same weather and seed always give the same one, so a link can name it.
import random { Rng }
import ./attic { Attic }
import ./grid { Grid, Side }
import ./puzzle { Puzzle }
import ./rhythm { Leak, Spacing, Tile }

pub table Weather | title: Str | side: Side | leaks: Size | fewest_rounds: Int {
  drizzle         | "Drizzle"  | 3          | 4           | 2
  shower          | "Shower"   | 3          | 6           | 3
  downpour        | "Downpour" | 4          | 9           | 4
  tempest         | "Tempest"  | 4          | 12          | 6
}

// Scatters leaks until they happen to make a fair puzzle that's hard enough.
pub fn Weather.puzzle(self, seed: Int) -> Puzzle {
  var rng = random.stream(seed, Int(self))
  loop {
    attic = scatter(Grid { rows: @side, columns: @side }, @leaks, edit rng)
    if not is_lively(attic) { continue }
    puzzle = Puzzle.from_answer(attic) else continue
    if puzzle.rounds >= @fewest_rounds { return puzzle }
  }
}

fn scatter(grid: Grid, leaks: Size, edit rng: Rng) -> Attic {
  var tiles = List.filled(grid.tile_count(), Tile.dry)
  for spot in 0..leaks {
    spacing = Spacing.all[rng.below(Spacing.all.size)]
    tiles[spot] = :leak(Leak { spacing, first: rng.below(spacing.beats) })
  }

  rng.shuffle(edit tiles)
  Attic { grid, tiles }
}

// Every pan should have something to hear, and some drips should collide.
fn is_lively(attic: Attic) -> Bool {
  strips = attic.grid.lines().map(line => attic.strip(line))
  strips.all(strip => strip.has(:single)) and strips.any(strip => strip.has(:crowded))
}
