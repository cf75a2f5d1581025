// The puzzle that's being played.
import router
import ./attic { Strip }
import ./grid { Line }
import ./level { Level }

pub live level = Level.from_id(router.query("attic") else "") else Level.tour(0)
pub live puzzle = @level.puzzle()
pub live grid = @puzzle.answer.grid

// This is the one source of what a pan plays and what its strip shows.
pub fn clue(line: Line) -> Strip { @puzzle.answer.strip(line) }
