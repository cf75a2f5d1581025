// The puzzle that's being played.
import router
import ./level { Level }

pub live level = Level.from_id(router.query("attic") else "") else Level.tour(0)
pub live puzzle = @level.puzzle()
pub live grid = @puzzle.answer.grid
