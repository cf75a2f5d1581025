// Shows a hint, until the player has acted on it or put it away.
import ./edits
import ./game
import ./grid { Line, Spot }
import ./hint { Hint }
import ./level { Level }
import ./rhythm { Beat }
import ./selection
import ./step_words

var asked: (Level, Hint)? = none

live shown: Hint? = if @asked is some((level, given)) and level == game.level {
  given.as_it_stands(game.puzzle.answer, game.sheet)
} else {
  none
}

live reason = if @shown is some(:step(step)) { some(step.reason) } else { none }

pub fn names_beat(line: Line, beat: Beat) -> Bool {
  @reason is some(:beat(its_line, its_beat, _)) and (its_line, its_beat) == (line, beat)
}

pub fn names_other_tile(spot: Spot) -> Bool {
  @reason is some(:beat(_, _, :joins(other) | :yields_to(other))) and other == spot
}

pub fn ask() {
  found = hint.find(game.puzzle.answer, game.sheet) else return
  selection.select(found.spot())
  @asked = (game.level, found)
  Window.scroll_into_view("hint")
}

// Without this, an old hint would come back after Undo or Start over.
task forget_once_used {
  run while @asked is not none and @shown is none

  @asked = none
}

pub view HintCard() {
  <div id="hint" role="status">
    if @shown is some(given) {
      <div class="hint">
        match given {
          :mistake(spot) => <Mistake spot={spot}/>
          :step(step) => <p>{step_words.explain(step, game.grid)}</p>
        }
        <button class="small" on.click={edits.carry_out(given)}>
          if given is :step(step) and step.left.size > 1 {
            "Cross them off for me"
          } else {
            "Fill in {game.grid.name_of(given.spot())} for me"
          }
        </button>
        <button class="small ghost" on.click={@asked = none}>"Hide the hint"</button>
      </div>
    }
  </div>
}

view Mistake(spot: Spot) {
  name = game.grid.name_of(spot)

  if game.sheet.notes(spot).mark is some(mark) {
    <p>"Listen again: {name} isn't {mark.describe()}."</p>
  } else {
    <p>"Listen again: you've ruled out the right answer for {name}."</p>
  }
}
