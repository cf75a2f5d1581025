// Shows a hint, until the player has acted on it or put it away.
import ./game
import ./grid { Spot }
import ./hint { Hint }
import ./level { Level }

var asked: (Level, Hint)? = none

live shown: Hint? = if @asked is some((level, given)) and level == game.level and is_open(given) {
  given
} else {
  none
}

pub fn ask() {
  found = hint.find(game.puzzle.answer, game.sheet) else return
  game.select(found.spot())
  @asked = (game.level, found)
  Window.scroll_into_view("hint")
}

// Without this, an old hint would come back after Undo or Start over.
task forget_once_used {
  run while @asked is not none and @shown is none

  @asked = none
}

fn is_open(given: Hint) -> Bool {
  match given {
    :mistake(spot) => hint.is_mistaken(game.puzzle.answer, game.sheet, spot)
    :lead(lead) =>
      not game.is_solved and game.sheet.notes(lead.spot).mark != game.puzzle.answer.tiles[lead.spot]
  }
}

fn fill_in(spot: Spot) {
  game.select(spot)
  game.toggle_mark(game.puzzle.answer.tiles[spot])
}

pub view HintCard() {
  <div id="hint" role="status">
    if @shown is some(given) {
      <div class="hint">
        match given {
          :mistake(spot) => <Mistake spot={spot}/>
          :lead(lead) => <p>{lead.explain(game.puzzle.answer).join(" ")}</p>
        }
        <button class="small" on.click={fill_in(given.spot())}>
          "Fill in {game.grid.name_of(given.spot())} for me"
        </button>
        <button class="small ghost" on.click={@asked = none}>"Hide the hint"</button>
      </div>
    }
  </div>
}

view Mistake(spot: Spot) {
  name = game.grid.name_of(spot)

  if game.sheet.notes(spot).mark is some(mark) {
    <p>"Listen again: {name} isn't {mark.describe()}."</p>
  } else {
    <p>"Listen again: you've ruled out the right answer for {name}."</p>
  }
}
