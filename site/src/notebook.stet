// Where the player works on the selected tile.
import icons { Icon }
import ./chooser { Chooser }
import ./game
import ./hint_card { HintCard }
import ./selection
import ./strips { Strips }

pub view Notebook() {
  <header>
    <h2>"Tile {game.grid.name_of(selection.spot)}"</h2>
    <button class="small" on.click={hint_card.ask()}><Icon name={icons.lightbulb}/>"Hint"</button>
    <Tool label="Undo" disabled={not game.history.can_undo()} on.click={game.step_back()}>
      <Icon name={icons.undo_2}/>
    </Tool>
    <Tool label="Redo" disabled={not game.history.can_redo()} on.click={game.step_forward()}>
      <Icon name={icons.redo_2}/>
    </Tool>
    <Tool label="Erase this tile" on.click={game.erase()}><Icon name={icons.eraser}/></Tool>
    <Tool label="Start over" on.click={game.start_over()}><Icon name={icons.rotate_ccw}/></Tool>
  </header>
  <Strips/>
  <Chooser/>
  <HintCard/>
}

view Tool(label: Str, children: view(), ...button) {
  <button class="ghost icon" aria-label={label} data-tip={label} ...>children()</button>
}
