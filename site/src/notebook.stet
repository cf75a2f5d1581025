// Where the player works on the selected tile.
import icons { Icon }
import ./chooser { Chooser }
import ./edits
import ./game
import ./hint_card { HintCard }
import ./history
import ./selection
import ./start_over
import ./strips { Strips }

pub view Notebook() {
  <header>
    <h2>"Tile {game.grid.name_of(selection.spot)}"</h2>
    <button class="small" on.click={hint_card.ask()}><Icon name={icons.lightbulb}/>"Hint"</button>
    <Tool label="Undo" disabled={not history.can_undo} on.click={edits.undo()}>
      <Icon name={icons.undo_2}/>
    </Tool>
    <Tool label="Redo" disabled={not history.can_redo} on.click={edits.redo()}>
      <Icon name={icons.redo_2}/>
    </Tool>
    <Tool label="Erase this tile" on.click={edits.erase()}><Icon name={icons.eraser}/></Tool>
    <Tool label="Start over" on.click={start_over.ask()}><Icon name={icons.rotate_ccw}/></Tool>
  </header>
  <Strips/>
  <Chooser/>
  <HintCard/>
}

view Tool(label: Str, children: view(), ...button) {
  <button class="ghost icon" aria-label={label} data-tip={label} ...>children()</button>
}
