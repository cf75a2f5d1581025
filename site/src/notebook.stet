// Where the player works on the selected tile.
import icons { Icon }
import ./chooser { Chooser }
import ./game
import ./strips { Strips }

pub view Notebook() {
  <header>
    <h2>"Tile {game.grid.name_of(game.selected)}"</h2>
    <button
      class="ghost icon"
      aria-label="Erase this tile"
      data-tip="Erase this tile"
      on.click={game.erase()}
    >
      <Icon name={icons.eraser}/>
    </button>
  </header>
  <Strips/>
  <Chooser/>
}
