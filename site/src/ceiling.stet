// The tiles, with a pan to the right of each row and below each column.
import ./game
import ./grid { Spot }
import ./pan { Pan }

pub view Ceiling() {
  <div class="ceiling" style.--across={game.grid.columns + 1} style.--down={game.grid.rows + 1}>
    for row in 0..game.grid.rows {
      for spot in game.grid.spots_in(:row(row)) { <CeilingTile spot={spot}/> }
      <Pan line={:row(row)}/>
    }
    for column in 0..game.grid.columns { <Pan line={:column(column)}/> }
  </div>
}

view CeilingTile(spot: Spot) {
  <div class="tile"><span class="name">{game.grid.name_of(spot)}</span></div>
}
