// The tiles, with a pan to the right of each row and below each column.
import ./cat { Cat }
import ./dial { LeakShape, OptionsDial }
import ./game
import ./grid { Spot }
import ./hint_card
import ./pan { Pan }
import ./player
import ./playhead
import ./rhythm { Tile, describe_options }
import ./selection

pub view Ceiling() {
  <div
    class="ceiling"
    class.solved={game.is_solved}
    style.--across={game.grid.columns + 1}
    style.--down={game.grid.rows + 1}
  >
    for row in 0..game.grid.rows {
      for spot in game.grid.spots_in(:row(row)) { <CeilingTile spot={spot}/> }
      <Pan line={:row(row)}/>
    }
    for column in 0..game.grid.columns { <Pan line={:column(column)}/> }
    <Cat is_awake={player.playing == :piece}/>
  </div>
}

view CeilingTile(spot: Spot) {
  live name = game.grid.name_of(spot)
  live notes = game.sheet.notes(spot)
  live mark = if game.is_solved { some(@notes.mark else Tile.dry) } else { @notes.mark }
  live options = game.sheet.options(spot)
  live reading = match @mark {
    some(tile) => tile.describe()
    none if @notes.ruled_out.is_empty() => "unknown"
    none if @options.is_empty() => "unknown, 0 left"
    none => "unknown, {@options.size} left: {describe_options(@options)}"
  }

  <button
    class="tile plain"
    class.wet={@mark is some(:leak(_))}
    class.sounding={player.line is some(line) and game.grid.spots_in(line).has(spot)}
    class.hinted={hint_card.names_other_tile(spot)}
    id="tile-{@name}"
    aria-label="{@name}: {@reading}"
    aria-current={spot == selection.spot}
    tabindex={if spot == selection.spot { 0 } else { -1 }}
    on.click={selection.select(spot)}
    on.focus={selection.select(spot)}
  >
    <span class="name">{@name}</span>
    if player.struck.any(note => note.spot == spot) {
      <span key={playhead.position else 0} class="struck"></span>
    }
    match @mark {
      some(:leak(leak)) => <LeakShape
        tile={:leak(leak)}
        caption="every {leak.spacing.beats}"
        detail="from {leak.first + 1}"
      />
      some(:dry) => <span class="word">"dry"</span>
      none if @notes.ruled_out.is_empty() => <span class="unknown">"?"</span>
      none => <span class="dial">
        <OptionsDial options={@options}/>
        <span class="left"><b>{@options.size}</b>" left"</span>
      </span>
    }
  </button>
}
