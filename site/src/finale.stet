// Takes the notebook's place once the attic is solved, and shows the score of its piece.
import icons { Icon }
import ./address
import ./dial { PulseIcon }
import ./game
import ./grid { Spot }
import ./piece
import ./player
import ./rhythm { all_beats }
import ./start_over

pub view Finale() {
  live voices = piece.voices(game.guess)
  live is_playing = player.playing == :piece

  <hgroup>
    <p role="status">"Every leak is found."</p>
    <h2 tabindex="-1" id="finale">
      "{game.level.title()}, for {@voices.size.with_noun("tuned pan", "tuned pans")}"
    </h2>
  </hgroup>
  <div class="score">
    for voice, spot in reverse @voices key spot {
      is_waiting = player.bar is some(bar) and not piece.has_joined(voice, @voices.size, bar)
      <Stave spot={spot} is_waiting={is_waiting}/>
    }
  </div>
  <p class="bar">
    if player.bar is some(bar) {
      "Bar {bar + 1} of {piece.bar_count}"
    } else {
      "{piece.bar_count} bars of twelve beats"
    }
  </p>
  <footer>
    <button on.click={player.toggle(:piece)}>
      if @is_playing {
        <Icon name={icons.square}/>"Stop"
      } else {
        <Icon name={icons.play}/>"Play it"
      }
    </button>
    <button class="ghost" on.click={start_over.ask()}>"Start over"</button>
    <button
      class="primary"
      on.click={
        address.open_next()
        Window.focus("lesson")
      }
    >
      "Next attic" <Icon name={icons.arrow_right}/>
    </button>
  </footer>
}

view Stave(spot: Spot, is_waiting: Bool) {
  tile = game.guess.tiles[spot]

  <div class="stave" class.waiting={is_waiting} id="stave-{game.grid.name_of(spot)}">
    <span class="voice"><b>{game.grid.name_of(spot)}</b>" {tile.describe()}"</span>
    for beat in all_beats {
      <span class="beat" class.now={player.beat_of(:piece) == beat}>
        <PulseIcon pulse={if tile.drips_on(beat) { :single } else { :silent }}/>
      </span>
    }
  </div>
}
