// The strips of the selected tile's row and column, each above what the player's marks would play.
import icons { Icon }
import ./attic { Pulse }
import ./chooser
import ./dial { PulseIcon }
import ./game
import ./grid { Line }
import ./player { Track }
import ./rhythm { Beat, all_beats }

pub view Strips() {
  <div class="strips">
    <div class="strip numbers" aria-hidden="true">
      <span>"beat"</span>
      for beat in all_beats {
        <span class.tried={chooser.tried.drips_on(beat)}>{beat + 1}</span>
      }
    </div>
    for i, line in game.selected_lines key i {
      <ClueStrip line={line}/>
      <GuessStrip line={line}/>
    }
  </div>
}

view ClueStrip(line: Line) {
  <div class="strip clue" id="clue-{line.label()}">
    <PlayButton track={:clue(line)} label="Listen to {line.describe()}">
      {line.describe()}
    </PlayButton>
    for beat, pulse in game.clue(line) key beat {
      <Cell track={:clue(line)} beat={beat} pulse={pulse}/>
    }
  </div>
}

view GuessStrip(line: Line) {
  <div class="strip guess" id="guess-{line.label()}">
    <PlayButton track={:guess(line)} label="Listen to yours for {line.describe()}">
      "yours"
    </PlayButton>
    for beat, pulse in game.guess.strip(line) key beat {
      is_extra = pulse.fewest_drips > game.clue(line)[beat].fewest_drips
      <Cell track={:guess(line)} beat={beat} pulse={pulse} is_extra={is_extra}/>
    }
  </div>
}

view PlayButton(track: Track, label: Str, children: view()) {
  live is_playing = player.playing == track

  <button
    class="play plain"
    aria-label={label}
    aria-pressed={@is_playing}
    on.click={player.toggle(track)}
  >
    <Icon name={if @is_playing { icons.square } else { icons.play }}/>
    children()
  </button>
}

view Cell(track: Track, beat: Beat, pulse: Pulse, is_extra: Bool = false) {
  <span
    class="cell"
    class.now={player.beat_of(track) == beat}
    class.tried={chooser.tried.drips_on(beat)}
    class.extra={is_extra}
    role="img"
    aria-label="Beat {beat + 1}: {pulse.name}{if is_extra { ", too many" } else { "" }}"
  >
    <PulseIcon pulse={pulse}/>
  </span>
}
