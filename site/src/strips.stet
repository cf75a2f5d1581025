// The strips of the selected tile's row and column, each above what the player's marks would play,
// or else what they leave of it.
import icons { Icon }
import ./attic { Flag, Pulse }
import ./chooser
import ./dial { PulseIcon, pulse_name }
import ./edits
import ./game
import ./grid { Line }
import ./hint_card
import ./player
import ./preferences
import ./rhythm { Beat, all_beats }
import ./selection
import ./track { Track }

pub view Strips() {
  <div class="strips">
    <div class="strip numbers" aria-hidden="true">
      <span>"beat"</span>
      for beat in all_beats {
        <span class.tried={chooser.tried.drips_on(beat)}>{beat + 1}</span>
      }
    </div>
    for i, line in selection.lines key i {
      <ClueStrip line={line}/>
      if preferences.takes_out_leaks {
        <OthersStrip line={line}/>
      } else {
        <YoursStrip line={line}/>
      }
    }
    <Legend/>
  </div>
}

view Legend() {
  <p class="legend">
    if not preferences.shows_strips {
      <em>"Tap a beat to jot what you hear."</em>
      <span><PulseIcon pulse={none}/>"blank"</span>
    }
    for pulse in Pulse.all { <span><PulseIcon pulse={pulse}/>{pulse.name}</span> }
  </p>
}

view ClueStrip(line: Line) {
  <div class="strip clue" id="clue-{line.label()}">
    <PlayButton track={:clue(line)} label="Listen to {line.describe()}">
      <span class="direction">
        if line is :row(_) { "row " } else { "column " }
      </span>
      {line.label()}
    </PlayButton>
    for beat, pulse in game.written(line) key beat {
      if preferences.shows_strips {
        <Cell track={:clue(line)} beat={beat} pulse={pulse}/>
      } else {
        <JotCell line={line} beat={beat} pulse={pulse}/>
      }
    }
  </div>
}

view YoursStrip(line: Line) {
  <div class="strip yours" id="yours-{line.label()}">
    <PlayButton track={:yours(line)} label="Listen to yours for {line.describe()}">
      "yours"
    </PlayButton>
    for beat, pulse in game.guess.strip(line) key beat {
      has_too_many = game.puzzle.answer.has_too_many(game.guess, line, beat)
      <Cell
        track={:yours(line)}
        beat={beat}
        pulse={pulse}
        flag={if has_too_many and preferences.shows_strips { some(Flag.too_many) } else { none }}
      />
    }
  </div>
}

// It gives the clue away, so someone who plays by ear sees none of it.
view OthersStrip(line: Line) {
  <div class="strip others" id="others-{line.label()}">
    <PlayButton track={:others(line)} label="Listen to others for {line.describe()}">
      "others"
    </PlayButton>
    for beat, left in game.puzzle.answer.others(game.guess, line) key beat {
      <Cell
        track={:others(line)}
        beat={beat}
        pulse={if preferences.shows_strips { some(left.pulse) } else { none }}
        flag={if preferences.shows_strips { left.flag } else { none }}
      />
    }
  </div>
}

view PlayButton(track: Track, label: Str, children: view()) {
  live is_playing = player.playing == track

  <button
    class="play plain"
    aria-label={label}
    aria-pressed={@is_playing}
    on.click={player.toggle(track)}
  >
    <Icon name={if @is_playing { icons.square } else { icons.play }}/>
    children()
  </button>
}

view JotCell(line: Line, beat: Beat, pulse: Pulse?) {
  <button
    class="cell plain"
    class.now={player.beat_of(:clue(line)) == beat}
    class.tried={chooser.tried.drips_on(beat)}
    class.hinted={hint_card.names_beat(line, beat)}
    aria-label="Your note for beat {beat + 1} of {line.describe()}: {pulse_name(pulse)}"
    on.click={edits.cycle_jot(line, beat)}
  >
    <PulseIcon pulse={pulse}/>
  </button>
}

view Cell(track: Track, beat: Beat, pulse: Pulse?, flag: Flag? = none) {
  live warning = if flag is some(raised) { ", {raised.words}" } else { "" }

  <span
    class="cell"
    class.now={player.beat_of(track) == beat}
    class.tried={chooser.tried.drips_on(beat)}
    class.too-many={flag == :too_many}
    class.may-be-more={flag == :may_be_more}
    class.hinted={track is :clue(line) and hint_card.names_beat(line, beat)}
    role="img"
    aria-label="Beat {beat + 1}: {pulse_name(pulse)}{@warning}"
  >
    <PulseIcon pulse={pulse}/>
  </span>
}
