// The pan at the end of a row or a column, seen from above, with its strip written round the rim.
import ./attic { Pulse }
import ./dial { PulseMark, pulse_name }
import ./game
import ./grid { Line }
import ./hint_card
import ./player
import ./preferences
import ./rhythm { Beat, all_beats }
import ./selection

const ring_radius = 29.0

pub view Pan(line: Line) {
  live is_playing = player.playing == :clue(line)
  live strip = game.written(line)

  <button
    class="pan plain"
    id="pan-{line.label()}"
    aria-label="Play {line.describe()}"
    aria-pressed={@is_playing}
    aria-description={description(line)}
    on.click={
      selection.select(game.grid.nearest_in(line, selection.spot))
      player.toggle(:clue(line))
    }
  >
    <svg viewBox="-50 -50 100 100" aria-hidden="true">
      <path
        class="handles"
        d="M-40-11q-9 0-9 11t9 11M40-11q9 0 9 11t-9 11"
        transform="rotate(-45)"
      />
      <circle class="rim" r="43"/>
      <circle class="water" r="38.5"/>
      if player.beat_of(:clue(line)) is some(beat) {
        <Playhead key={beat} beat={beat} pulse={@strip[beat]}/>
      }
      if all_beats.first_where(beat => hint_card.names_beat(line, beat)) is some(named) {
        (x, y) = dial.position(named, ring_radius)
        <circle class="hinted" cx={x} cy={y} r="9.5"/>
      }
      <g class="ring">
        for beat, pulse in @strip key beat {
          (x, y) = dial.position(beat, ring_radius)
          <PulseMark pulse={pulse} x={x} y={y}/>
        }
      </g>
      <text y="2">{line.label()}</text>
      <path class="sign" d={if @is_playing { "M-4 7h8v8h-8z" } else { "M-3.5 6 5.5 11-3.5 16z" }}/>
      if game.is_matched(line) {
        <g class="matched" transform="translate(36 36)">
          <circle r="11"/><path d="m-5 0 3.5 4L5-4"/>
        </g>
      }
    </svg>
  </button>
}

fn description(line: Line) -> Text? {
  var sentences = List<Text>()
  if game.is_matched(line) { sentences.push("Your marks match this pan.") }
  if not preferences.shows_strips {
    sentences.push("Your notes: {game.written(line).map(pulse => pulse_name(pulse)).join(", ")}.")
  }

  if sentences.is_empty() { none } else { sentences.join(" ") }
}

view Playhead(beat: Beat, pulse: Pulse?) {
  (x, y) = dial.position(beat, ring_radius)

  <circle class="ripple {pulse_name(pulse)}" r="37"/>
  <circle class="playhead" cx={x} cy={y} r="8"/>
}
