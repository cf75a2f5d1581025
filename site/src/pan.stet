// The pan at the end of a row or a column, seen from above, with its strip written round the rim.
import ./dial { PulseMark }
import ./game
import ./grid { Line }

pub view Pan(line: Line) {
  <div class="pan" id="pan-{line.label()}">
    <svg viewBox="-50 -50 100 100" aria-hidden="true">
      <path class="handle" d="M30 30 44 44"/>
      <circle class="rim" r="43"/>
      <circle class="water" r="38.5"/>
      <g class="ring">
        for beat, pulse in game.puzzle.answer.strip(line) key beat {
          (x, y) = dial.position(beat, 29.0)
          <PulseMark pulse={pulse} x={x} y={y}/>
        }
      </g>
      <text y="3">{line.label()}</text>
    </svg>
  </div>
}
