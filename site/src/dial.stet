// Twelve beats fit a clock face, with beat 1 at the top. Pans and leaks are both drawn on one.
import math { tau }
import ./attic { Pulse }
import ./chance { Chance }
import ./rhythm { Beat, Tile, all_beats, loop_beats }

const shape_radius = 37.0

pub fn position(beat: Beat, radius: F64) -> (F64, F64) {
  angle = tau * F64(beat) / F64(loop_beats)
  (to_tenths(radius * angle.sin()), to_tenths(-radius * angle.cos()))
}

// Adding zero turns -0 into 0.
fn to_tenths(x: F64) -> F64 { (x * 10.0).round() / 10.0 + 0.0 }

pub fn pulse_name(pulse: Pulse?) -> Literal {
  if pulse is some(known) { known.name } else { "blank" }
}

// The three pulses and a blank differ in shape as well as in color.
pub view PulseMark(pulse: Pulse?, x: F64 = 0.0, y: F64 = 0.0) {
  <g class="pulse {pulse_name(pulse)}" transform="translate({x} {y})">
    match pulse {
      none => <rect x="-3.5" y="-3.5" width="7" height="7" rx="1"/>
      some(:silent) => <circle r="1.2"/>
      some(:single) => <circle r="4.2"/>
      some(
        :crowded
      ) => <path d="M0-7 1.8-3.1 6.1-3.5 3.6 0 6.1 3.5 1.8 3.1 0 7-1.8 3.1-6.1 3.5-3.6 0-6.1-3.5-1.8-3.1Z"/>
    }
  </g>
}

pub view PulseIcon(pulse: Pulse?) {
  <svg viewBox="-8 -8 16 16" aria-hidden="true"><PulseMark pulse={pulse}/></svg>
}

// Joining up a leak's drips gives a hexagon, a square, a triangle or a line.
pub view LeakShape(tile: Tile, caption: Str, detail: Str = "") {
  live corners = tile.drip_beats().map(beat => position(beat, shape_radius))

  <svg class.detailed={not detail.is_empty()} viewBox="-50 -50 100 100" aria-hidden="true">
    <circle class="hours" r={shape_radius} pathLength={loop_beats}/>
    <polygon
      class.line={@corners.size == 2}
      points={@corners.map(((x, y)) => "{x},{y}").join(" ")}
    />
    for i, (x, y) in @corners key i { <circle class="drip" cx={x} cy={y} r="5.5"/> }
    <text class="caption">{caption}</text>
    if not detail.is_empty() { <text class="detail" y="9">{detail}</text> }
  </svg>
}

// A beat has a solid dot if the tile must drip then, a ring if it may, and a speck if it can't.
pub view OptionsDial(options: [Tile]) {
  <svg class="chances" viewBox="-50 -50 100 100" aria-hidden="true">
    for beat in all_beats {
      (x, y) = position(beat, shape_radius)
      match Chance.among(options, beat) {
        :must_drip => <circle class="must" cx={x} cy={y} r="7"/>
        :may_drip => <circle class="may" cx={x} cy={y} r="4.8"/>
        :cannot_drip => <circle class="cannot" cx={x} cy={y} r="1.7"/>
      }
    }
  </svg>
}
