// Twelve beats fit a clock face, with beat 1 at the top. Pans and leaks are both drawn on one.
import math { tau }
import ./attic { Pulse }
import ./rhythm { Beat, loop_beats }

pub fn position(beat: Beat, radius: F64) -> (F64, F64) {
  angle = tau * F64(beat) / F64(loop_beats)
  (to_tenths(radius * angle.sin()), to_tenths(-radius * angle.cos()))
}

// Adding zero turns -0 into 0.
fn to_tenths(x: F64) -> F64 { (x * 10.0).round() / 10.0 + 0.0 }

// The three pulses differ in shape as well as in color.
pub view PulseMark(pulse: Pulse, x: F64 = 0.0, y: F64 = 0.0) {
  <g class="pulse {pulse.name}" transform="translate({x} {y})">
    match pulse {
      :silent => <circle r="1.2"/>
      :single => <circle r="4.2"/>
      :crowded => <path d="M0-7 1.8-3.1 6.1-3.5 3.6 0 6.1 3.5 1.8 3.1 0 7-1.8 3.1-6.1 3.5-3.6 0-6.1-3.5-1.8-3.1Z"/>
    }
  </g>
}
