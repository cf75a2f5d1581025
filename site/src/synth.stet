// Works out the samples of every sound. The page has no recordings.
import math { tau }
import random
import ./sound { Sound }

pub const sample_rate = 44100

// One way in which a struck pan rings. `ratio` is to its lowest frequency, and `decay` is the
// number of seconds in which it fades to about a third.
data Partial { ratio: F64, gain: F64, decay: F64 }

// A saucepan's partials aren't in tune with each other, which is what makes it sound like metal.
const saucepan: List<Partial> = [
  Partial { ratio: 1.0, gain: 0.3, decay: 0.055 },
  Partial { ratio: 2.32, gain: 0.12, decay: 0.035 },
  Partial { ratio: 4.25, gain: 0.05, decay: 0.02 },
]

// A steel pan is hammered until its partials are close to the octave and the twelfth. The second
// is slightly off the first, so that the two shimmer.
const steel_pan: List<Partial> = [
  Partial { ratio: 1.0, gain: 0.13, decay: 0.36 },
  Partial { ratio: 1.004, gain: 0.04, decay: 0.4 },
  Partial { ratio: 2.003, gain: 0.08, decay: 0.24 },
  Partial { ratio: 3.01, gain: 0.03, decay: 0.12 },
  Partial { ratio: 5.4, gain: 0.015, decay: 0.03 },
]

const wood: List<Partial> = [
  Partial { ratio: 1.0, gain: 0.25, decay: 0.03 },
  Partial { ratio: 2.6, gain: 0.12, decay: 0.015 },
]

pub fn samples(sound: Sound) -> List<F32> {
  match sound {
    :plink => record(0.3, t => ring(saucepan, 880.0, t) + bubble(1100.0, t))
    :splash => splash()
    :knock => record(0.16, t => ring(wood, 150.0, t))
    :tick => record(0.03, t => 0.035 * fade(t, 0.004) * sine(2400.0, t))
    :tuned(pitch) => tuned_pan(frequency_of(pitch))
  }
}

// A splash is lower than a plink and has a hiss, so nobody has to tell the two apart by loudness.
fn splash() -> List<F32> {
  var rng = random.new(1)
  var spray = 0.0
  record(0.3, t => {
    // Each sample leans on the last, which takes the harshest edge off the noise.
    spray = 0.55 * spray + 0.45 * (2.0 * rng.float() - 1.0)
    clang = 0.55 * (ring(saucepan, 370.0, t) + ring(saucepan, 523.0, t))
    clang + 0.5 * fade(t, 0.055) * spray
  })
}

// The piece needs dozens of pitches before it can start, and `ring` is too slow to make them.
fn tuned_pan(frequency: F64) -> List<F32> {
  var resonators = steel_pan.map(partial => Resonator(partial, frequency))
  record(1.8, _ => {
    var level = 0.0
    for edit resonator in resonators { level += resonator.next() }
    level
  })
}

// A fading sine wave, each of whose samples is a weighted sum of the two before.
data Resonator { level: F64, next_level: F64, weight: F64, next_weight: F64 }

fn Resonator.new(partial: Partial, frequency: F64) -> Resonator {
  step = 1.0 / F64(sample_rate)
  angle = tau * frequency * partial.ratio * step
  kept = fade(step, partial.decay)
  Resonator {
    level: 0.0,
    next_level: partial.gain * kept * angle.sin(),
    weight: -kept * kept,
    next_weight: 2.0 * kept * angle.cos(),
  }
}

fn Resonator.next(edit self) -> F64 {
  level = @level
  @level = @next_level
  @next_level = @weight * level + @next_weight * @next_level
  level
}

// Each end is ramped, since a sound that starts or stops dead has a click.
fn record(seconds: F64, wave: fn(F64) -> F64) -> List<F32> {
  count = (seconds * F64(sample_rate)).round().to_int() else panic("a sound is too long")
  List.filled_by(count, i => {
    t = F64(i) / F64(sample_rate)
    F32(wave(t) * min(1.0, min(t / 0.001, (seconds - t) / 0.02)))
  })
}

fn ring(partials: [Partial], frequency: F64, t: F64) -> F64 {
  partials.sum(
    partial => partial.gain * fade(t, partial.decay) * sine(frequency * partial.ratio, t)
  )
}

// A drop traps a bubble, whose pitch rises as it shrinks.
fn bubble(frequency: F64, t: F64) -> F64 {
  0.18 * fade(t, 0.02) * sine(frequency * (1.0 + 9.0 * t), t)
}

fn frequency_of(pitch: Int) -> F64 { 440.0 * 2.0.pow(F64(pitch - 69) / 12.0) }

fn sine(frequency: F64, t: F64) -> F64 { (tau * frequency * t).sin() }

fn fade(t: F64, decay: F64) -> F64 { (-t / decay).exp() }
