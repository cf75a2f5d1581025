fn energy(wave: [F32]) -> F64 { wave.sum(sample => F64(sample) * F64(sample)) }

// How much of one frequency a sound has, by one term of a Fourier transform.
fn strength(sound: Sound, frequency: F64) -> F64 { strength_in(samples(sound), frequency) }

fn strength_in(wave: [F32], frequency: F64) -> F64 {
  var along = 0.0, across = 0.0
  for i, sample in wave {
    angle = tau * frequency * F64(i) / 44100.0
    along += F64(sample) * angle.cos()
    across += F64(sample) * angle.sin()
  }

  (along * along + across * across).sqrt()
}

// The MIDI note at which a sound is strongest.
fn heard_pitch(sound: Sound) -> Int {
  wave = samples(sound)
  List.filled_by(120, pitch => pitch).max_by(pitch => strength_in(wave, frequency_of(pitch)))
    else panic("no pitches")
}

// What's left of a sound on a speaker that has nothing below 300 Hz, as a phone's may. Terms that
// are 3 Hz apart add up to the energy of any sound that lasts under a third of a second.
fn energy_without_bass(sound: Sound) -> F64 {
  wave = samples(sound)
  bass = List.filled_by(100, term => strength_in(wave, 3.0 * F64(term)).pow(2.0)).sum()
  energy(wave) - bass * 2.0 * 3.0 / 44100.0
}

test "a plink and a splash differ in pitch, and are within two decibels in energy" {
  expect strength(:plink, 880.0) > 5.0 * strength(:splash, 880.0)
  expect strength(:splash, 370.0) > 5.0 * strength(:plink, 370.0)
  expect 0.63 < energy(samples(:splash)) / energy(samples(:plink)) < 1.58
}

test "a drip or a knock has died away in a fifth of a second, so the next beat can be silent" {
  wave = samples(each(Sound.plink, Sound.splash, Sound.knock))
  expect energy(wave[min(sample_rate / 5, wave.size)..]) < energy(wave) / 500.0
}

test "a tick is far too faint to be taken for a drip" {
  expect 0.0 < energy(samples(:tick)) < energy(samples(:plink)) / 100.0
}

test "the knock can't be taken for a drip: it's over an octave lower, and faint without its bass" {
  drip = each(Sound.plink, Sound.splash)
  expect heard_pitch(:knock) + 12 < heard_pitch(drip)
  expect 0.0 < energy_without_bass(:knock) < energy_without_bass(drip) / 10.0
}

test "the knock stands out from the ticks, but doesn't drown a drip that falls with it" {
  expect energy_without_bass(:knock) > 10.0 * energy(samples(:tick))
  expect energy(samples(:knock)) < energy(samples(each(Sound.plink, Sound.splash))) / 2.0
}

test "the tuned pans are in tune" {
  (pitch, frequency) = each((69, 440.0), (60, 261.63))
  semitone = each(0.944, 1.059)
  expect strength(:tuned(pitch), frequency) > 10.0 * strength(:tuned(pitch), frequency * semitone)
}

test "a tuned pan has the samples of the plain formula" {
  pitch = each(43..=108)
  quick = samples(:tuned(pitch))
  plain = record(1.8, t => ring(steel_pan, frequency_of(pitch), t))
  expect quick.size == plain.size
  for i, sample in quick { expect (sample - plain[i]).abs() < 0.000001 }
}

test "no sound clips or clicks" {
  wave = samples(each(Sound.plink, Sound.splash, Sound.knock, Sound.tick, Sound.tuned(50)))
  expect wave.all(sample => sample.abs() < 0.9)
  expect wave[0].abs() < 0.001 and wave[wave.size - 1].abs() < 0.001
}
