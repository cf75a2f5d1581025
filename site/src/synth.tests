fn energy(wave: [F32]) -> F64 { wave.sum(sample => F64(sample) * F64(sample)) }

// How much of one frequency a sound has, by one term of a Fourier transform.
fn strength(sound: Sound, frequency: F64) -> F64 {
  var along = 0.0, across = 0.0
  for i, sample in samples(sound) {
    angle = tau * frequency * F64(i) / 44100.0
    along += F64(sample) * angle.cos()
    across += F64(sample) * angle.sin()
  }

  (along * along + across * across).sqrt()
}

test "a plink and a splash differ in pitch, and are within two decibels in energy" {
  expect strength(:plink, 880.0) > 5.0 * strength(:splash, 880.0)
  expect strength(:splash, 370.0) > 5.0 * strength(:plink, 370.0)
  expect 0.63 < energy(samples(:splash)) / energy(samples(:plink)) < 1.58
}

test "a drip has died away in a fifth of a second, so the next beat can be silent" {
  wave = samples(each(Sound.plink, Sound.splash))
  expect energy(wave[sample_rate / 5..]) < energy(wave) / 500.0
}

test "a tick is far too faint to be taken for a drip" {
  expect 0.0 < energy(samples(:tick)) < energy(samples(:plink)) / 100.0
}

test "the tuned pans are in tune" {
  (pitch, frequency) = each((69, 440.0), (60, 261.63))
  semitone = each(0.944, 1.059)
  expect strength(:tuned(pitch), frequency) > 10.0 * strength(:tuned(pitch), frequency * semitone)
}

test "no sound clips or clicks" {
  wave = samples(each(Sound.plink, Sound.splash, Sound.knock, Sound.tick, Sound.tuned(50)))
  expect wave.all(sample => sample.abs() < 0.9)
  expect wave[0].abs() < 0.001 and wave[wave.size - 1].abs() < 0.001
}
