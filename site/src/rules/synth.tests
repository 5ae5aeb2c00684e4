// Measures a frequency by counting how often the wave rises through zero.
fn frequency(samples: [F32]) -> Int {
  var waves = 0
  for i in 1..samples.size {
    if samples[i - 1] < 0.0 and samples[i] >= 0.0 { waves += 1 }
  }

  waves * sample_rate / samples.size
}

test "a whistle on A6 is 1,760 Hz, and as long as it says" {
  samples = synthesize(Sound { shape: :whistle, pitch: 2100, length: 250 }, :grown)
  expect samples.size == 8000 and (frequency(samples) - 1760).abs() <= 5
}

test "an up-slide on A6 goes from F♯6 to C7" {
  samples = synthesize(Sound { shape: :rise, pitch: 2100, length: 360 }, :grown)
  expect (frequency(samples[..1000]) - 1480).abs() <= 40
  expect (frequency(samples[samples.size - 1000..]) - 2093).abs() <= 40
}

test "no syllable clicks, is silent or is too loud" (sound: Sound, voice: Voice) {
  samples = synthesize(sound, voice)
  expect samples[0] == 0.0 and samples[samples.size - 1].abs() < 0.001
  expect samples.all(sample => sample.abs() <= 0.3) and samples.any(sample => sample > 0.08)
}
