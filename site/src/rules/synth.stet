// Works out every sample of a syllable. Nothing on the page is a recording.
import math { pi, tau }
import ./score { Voice }
import ./sound { Sound, octave }

pub const samples_per_millisecond = 32
pub const sample_rate = 1000 * samples_per_millisecond

const c5_hertz = 523.25

pub fn synthesize(sound: Sound, voice: Voice) -> List<F32> {
  count = sound.length * samples_per_millisecond
  var samples = List<F32>(), phase = 0.0
  for i in 0..count {
    (progress, seconds) = (F64(i) / F64(count), F64(i) / F64(sample_rate))
    cents = F64(sound.pitch) + sound.shape.bend(progress) + voice.waver * wavering(seconds)
    phase = (phase + tau * hertz(cents) / F64(sample_rate)).floor_mod(tau)
    loudness = voice.volume * envelope(progress) * hoarseness(seconds, voice.rasp)
    samples.push(F32(loudness * whistle(phase)))
  }

  samples
}

fn hertz(cents: F64) -> F64 { c5_hertz * (cents / F64(octave)).exp2() }

// A songbird's tone is nearly pure, with a little of the octave above.
fn whistle(phase: F64) -> F64 { 0.88 * phase.sin() + 0.12 * (2.0 * phase).sin() }

// It swells quickly and tails off, and is silent at both ends, so that a syllable never clicks.
fn envelope(progress: F64) -> F64 {
  edge = min(1.0, min(progress / 0.12, (1.0 - progress) / 0.3))
  0.5 - 0.5 * (pi * edge).cos()
}

// Two unrelated rates sound unsteady, where one would sound like a trained vibrato.
fn wavering(seconds: F64) -> F64 {
  0.6 * (tau * 11.0 * seconds).sin() + 0.4 * (tau * 29.0 * seconds).sin()
}

fn hoarseness(seconds: F64, rasp: F64) -> F64 {
  1.0 - rasp * (0.5 + 0.5 * (tau * 130.0 * seconds).sin())
}
