// What one syllable sounds like, apart from who sings it or where it came from.
import json { Json }
import math { pi, tau }

pub const semitone = 100
pub const octave = 12 * semitone
pub const highest_pitch = 3 * octave
pub const shortest_length = 60
pub const longest_length = 360

// A pitch is in cents above C5, and a length is in milliseconds.
pub type Pitch = Int where 0 <= it <= highest_pitch
pub type Length = Int where shortest_length <= it <= longest_length

pub table Shape | label: Str   | usual_length: Length {
  chirp         | "chirp"      | 90
  rise          | "up-slide"   | 200
  fall          | "down-slide" | 220
  whistle       | "whistle"    | 180
  trill         | "trill"      | 300
}

pub Shape is Json

pub data Sound is Json { shape: Shape, pitch: Pitch, length: Length }

// A copy is within three semitones and 60 ms of its source, though it may have the wrong shape.
pub fn Sound.resembles(self, source: Sound) -> Bool {
  (@pitch - source.pitch).abs() <= 3 * semitone and (@length - source.length).abs() <= 60
}

// How many cents the voice is from the syllable's pitch, as `progress` goes from 0 to 1. Both the
// synthesizer and the drawings follow this curve, so what's seen is what's heard.
pub fn Shape.bend(self, progress: F64) -> F64 {
  match self {
    :chirp => 550.0 * (pi * progress).sin() - 400.0
    :rise => -300.0 * (pi * progress).cos()
    :fall => 300.0 * (pi * progress).cos()
    :whistle => 0.0
    :trill => 170.0 * (4.0 * tau * progress).sin()
  }
}

const note_names: List<Text> = ["C", "C♯", "D", "E♭", "E", "F", "F♯", "G", "A♭", "A", "B♭", "B"]

// The nearest note on a piano, such as "G6".
pub fn note_name(pitch: Pitch) -> Text {
  steps = (pitch + semitone / 2) / semitone
  "{note_names[steps % 12]}{5 + steps / 12}"
}

expect note_name(0) == "C5"
expect note_name(1149) == "B5"
expect note_name(1150) == "C6"
expect note_name(highest_pitch) == "C8"
expect Shape.rise.bend(0.0) < Shape.rise.bend(1.0)
expect Shape.fall.bend(0.0) > Shape.fall.bend(1.0)
