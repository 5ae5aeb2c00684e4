// A score says who sings what and when. It drives both the sound and the page's highlights.
import ./bird { BirdId, Spot }
import ./sound { Sound }

// The pauses after a syllable and after a song, in milliseconds.
pub const breath = 55
pub const rest = 260

// `waver` is how many cents a voice strays from its note, and `rasp` is how hoarse it is.
pub table Voice | volume: F64 | waver: F64 | rasp: F64 {
  babbling      | 0.13        | 170.0      | 0.7
  practicing    | 0.2         | 60.0       | 0.3
  grown         | 0.3         | 6.0        | 0.04
}

// `at` is in milliseconds, and `pan` goes from -1 on the left to 1 on the right. A visitor is a
// bird of the school that's being compared, which shares its id with one of the school on show.
pub data Cue {
  at: Int,
  spot: Spot,
  sound: Sound,
  voice: Voice = :grown,
  pan: F64 = 0.0,
  is_visitor: Bool = false,
}

pub fn Cue.end(self) -> Int { @at + @sound.length + breath }

pub fn duration(score: [Cue]) -> Int { score.map(cue => cue.end()).max() else 0 }

// One bird singing one song.
pub fn phrase(bird: BirdId, sounds: [Sound], voice: Voice = :grown, pan: F64 = 0.0) -> List<Cue> {
  var score = List<Cue>()
  for slot, sound in sounds {
    score.push(Cue { at: duration(score), spot: Spot { bird, slot }, sound, voice, pan })
  }

  score
}

// Each part waits for the one before it to finish.
pub fn in_turn(parts: [List<Cue>]) -> List<Cue> {
  var score = List<Cue>(), start = 0
  for part in parts {
    score.append(delayed(part, start))
    start += duration(part) + rest
  }

  score
}

// The parts overlap like a round, each coming in `gap` milliseconds after the last.
pub fn as_round(parts: [List<Cue>], gap: Int) -> List<Cue> {
  var score = List<Cue>()
  for i, part in parts { score.append(delayed(part, i * gap)) }
  score
}

fn delayed(score: [Cue], delay: Int) -> List<Cue> {
  score.map(cue => Cue { ..cue, at: cue.at + delay })
}

test "parts take turns, or overlap as a round" {
  sounds = [
    Sound { shape: :chirp, pitch: 0, length: 100 },
    Sound { shape: :rise, pitch: 0, length: 200 },
  ]
  parts = [phrase(1, sounds), phrase(2, sounds)]
  expect in_turn(parts).map(cue => cue.at) == [0, 155, 670, 825]
  expect as_round(parts, 100).map(cue => cue.at) == [0, 155, 100, 255]
  expect duration(as_round(parts, 100)) == 510 and duration([]) == 0
}
