// How a chick gets from babble to a song of its own.
//
// It babbles below each note, and each bout of practice takes it part of the way to what it
// remembers. It settles wherever it has got to when its stamina runs out. So a hungry chick settles
// flat, and teaches that to the next generation, which is why an aviary's pitch sinks.
import random { Rng }
import ./bird { Syllable }
import ./sound { Length, Shape, Sound, highest_pitch, longest_length, semitone, shortest_length }

const percent_learned_per_bout = 40
const chance_of_finding_shape = 0.45
const pitch_wobble = 28
const length_wobble = 10

// One syllable at each stage of being learned.
pub data Study { memory: Syllable, babbled: Sound, practiced: Sound, settled: Sound }

// `offset` is how many cents the chick aims above its goal, so it starts out negative. It may aim
// below the bottom of its range, and so a low note takes as much working up to as a high one.
data Attempt { bouts: Size, shape: Shape, offset: Int, length: Length }

fn Attempt.sound(self, goal: Sound) -> Sound {
  Sound { shape: @shape, pitch: (goal.pitch + @offset).clamp(0, highest_pitch), length: @length }
}

pub fn study(memory: Syllable, stamina: Size, edit rng: Rng) -> Study {
  claim result.memory == memory
  claim is_flat(result.babbled, memory.sound)
  claim if stamina <= 4 { is_flat(result.settled, memory.sound) }
  claim if stamina >= 4 { result.settled.resembles(memory.sound) }
  claim if stamina >= 9 { is_in_tune(result.settled, memory.sound) }
  claim has_shape_heard_or_babbled(result)

  goal = memory.sound
  babbled = babble(edit rng)
  practiced = rehearse(babbled, goal, stamina / 3, edit rng)
  settled = rehearse(practiced, goal, stamina, edit rng)
  Study {
    memory,
    babbled: babbled.sound(goal),
    practiced: practiced.sound(goal),
    settled: settled.sound(goal),
  }
}

pub spec fn has_shape_heard_or_babbled(study: Study) -> Bool {
  study.settled.shape == study.memory.sound.shape or study.settled.shape == study.babbled.shape
}

// A sound is flat if it's below its goal, or as low as a finch can sing.
pub spec fn is_flat(sound: Sound, goal: Sound) -> Bool {
  sound.pitch < goal.pitch or sound.pitch == 0
}

pub spec fn is_in_tune(sound: Sound, goal: Sound) -> Bool {
  (sound.pitch - goal.pitch).abs() < semitone
}

// Practice changes how a syllable sounds, and never where it came from.
pub fn Study.outcome(self) -> Syllable {
  claim result.sound == @settled and result.origin == @memory.origin

  Syllable { sound: @settled, origin: @memory.origin }
}

// Babble is pitched from its goal, so a tune keeps its outline until it has sunk to the bottom of a
// finch's range.
fn babble(edit rng: Rng) -> Attempt {
  shape = Shape.all[rng.below(Shape.all.size)]
  Attempt { bouts: 0, shape, offset: -rng.between(700, 1500), length: rng.between(80, 260) }
}

// Practices until the chick has had this many bouts in all.
fn rehearse(start: Attempt, goal: Sound, bouts: Size, edit rng: Rng) -> Attempt {
  proved require start.bouts <= bouts and is_on_course(start, goal)
  claim result.bouts == bouts and is_on_course(result, goal)

  var attempt = start
  for bout in start.bouts..bouts {
    invariant attempt.bouts == bout and is_on_course(attempt, goal)

    attempt.bouts = bout + 1
    attempt.offset = approach(attempt.offset, 0) + rng.between(-pitch_wobble, pitch_wobble)
    length = approach(attempt.length, goal.length) + rng.between(-length_wobble, length_wobble)
    attempt.length = length.clamp(shortest_length, longest_length)
    if rng.chance(chance_of_finding_shape) { attempt.shape = goal.shape }
  }

  attempt
}

// How far out an attempt can still be. Each row is three fifths of the last, widened by a wobble.
spec fn is_on_course(attempt: Attempt, goal: Sound) -> Bool {
  (lowest, highest, milliseconds) = match attempt.bouts {
    0 => (-1500, -700, 280)
    1 => (-928, -392, 178)
    2 => (-585, -208, 117)
    3 => (-379, -97, 81)
    4 => (-256, -31, 59)
    5 => (-182, 9, 46)
    6 => (-138, 34, 38)
    7 => (-111, 49, 33)
    8 => (-95, 58, 30)
    else => (-85, 70, 28)
  }

  lowest <= attempt.offset <= highest and (attempt.length - goal.length).abs() <= milliseconds
}

fn approach(from: Int, goal: Int) -> Int { from + (goal - from) * percent_learned_per_bout / 100 }
