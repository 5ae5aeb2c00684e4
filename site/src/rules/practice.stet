// How a chick gets from babble to a song of its own.
//
// It babbles low in its range, and each bout of practice takes it part of the way to what it
// remembers. It settles wherever it has got to when its stamina runs out. So a hungry chick settles
// flat, and teaches that to the next generation, which is why an aviary's pitch sinks.
import random { Rng }
import ./bird { Syllable }
import ./sound { Shape, Sound, highest_pitch, longest_length, shortest_length }

const percent_learned_per_bout = 40
const chance_of_finding_shape = 0.45
const pitch_wobble = 28
const length_wobble = 10

// One syllable at each stage of being learned.
pub data Study { memory: Syllable, babbled: Sound, practiced: Sound, settled: Sound }

pub fn study(memory: Syllable, stamina: Size, edit rng: Rng) -> Study {
  claim result.memory == memory
  claim if stamina >= 4 { result.settled.resembles(memory.sound) }
  claim result.settled.shape == memory.sound.shape or result.settled.shape == result.babbled.shape

  babbled = babble(memory.sound, edit rng)
  early_bouts = stamina / 3
  practiced = rehearse(babbled, memory.sound, 0, early_bouts, edit rng)
  settled = rehearse(practiced, memory.sound, early_bouts, stamina, edit rng)
  Study { memory, babbled, practiced, settled }
}

// Practice changes how a syllable sounds, and never where it came from.
pub fn Study.outcome(self) -> Syllable { Syllable { sound: @settled, origin: @memory.origin } }

// Babble is pitched from its goal, so a tune keeps its outline as it sinks. It stops sinking at the
// bottom of a finch's range.
fn babble(goal: Sound, edit rng: Rng) -> Sound {
  shape = Shape.all[rng.below(Shape.all.size)]
  pitch = max(goal.pitch - rng.between(700, 1500), rng.between(300, 900))
  Sound { shape, pitch, length: rng.between(80, 260) }
}

// How far out an attempt can still be. A bout leaves three fifths of that, and adds a wobble.
spec fn is_on_course(attempt: Sound, goal: Sound, bouts: Size) -> Bool {
  (cents, milliseconds) = match bouts {
    0 => (1500, 280)
    1 => (928, 178)
    2 => (585, 117)
    3 => (379, 81)
    else => (256, 59)
  }

  (attempt.pitch - goal.pitch).abs() <= cents
    and (attempt.length - goal.length).abs() <= milliseconds
}

fn rehearse(start: Sound, goal: Sound, from_bout: Size, to_bout: Size, edit rng: Rng) -> Sound {
  proved require from_bout <= to_bout and is_on_course(start, goal, from_bout)
  claim is_on_course(result, goal, to_bout)

  var attempt = start
  for _bout in from_bout..to_bout {
    invariant is_on_course(attempt, goal, _bout)

    pitch = approach(attempt.pitch, goal.pitch) + rng.between(-pitch_wobble, pitch_wobble)
    length = approach(attempt.length, goal.length) + rng.between(-length_wobble, length_wobble)
    attempt.pitch = pitch.clamp(0, highest_pitch)
    attempt.length = length.clamp(shortest_length, longest_length)
    if rng.chance(chance_of_finding_shape) { attempt.shape = goal.shape }
  }

  attempt
}

fn approach(from: Int, goal: Int) -> Int { from + (goal - from) * percent_learned_per_bout / 100 }
