// The scores that an aviary's birds perform.
import ./aviary { Aviary }
import ./bird { BirdId, Spot }
import ./perches { aviary_width, position }
import ./practice { Study }
import ./score { Cue, Voice, as_round, in_turn, phrase }
import ./sound { Sound }

pub table Stage | label: Str | voice: Voice {
  listening     | "Listen"   | :grown
  babbling      | "Babble"   | :babbling
  practicing    | "Practice" | :practicing
  settling      | "Settle"   | :grown
}

pub fn Stage.sound(self, study: Study) -> Sound {
  match self {
    :listening => study.memory.sound
    :babbling => study.babbled
    :practicing => study.practiced
    :settling => study.settled
  }
}

// However many tutors there are, they've all come in within this many milliseconds.
const chorus_spread = 2400

const longest_procession = 16

pub fn song(aviary: Aviary, id: BirdId) -> List<Cue> {
  phrase(id, aviary.book.birds[id].sounds(), pan: pan(aviary, id))
}

pub fn visitor_song(other: Aviary, id: BirdId) -> List<Cue> {
  song(other, id).map(cue => Cue { ..cue, is_visitor: true })
}

// A generation's first bird in each of two schools.
pub fn both(own: Aviary, other: Aviary, generation: Size) -> List<Cue> {
  in_turn([
    song(own, own.book.brood(generation)[0]),
    visitor_song(other, other.book.brood(generation)[0]),
  ])
}

pub fn growing_up(aviary: Aviary, id: BirdId) -> List<Cue> {
  in_turn([attempt(aviary, id, :babbling), attempt(aviary, id, :practicing), song(aviary, id)])
}

// Single syllables, each sung by its own bird.
pub fn relay(aviary: Aviary, spots: [Spot]) -> List<Cue> {
  var parts = List<List<Cue>>()
  for spot in spots {
    sound = aviary.book.syllable(spot).sound
    parts.push([Cue { at: 0, spot, sound, pan: pan(aviary, spot.bird) }])
  }

  in_turn(parts)
}

// Whole songs, one after another. A long line is thinned evenly, to keep it to half a minute or so.
pub fn procession(aviary: Aviary, line: [BirdId]) -> List<Cue> {
  require line.size >= 2

  count = min(line.size, longest_procession)
  in_turn(List.filled_by(count, i => song(aviary, line[i * (line.size - 1) / (count - 1)])))
}

// What's heard at one stage of raising the brood. The chicks overlap less as they grow. They sing
// what they were `taught`, from wherever they sit `now`.
pub fn lesson(taught: Aviary, stage: Stage, now: Aviary) -> List<Cue> {
  score = match stage {
    :listening => chorus(taught)
    :babbling => as_round(attempts(taught, stage), 280)
    :practicing => as_round(attempts(taught, stage), 700)
    :settling => in_turn(attempts(taught, stage))
  }

  score.map(cue => Cue { ..cue, pan: pan(now, cue.spot.bird) })
}

fn chorus(aviary: Aviary) -> List<Cue> {
  tutors = aviary.elders.filter(elder => {
    aviary.chicks.any(chick => aviary.hearing(chick.perch).has(elder.id))
  })

  if tutors.is_empty() { return [] }
  as_round(tutors.map(tutor => song(aviary, tutor.id)), chorus_spread / tutors.size)
}

fn attempts(aviary: Aviary, stage: Stage) -> List<List<Cue>> {
  List.filled_by(aviary.chicks.size, i => attempt(aviary, aviary.chick_id(i), stage))
}

fn attempt(aviary: Aviary, id: BirdId, stage: Stage) -> List<Cue> {
  sounds = aviary.studies(id).map(study => stage.sound(study))
  phrase(id, sounds, voice: stage.voice, pan: pan(aviary, id))
}

// A bird is heard from where it sits, or from the middle once it has flown.
fn pan(aviary: Aviary, id: BirdId) -> F64 {
  perch = aviary.perch_of(id) else return 0.0
  2.0 * F64(position(perch).x) / F64(aviary_width) - 1.0
}
