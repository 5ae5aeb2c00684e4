// The scores that an aviary's birds perform.
import ./aviary { Aviary }
import ./bird { BirdId }
import ./perches { aviary_width, position }
import ./score { Cue, phrase }

pub fn song(aviary: Aviary, id: BirdId) -> List<Cue> {
  phrase(id, aviary.book.birds[id].sounds(), pan: pan(aviary, id))
}

// A bird is heard from where it sits, or from the middle once it has flown.
fn pan(aviary: Aviary, id: BirdId) -> F64 {
  perch = aviary.perch_of(id) else return 0.0
  2.0 * F64(position(perch).x) / F64(aviary_width) - 1.0
}
