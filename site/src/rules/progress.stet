// All that can happen to a school.
import json { Json }
import ./aviary { Aviary, Change, leads_to }
import ./schools { Plaque }
import ./songbook { keeps_grown_birds }

// A place on the shelf is empty if it has no aviary.
pub data School { aviary: Aviary? = none, plaque: Plaque = Plaque {} }
School is Json { is_saved = true }

// `graduate` ends a lesson. It holds the aviary that the lesson was played for, and the one that's
// on show, in which the keeper may have tended the birds since.
pub type Progress =
  | open(School)
  | rename(name: Text)
  | arrange(Change)
  | raise_brood
  | graduate(taught: Aviary, shown: Aviary)

// `meant` is the id of the school that the keeper was looking at.
pub fn advance(edit school: School, meant: Size, progress: Progress) {
  // Once there's an aviary, it isn't erased, and none of its grown birds is lost or changed.
  // Nor is its luck, or its past.
  claim if old school.aviary is some(was) {
    school.aviary is some(now) and keeps_grown_birds(was.book, now.book) and leads_to(was, now)
  }

  claim if progress is :open(fresh) {
    identical(school, if (old school.aviary) is none { fresh } else { old school })
  }

  // What's meant for one school doesn't change another, which may have taken its place.
  claim if old school.aviary is not none and old school.plaque.id != meant {
    identical(school, old school)
  }

  claim if progress is :rename(_) { identical(school.aviary, old school.aviary) }

  // A lesson raises no chicks but those that it showed, and none if another tab has changed them.
  claim if progress is :graduate(taught, _) and old school.aviary is some(was) {
    was.is_tended_from(taught) or identical(school, old school)
  }

  claim if progress is :graduate(_, shown) and (old school.aviary) != shown {
    identical(school, old school)
  }

  match progress {
    // Another tab may have opened a school without this one hearing of it.
    :open(fresh) => if school.aviary is none { school = fresh }
    _ if school.plaque.id != meant => {}
    :rename(name) => school.plaque.name = name
    :arrange(change) => if edit school.aviary is some(aviary) { aviary.arrange(change) }
    :raise_brood => if edit school.aviary is some(aviary) { aviary.raise_brood() }
    :graduate(taught, shown) => if edit school.aviary is some(aviary) {
      if aviary == shown and aviary.is_tended_from(taught) { aviary.graduate(taught) }
    }
  }
}

// Empties the place, which the keeper agreed to while looking at `shown`.
pub fn release(edit school: School, shown: School) -> Bool {
  claim result == ((old school) == shown)
  claim if result { school.aviary is none } else { identical(school, old school) }

  if school != shown { return false }
  school = School {}
  true
}
