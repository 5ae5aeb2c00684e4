// All that can happen to the saved aviary.
import ./aviary { Aviary, Change }
import ./songbook { keeps_grown_birds }

// `graduate` ends a lesson, and holds the aviary that the lesson was played for.
pub type Progress = open(Aviary) | arrange(Change) | raise_brood | graduate(Aviary)

// There's no aviary while the first song is being composed.
pub fn advance(edit school: Aviary?, progress: Progress) {
  // Once there's an aviary, it isn't erased, and none of its grown birds is lost or changed.
  claim if old school is some(was) {
    school is some(now) and keeps_grown_birds(was.book, now.book)
  }

  claim if progress is :open(fresh) { identical(school, some((old school) else fresh)) }

  // A lesson raises no chicks but those that it showed, with the same tutors and food.
  claim if progress is :graduate(taught) and (old school) != taught {
    identical(school, old school)
  }

  match progress {
    // Another tab may have opened a school without this one hearing of it.
    :open(fresh) => if school is none { school = fresh }
    :arrange(change) => if edit school is some(aviary) { aviary.arrange(change) }
    :graduate(taught) if school != taught => {}
    :raise_brood | :graduate(_) => if edit school is some(aviary) { aviary.raise_brood() }
  }
}

// Starts over, which the keeper agreed to while looking at `shown`.
pub fn release(edit school: Aviary?, shown: Aviary) -> Bool {
  claim result == ((old school) == shown)
  claim if result { school is none } else { identical(school, old school) }

  if school != shown { return false }
  school = none
  true
}
