// Whom a chick can hear, and the song that it learns from them.
part of aviary

spec fn is_audible(tutor: BirdId, perch: Perch, elders: [Elder]) -> Bool {
  any elder in elders {
    elder.id == tutor and not elder.is_hushed and is_near(elder.perch, perch)
  }
}

// The elders that can be heard from a perch.
pub fn Aviary.hearing(self, perch: Perch) -> Hearing {
  claim never panics
  claim every tutor, _ in result { is_audible(tutor, perch, @elders) }
  claim every tutor, heard in result {
    any elder in @elders {
      elder.id == tutor and not elder.is_hushed and clarity(elder.perch, perch) == heard
    }
  }

  claim every elder in @elders {
    elder.is_hushed or clarity(elder.perch, perch) is none or result.has(elder.id)
  }

  var heard: Hearing = Map()
  for elder in @elders {
    if elder.is_hushed { continue }
    heard[elder.id] = clarity(elder.perch, perch) else continue
  }

  heard
}

// How a chick is going to learn its song, or how a grown bird did.
pub fn Aviary.studies(self, id: BirdId) -> List<Study> {
  require id < @book.birds.size + @chicks.size
  claim never panics
  claim every study in result { is_true_to_source(study.memory, @book) }
  claim every study in result { has_shape_heard_or_babbled(study) }
  claim if @chick(id) is some(chick) {
    every study in result { suits_food(study, chick.food) }
  }

  if @chick(id) is some(chick) { return @upbringing(id, @hearing(chick.perch), chick.food) }
  @upbringing(id, @book.birds[id].heard, @book.birds[id].food)
}

// Every chick starts from below. On husks it settles flat, and on grubs it gets within a semitone.
spec fn suits_food(study: Study, food: Food) -> Bool {
  (goal, kept) = (study.memory.sound, study.outcome().sound)
  is_flat(study.babbled, goal) and match food {
    :husks => is_flat(kept, goal)
    :millet => true
    :grubs => is_in_tune(kept, goal)
  }
}

// The song that these studies end in. Only claims use this, and `book_with_brood` is held to it.
spec fn song_of(studies: [Study]) -> [Syllable] { studies.map(study => study.outcome()) }

// The answer depends only on the arguments and on songs that never change, so a grown bird's
// childhood can be played again without having been saved.
fn Aviary.upbringing(self, id: BirdId, heard: Hearing, food: Food) -> List<Study> {
  require heard.all((tutor, _) => tutor < @book.birds.size)

  spec song = song_of(result)
  claim 1 <= result.size <= max_syllables
  claim borrows_only_what_it_heard(song, heard, @book.birds)
  claim sounds_like_its_sources(song, @book.birds)
  claim favors_clearer_tutors(song, heard)
  claim favors_by_a_margin(song, heard)
  claim learns_if_it_can(song, heard)
  claim if heard.size > 0 { song.count(is_invented) <= 1 }
  claim every study in result { is_true_to_source(study.memory, @book) }
  claim every study in result {
    has_shape_heard_or_babbled(study) and suits_food(study, food)
  }

  var rng = random.stream(@seed, id)
  var studies = List<Study>()
  memorized = memorize(@book, heard, food.stamina, edit rng)
  for at, syllable in memorized {
    invariant song_of(studies).count(is_invented) == memorized[..at].count(is_invented)
    invariant every tutor: BirdId {
      borrowed_from(song_of(studies), tutor) == borrowed_from(memorized[..at], tutor)
    }

    studies.push(study(syllable, food.stamina, edit rng))
  }

  studies
}
