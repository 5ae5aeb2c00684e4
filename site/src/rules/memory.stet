// How a chick memorizes pieces of the songs that it hears.
import random { Rng }
import ./bird { BirdId, Hearing, Spot, Syllable, borrowed_from, max_syllables }
import ./songbook {
  Songbook, borrows_only_what_it_heard, favors_by_a_margin, favors_clearer_tutors, learns_if_it_can,
}
import ./sound { Pitch, Shape, Sound, highest_pitch }

// Each syllable that a chick takes from a tutor makes that tutor this much less interesting, in
// points of clarity. That's what gives a fainter tutor its turn.
const boredom = 12

const forgetting_chance = 0.07
const strained_forgetting_chance = 0.5
const stutter_chance = 0.06
const swap_chance = 0.1
const invention_chance = 0.12

// A chick forgets nothing from a song this short, and makes up one this long if it hears nobody.
const short_song = 3

// The syllables that a chick will try to sing, in order, as its tutors sing them.
pub fn memorize(book: Songbook, heard: Hearing, stamina: Size, edit rng: Rng) -> List<Syllable> {
  proved require every tutor, _ in heard { tutor < book.birds.size }
  claim 1 <= result.size <= max_syllables
  claim borrows_only_what_it_heard(result, heard, book.birds)
  claim every syllable in result { is_true_to_source(syllable, book) }
  claim favors_clearer_tutors(result, heard)
  claim favors_by_a_margin(result, heard)
  claim learns_if_it_can(result, heard)
  claim if heard.size > 0 { result.count(is_invented) <= 1 }

  if heard.size == 0 { return improvise(edit rng) }
  model = book.birds[most_interesting(heard, [])].song
  tutors = choose_tutors(heard, song_size(model.size, stamina, edit rng), edit rng)
  var memory = borrow(book, tutors, edit rng)
  make_mistakes(edit memory, edit rng)
  prove every tutor: BirdId { borrowed_from(memory, tutor) == turns(tutors, tutor) }
  memory
}

// Until it has been practiced, a borrowed syllable has exactly the sound of the source it names.
pub spec fn is_true_to_source(memory: Syllable, book: Songbook) -> Bool {
  :learned(source) = memory.origin else return true
  book.has(source) and memory.sound == book.syllable(source).sound
}

pub fn is_invented(syllable: Syllable) -> Bool { syllable.origin == :invented }

fn song_size(model_size: Size, stamina: Size, edit rng: Rng) -> Size {
  forgetting = if model_size > stamina { strained_forgetting_chance } else { forgetting_chance }
  if model_size > short_song and rng.chance(forgetting) { return model_size - 1 }
  if model_size < max_syllables and rng.chance(stutter_chance) { return model_size + 1 }
  model_size
}

// Which tutor each syllable will come from.
fn choose_tutors(heard: Hearing, size: Size, edit rng: Rng) -> List<BirdId> {
  proved require heard.size > 0
  claim result.size == size
  claim every tutor in result { heard.has(tutor) }
  claim is_fair(result, heard) and took_turns_by_interest(result, heard)

  var chosen = List<BirdId>()
  for _ in 0..size {
    invariant is_fair(chosen, heard)
    invariant took_turns_by_interest(chosen, heard)

    chosen.push(most_interesting(heard, chosen))
  }

  in_pieces(chosen, heard.keys(), edit rng)
}

// Keeps each tutor's turns together, and puts the tutors in a random order.
fn in_pieces(chosen: [BirdId], take tutors: List<BirdId>, edit rng: Rng) -> List<BirdId> {
  proved require every tutor in chosen { tutors.has(tutor) }
  claim is_permutation(result, chosen)
  claim never panics

  rng.shuffle(edit tutors)
  chosen.sorted_by(tutor => tutors.find(tutor) else panic("only a tutor that's heard is chosen"))
}

spec fn is_fair(chosen: [BirdId], heard: Hearing) -> Bool {
  every tutor, clarity in heard {
    every other, other_clarity in heard {
      clarity <= other_clarity or turns(chosen, tutor) >= turns(chosen, other)
    }
  }
}

// Each tutor was at least as interesting at its last turn as any is now.
spec fn took_turns_by_interest(chosen: [BirdId], heard: Hearing) -> Bool {
  every tutor, clarity in heard {
    every other, other_clarity in heard {
      turns(chosen, tutor) == 0
        or other_clarity - boredom * turns(chosen, other)
          <= clarity - boredom * (turns(chosen, tutor) - 1)
    }
  }
}

fn turns(chosen: [BirdId], tutor: BirdId) -> Int { chosen.count(other => other == tutor) }

fn most_interesting(heard: Hearing, chosen: [BirdId]) -> BirdId {
  proved require heard.size > 0
  claim never panics

  prove every tutor in heard.keys() { heard.has(tutor) }
  heard.keys().max_by(tutor => heard[tutor] - boredom * turns(chosen, tutor))
    else panic("the chick hears somebody")
}

// Takes each syllable from the same part of its tutor's song, so that a blend of two related songs
// is still the family's song. A longer song loses a syllable, and a shorter one has one repeated.
fn borrow(book: Songbook, tutors: [BirdId], edit rng: Rng) -> List<Syllable> {
  proved require every tutor in tutors { tutor < book.birds.size }
  claim result.size == tutors.size
  claim every syllable in result {
    syllable.origin is :learned(source) and tutors.has(source.bird) and book.has(source)
  }

  claim every syllable in result { is_true_to_source(syllable, book) }
  claim every tutor: BirdId { borrowed_from(result, tutor) == turns(tutors, tutor) }

  shift = rng.below(1000)
  var memory = List<Syllable>()
  for position, tutor in tutors {
    invariant every other: BirdId {
      borrowed_from(memory, other) == turns(tutors[..position], other)
    }

    song = book.birds[tutor].song
    slot = (position * song.size + shift % song.size) / tutors.size
    memory.push(Syllable { sound: song[slot].sound, origin: :learned(Spot { bird: tutor, slot }) })
  }

  memory
}

// Now and then a chick swaps two neighbors, or slips in a syllable of its own.
fn make_mistakes(edit memory: List<Syllable>, edit rng: Rng) {
  require memory.size >= 1
  claim every tutor: BirdId {
    borrowed_from(memory, tutor) == borrowed_from(old memory, tutor)
  }

  if memory.size >= 2 and rng.chance(swap_chance) {
    slot = rng.below(memory.size - 1)
    memory.swap(slot, slot + 1)
  }

  if memory.size < max_syllables and rng.chance(invention_chance) {
    neighbor = memory[rng.below(memory.size)].sound.pitch
    memory.insert(rng.between(0, memory.size), invent(neighbor, edit rng))
  }
}

fn improvise(edit rng: Rng) -> List<Syllable> {
  var song = List<Syllable>()
  for _ in 0..short_song { song.push(invent(highest_pitch / 2, edit rng)) }
  song
}

fn invent(near_pitch: Pitch, edit rng: Rng) -> Syllable {
  shape = Shape.all[rng.below(Shape.all.size)]
  pitch = (near_pitch + rng.between(-500, 500)).clamp(0, highest_pitch)
  Syllable { sound: Sound { shape, pitch, length: shape.usual_length }, origin: :invented }
}
