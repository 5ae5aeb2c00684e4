// Measures how far the family song has come.
import ./bird { Bird, BirdId, Spot, founder }
import ./songbook { Songbook }

// How many cents the average syllable of these birds is above the old finch's.
pub fn drift(book: Songbook, birds: [BirdId]) -> Int {
  require not birds.is_empty()

  mean_pitch(book, birds) - mean_pitch(book, [founder])
}

fn mean_pitch(book: Songbook, birds: [BirdId]) -> Int {
  sounds = birds.flat_map(id => book.birds[id].sounds())
  sounds.sum(sound => sound.pitch) / sounds.size
}

// How many of the old finch's syllables live on among these birds, however much they've changed.
pub fn survivors(book: Songbook, birds: [BirdId]) -> Int {
  roots = birds.flat_map(id => book.roots(id))
  book.roots(founder).count(original => roots.has(original))
}

// Two birds share a dialect if a chain of similar songs joins them.
pub fn dialects(book: Songbook, birds: [BirdId]) -> List<List<BirdId>> {
  var groups = List<List<BirdId>>()
  for bird in birds {
    var joined: List<BirdId> = [bird], apart = List<List<BirdId>>()
    for group in groups {
      if group.any(other => are_similar(book, bird, other)) {
        joined.extend(group)
      } else {
        apart.push(group)
      }
    }

    groups = apart + [joined.sorted()]
  }

  groups.sorted_by(group => (-group.size, group[0]))
}

// Songs are similar if they have over three fifths of their syllables in common, in the same order.
fn are_similar(book: Songbook, a: BirdId, b: BirdId) -> Bool {
  5 * 2 * shared_in_order(book, a, b) > 3 * (book.birds[a].song.size + book.birds[b].song.size)
}

// The length of the two songs' longest common subsequence.
fn shared_in_order(book: Songbook, a: BirdId, b: BirdId) -> Int {
  columns = book.birds[b].song.size
  var above = List.filled(columns + 1, 0)
  for i in 0..book.birds[a].song.size {
    var row: List<Int> = [0]
    for j in 0..columns {
      is_match = sound_alike(book, Spot { bird: a, slot: i }, Spot { bird: b, slot: j })
      row.push(if is_match { above[j] + 1 } else { max(above[j + 1], row[j]) })
    }

    above = row
  }

  above[columns]
}

// Beyond this many cents, a syllable has an accent.
const accent = 200

fn sound_alike(book: Songbook, a: Spot, b: Spot) -> Bool {
  (one, other) = (book.syllable(a).sound, book.syllable(b).sound)
  one.shape == other.shape and (one.pitch - other.pitch).abs() <= accent
}

// The last generation up to which two books have the same birds, if there is one.
pub fn last_shared_generation(a: Songbook, b: Songbook) -> Size? {
  spec reached = min(a.latest_generation(), b.latest_generation())
  claim if result is some(last) { last <= reached }
  claim every generation in 0..=reached {
    are_same_up_to(a, b, generation) == (result is some(last) and generation <= last)
  }

  var id: BirdId = 0
  while id < min(a.birds.size, b.birds.size) and is_same_bird(a.birds[id], b.birds[id]) { id += 1 }

  proof later_birds_are_no_older(a, id)
  proof later_birds_are_no_older(b, id)

  // The first bird that differs, or that only one book has, spoils its generation.
  spoiled = min(
    a.birds.get(id)?.generation else (a.latest_generation() + 1),
    b.birds.get(id)?.generation else (b.latest_generation() + 1),
  )

  Size.of(spoiled - 1)
}

proof fn later_birds_are_no_older(book: Songbook, id: BirdId) {
  claim every later in id..book.birds.size {
    book.birds[id].generation <= book.birds[later].generation
  }
}

// A bird's name goes by its id, and its song has its sources.
fn is_same_bird(a: Bird, b: Bird) -> Bool { a.generation == b.generation and a.song == b.song }

spec fn are_same_up_to(a: Songbook, b: Songbook, generation: Int) -> Bool {
  is_matched_up_to(a, b, generation) and is_matched_up_to(b, a, generation)
}

spec fn is_matched_up_to(book: Songbook, other: Songbook, generation: Int) -> Bool {
  every id, bird in book.birds {
    if bird.generation <= generation {
      other.birds.get(id) is some(twin)
        and twin.generation == bird.generation
        and twin.song == bird.song
    }
  }
}
