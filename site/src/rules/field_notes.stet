// Things for the keeper to try. Each is read from the book, so once it's seen it stays seen.
import ./bird { BirdId, Spot, borrowed_from, founder }
import ./songbook { Songbook }
import ./sound { octave, semitone }
import ./survey { drift }

pub table Sighting | title: Str    | detail: Str {
  hermit           | "The hermit"  | "Raise a chick that hears nobody."
  patchwork        | "Patchwork"   | "Have one bird borrow from four tutors."
  craze            | "A craze"     | "Spread a chick’s invention to a whole brood of three or more."
  strangers        | "Strangers"   | "Tutor two chicks of one brood so that they share no syllable."
  basses           | "The basses"  | "Sink a generation an octave below the first song."
  heirloom         | "An heirloom" | "Bring just the first song’s syllables, in order, to generation 10 or later, with under two semitones of drift."
}

pub fn sightings(book: Songbook) -> List<Sighting> {
  (roots, broods) = (all_roots(book), book.broods())
  Sighting.all.filter(sighting => broods.any(brood => match sighting {
    :hermit => brood.any(id => id != founder and not is_tutored(book, id))
    :patchwork => brood.any(id => count_lenders(book, id) >= 4)
    :craze => brood.size >= 3 and shares_an_invention(roots, brood)
    :strangers => has_strangers(roots, brood.filter(id => is_tutored(book, id)))
    :basses => drift(book, brood) <= -octave
    :heirloom => brood.any(id => roots[id] == roots[founder] and is_late_and_in_tune(book, id))
  }))
}

// Every bird's roots, in one pass. Following each syllable back would be slow in an old aviary.
fn all_roots(book: Songbook) -> List<List<Spot>> {
  var roots = List<List<Spot>>()
  for id, bird in book.birds {
    own = List.filled_by(bird.song.size, slot => match bird.song[slot].origin {
      :invented => Spot { bird: id, slot }
      :learned(source) => roots[source.bird][source.slot]
    })

    roots.push(own)
  }

  roots
}

fn is_tutored(book: Songbook, id: BirdId) -> Bool { book.birds[id].heard.size > 0 }

fn count_lenders(book: Songbook, id: BirdId) -> Int {
  book.birds[id].heard.count((tutor, _) => borrowed_from(book.birds[id].song, tutor) > 0)
}

fn shares_an_invention(roots: [List<Spot>], brood: [BirdId]) -> Bool {
  roots[brood[0]].any(root => root.bird != founder and brood.all(id => roots[id].has(root)))
}

fn has_strangers(roots: [List<Spot>], birds: [BirdId]) -> Bool {
  birds.any(a => birds.any(b => not roots[a].any(root => roots[b].has(root))))
}

fn is_late_and_in_tune(book: Songbook, id: BirdId) -> Bool {
  book.birds[id].generation >= 10 and drift(book, [id]).abs() < 2 * semitone
}
