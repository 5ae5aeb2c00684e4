// Earlier releases didn't keep past perches, so a branch from one of their saves gets a guess.
import ./bird { founder, max_chicks }
import ./perches { swing }
import ./perching { Chick, Elder, Perching, has_elder, is_recent, nests }
import ./songbook { Songbook, generations_are_in_order }

// The book has the next brood's size and food. Its chicks get the perches that a new school's do,
// and the elders gather round them.
pub fn guess_perching(book: Songbook, generation: Size) -> Perching {
  require generation < book.latest_generation()
  claim result.suits(book.up_to(generation))
  claim result.elders.all(elder => not elder.is_hushed)
  claim are_fed_like_next_brood(result.chicks, book, generation)

  gather_elders(book.up_to(generation), next_brood(book, generation))
}

pub spec fn are_fed_like_next_brood(chicks: [Chick], book: Songbook, generation: Size) -> Bool {
  first = book.up_to(generation).birds.size
  first + chicks.size <= book.birds.size and every id, bird in book.birds {
    if first <= id < first + chicks.size {
      bird.generation == generation + 1 and bird.food == chicks[id - first].food
    } else {
      bird.generation != generation + 1
    }
  }
}

// The chicks by themselves, on their nests.
fn next_brood(book: Songbook, generation: Size) -> Perching {
  require generation < book.latest_generation()
  claim result.elders.is_empty() and 1 <= result.chicks.size <= max_chicks
  claim result.is_one_to_a_perch()
  claim are_fed_like_next_brood(result.chicks, book, generation)

  (first, end) = (book.up_to(generation).birds.size, book.up_to(generation + 1).birds.size)
  chicks =
    List.filled_by(end - first, i => Chick { perch: nests[i], food: book.birds[first + i].food })
  Perching { elders: [], chicks }
}

fn gather_elders(book: Songbook, brood: Perching) -> Perching {
  proved require brood.elders.is_empty() and 1 <= brood.chicks.size <= max_chicks
  proved require brood.is_one_to_a_perch()
  claim result.is_one_to_a_perch() and identical(result.chicks, brood.chicks)
  claim every elder in result.elders { is_recent(book, elder.id) and not elder.is_hushed }
  claim every id in 0..book.birds.size { not is_recent(book, id) or has_elder(result.elders, id) }

  oldest = max(book.birds.size - 2 * max_chicks, 0)
  prove every id in 0..oldest { not is_recent(book, id) } by {
    generations_are_in_order(book, id, oldest - 1)
  }

  var perching = brood
  for id in oldest..book.birds.size {
    invariant every elder in perching.elders {
      elder.id < id and is_recent(book, elder.id) and not elder.is_hushed
    }

    if not is_recent(book, id) { continue }
    chick = brood.chicks[perching.elders.size % brood.chicks.size]
    perch = perching.free_perch_near(if id == founder { swing } else { chick.perch })
    perching.elders.push(Elder { id, perch })
  }

  perching
}
