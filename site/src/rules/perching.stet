// Who sits where, in an aviary now or as it once was.
import json { Json }
import ./bird { BirdId, Food, max_chicks }
import ./perches { Perch, all_perches, nearest, perch_count, position }
import ./songbook { Songbook, is_elder_to }

pub data Elder is Json { id: BirdId, perch: Perch, is_hushed: Bool = false }
pub data Chick is Json { perch: Perch, food: Food = :millet }

// Each bird's perch, which elders are hushed and what each chick eats.
pub data Perching is Json { elders: List<Elder>, chicks: List<Chick> }

// Where a school's first chicks hatch: two in each tree, within earshot of the swing. The fifth is
// only for guessing where a larger brood sat.
pub const nests: List<Perch> = [2, 6, 16, 19, 20]

// No two birds share a perch, and no elder is on two at once.
pub fn Perching.is_one_to_a_perch(self) -> Bool {
  (every i, a in @elders {
    every j, b in @elders { i == j or (a.perch != b.perch and a.id != b.id) }
  })
    and (every i, a in @chicks {
      every j, b in @chicks { i == j or a.perch != b.perch }
    })
    and (@elders.all(elder => @chicks.all(chick => elder.perch != chick.perch)))
}

pub fn Perching.is_free(self, perch: Perch) -> Bool {
  @elders.all(elder => elder.perch != perch) and @chicks.all(chick => chick.perch != perch)
}

pub fn Perching.free_perch_near(self, perch: Perch) -> Perch {
  proved require @elders.size + @chicks.size < perch_count
  claim @is_free(result)
  claim never panics

  spec taken = @elders.map(elder => elder.perch) + @chicks.map(chick => chick.perch)
  perches = all_perches()
  proof if perches.all(other => taken.has(other)) { pigeonhole(perches, other => other, taken) }
  nearest(perches.filter(other => @is_free(other)), position(perch))
    else panic("there are more perches than three broods can fill")
}

// Whether an aviary with this book could have been perched so.
pub fn Perching.suits(self, book: Songbook) -> Bool {
  @elders.all(elder => is_recent(book, elder.id))
    and (every id in 0..book.birds.size { not is_recent(book, id) or has_elder(@elders, id) })
    and 1 <= @chicks.size <= max_chicks
    and @is_one_to_a_perch()
}

// Whether a bird is of the last two generations, and so is an elder.
pub fn is_recent(book: Songbook, id: BirdId) -> Bool {
  book.birds.get(id) is some(bird) and is_elder_to(bird.generation, book.latest_generation() + 1)
}

pub fn has_elder(elders: [Elder], id: BirdId) -> Bool { elders.any(elder => elder.id == id) }
