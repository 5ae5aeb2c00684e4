// The birds that live in the aviary now. Only this file and its parts can write an aviary's fields.
import json { Json }
import random
import ./bird {
  Bird, BirdId, Food, Hearing, Syllable, borrowed_from, founder, max_chicks, max_syllables,
}
import ./guesswork { are_fed_like_next_brood, guess_perching }
import ./memory { is_invented, is_true_to_source, memorize }
import ./perches { Perch, clarity, is_near, swing }
import ./perching { Chick, Elder, Perching, has_elder, is_recent, nests }
import ./practice { Study, has_shape_heard_or_babbled, is_flat, is_in_tune, study }
import ./songbook {
  Songbook, borrows_only_what_it_heard, favors_by_a_margin, favors_clearer_tutors,
  generations_are_in_order, is_elder_to, keeps_grown_birds, learns_if_it_can,
  sounds_like_its_sources,
}
import ./sound { Sound }

part aviary/hearing, aviary/raising, aviary/tending, aviary/going_back

pub type Aviary {
  pub readonly book: Songbook,
  pub readonly elders: List<Elder>,
  pub readonly chicks: List<Chick>,
  seed: u32,
  // One for each brood, ending with the latest. The broods that earlier releases raised have none.
  past: List<Perching> = [],
}
  // The elders are the birds of the last two generations: all of them, and no others.
  claim every elder in @elders { elder.id < @book.birds.size and is_recent(@book, elder.id) }
  // allow(slow-guard): The inner loop runs for ten birds at most.
  claim every id in 0..@book.birds.size {
    if is_recent(@book, id) { has_elder(@elders, id) }
  }
  claim 1 <= @chicks.size <= max_chicks
  // allow(slow-guard): There are never more birds than perches.
  claim Perching { elders: @elders, chicks: @chicks }.is_one_to_a_perch()
  claim every method { keeps_grown_birds(old @book, @book) }
  claim every method { leads_to(old self, self) }

pub Aviary is Json

// This is why there's always a free perch.
proof fn elders_are_few(aviary: Aviary) {
  claim aviary.elders.size <= 2 * max_chicks

  size = aviary.book.birds.size
  oldest = max(size - 2 * max_chicks, 0)
  prove every id in 0..oldest { not is_recent(aviary.book, id) } by {
    generations_are_in_order(aviary.book, id, oldest - 1)
  }

  pigeonhole_in_range(aviary.elders, elder => elder.id, oldest, size)
}

// The old finch starts on the swing, with two chicks within earshot in each tree.
pub fn Aviary.new(tune: [Sound], seed: u32) -> Aviary {
  require 1 <= tune.size <= max_syllables
  claim result.book.birds.size == 1
  claim result.book.birds[founder].song == tune.map(sound => Syllable { sound, origin: :invented })

  Aviary {
    book: Songbook(tune),
    elders: [Elder { id: founder, perch: swing }],
    chicks: nests[..4].map(perch => Chick { perch }),
    seed,
  }
}

// A chick is known by the id that it will have in the book.
pub fn Aviary.chick_id(self, index: Size) -> BirdId {
  require index < @chicks.size
  claim never panics

  @book.birds.size + index
}

pub fn Aviary.chick(self, id: BirdId) -> Chick? { @chicks.get(id - @book.birds.size) }

pub fn Aviary.elder(self, id: BirdId) -> Elder? { @elders.first_where(elder => elder.id == id) }

fn Aviary.perching(self) -> Perching { Perching { elders: @elders, chicks: @chicks } }

pub fn Aviary.is_free(self, perch: Perch) -> Bool { @perching().is_free(perch) }

pub fn Aviary.elder_ids(self) -> List<BirdId> { @elders.map(elder => elder.id) }

// Everyone who lives here now, from the oldest to the youngest.
pub fn Aviary.residents(self) -> List<BirdId> {
  @elder_ids() + List.filled_by(@chicks.size, i => @chick_id(i))
}

pub fn Aviary.perch_of(self, id: BirdId) -> Perch? {
  if @chick(id) is some(chick) { return chick.perch }
  @elder(id)?.perch
}
