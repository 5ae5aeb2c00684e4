// The aviary as it was at an earlier generation, which is where a branch begins.
part of aviary

// The aviary as it was when the brood after this generation was raised, or as it is now if there's
// been none since. It has the same luck.
pub fn Aviary.as_of(self, generation: Size) -> Aviary {
  require generation <= @book.latest_generation()
  claim identical(result.book, @book.up_to(generation)) and result.seed == @seed
  claim if generation == @book.latest_generation() { identical(result, self) }
  claim if not @has_perches_of(generation) {
    result.elders.all(elder => not elder.is_hushed)
      and are_fed_like_next_brood(result.chicks, @book, generation)
  }

  claim never panics

  if generation == @book.latest_generation() { return self }
  perching = @kept_perching(generation) else guess_perching(@book, generation)
  Aviary {
    book: @book.up_to(generation),
    elders: perching.elders,
    chicks: perching.chicks,
    seed: @seed,
    past: @past[..max(@past_index(generation), 0)],
  }
}

pub fn Aviary.has_perches_of(self, generation: Size) -> Bool {
  require generation <= @book.latest_generation()

  generation == @book.latest_generation() or @kept_perching(generation) is not none
}

fn Aviary.past_index(self, generation: Size) -> Int {
  @past.size - (@book.latest_generation() - generation)
}

// The past isn't checked as a save is read, so a record that's been damaged counts as not kept.
fn Aviary.kept_perching(self, generation: Size) -> Perching? {
  require generation < @book.latest_generation()

  kept = try @past.get(@past_index(generation))
  if kept.suits(@book.up_to(generation)) { kept } else { none }
}

// The later aviary has the earlier one's luck, its grown birds and its past, and only adds to them.
pub spec fn leads_to(was: Aviary, now: Aviary) -> Bool {
  newest = was.book.latest_generation()
  keeps_grown_birds(was.book, now.book)
    and (every id in was.book.birds.size..now.book.birds.size {
      now.book.birds[id].generation > newest
    })
    and now.seed == was.seed
    and now.past.size == was.past.size + now.book.latest_generation() - newest
    and was.past.size <= now.past.size
    and (every i, perching in was.past { identical(now.past[i], perching) })
}

// The earlier aviary's brood was raised just as it stood, on the way to the later one.
spec fn grew_from(was: Aviary, now: Aviary) -> Bool {
  leads_to(was, now)
    and now.past.size > was.past.size
    and identical(now.past[was.past.size].elders, was.elders)
    and identical(now.past[was.past.size].chicks, was.chicks)
}

// `raise_brood` claims `grew_from`, and every change claims `leads_to`. So by these two, going back
// to a generation gives the very aviary that raised the next, whatever has been done since.
pub proof fn the_past_stays(was: Aviary, then: Aviary, now: Aviary) {
  require grew_from(was, then) and leads_to(then, now)
  claim grew_from(was, now)
}

pub proof fn going_back_is_exact(was: Aviary, now: Aviary) {
  require grew_from(was, now)

  spec generation = was.book.latest_generation()
  claim now.has_perches_of(generation) and identical(now.as_of(generation), was)

  prove identical(now.book.up_to(generation), was.book)
}
