// How one generation gives way to the next, at once or at the end of a lesson.
part of aviary

// The chicks grow up and hop aside, the oldest elders fly off, and new chicks hatch on the same
// perches, with the same food.
pub fn Aviary.raise_brood(edit self) {
  spec first = old @book.birds.size
  claim never panics
  claim @book.birds.size == first + @chicks.size and @chicks == old @chicks
  claim every id in 0..first { identical(@book.birds[id], (old @book).birds[id]) }
  claim every i, chick in @chicks {
    @book.birds[first + i].heard == (old self).hearing(chick.perch)
      and @book.birds[first + i].food == chick.food
  }

  // A chick that has a tutor makes up one syllable at most.
  claim every i in 0..@chicks.size {
    bird = @book.birds[first + i]
    bird.heard.size == 0 or bird.song.count(is_invented) <= 1
  }

  // An elder who stays on keeps its perch, and isn't woken if it was hushed.
  claim every elder in old @elders {
    if is_recent(@book, elder.id) { @elders.has(elder) }
  }

  // Each chick keeps the song that a lesson shows it settling on.
  claim every i in 0..@chicks.size {
    @book.birds[first + i].song == song_of((old self).studies(first + i))
  }

  claim grew_from(old self, self)

  // Said without the book's records: no syllable comes from a bird that's gone, silent or far away.
  claim every i, chick in @chicks {
    every syllable in @book.birds[first + i].song {
      if syllable.origin is :learned(source) { is_audible(source.bird, chick.perch, old @elders) }
    }
  }

  (book, next) = (@book_with_brood(), @perching_with_brood())
  @past.push(@perching())
  (@book, @elders) = (book, next.elders)
}

// Whether this differs from the aviary that a lesson began with only in perches, hushing and food.
pub fn Aviary.is_tended_from(self, taught: Aviary) -> Bool {
  @book == taught.book and @seed == taught.seed and @chicks.size == taught.chicks.size
}

// Ends a lesson, during which the keeper may have tended the birds. The brood grows up as it was
// taught, and then the elders and the new chicks are as the keeper left them.
pub fn Aviary.graduate(edit self, taught: Aviary) {
  require @is_tended_from(taught)

  spec began = (old self).perched_like(taught)
  claim never panics

  // The brood, and the past that a branch goes back to, are as if nothing had been changed. So all
  // that `raise_brood` claims of a brood is true of this one, and the aviary that it began in.
  claim identical(@book, raised(began).book) and grew_from(began, self)

  // If nothing was changed, then neither is anything else.
  claim if identical(taught, old self) { identical(self, raised(taught)) }

  // No change is undone.
  claim @chicks == old @chicks
  claim every elder in old @elders {
    if is_recent(@book, elder.id) { @elders.has(elder) }
  }

  // Moving a chick or waking an elder at the last moment lends no syllable that wasn't heard.
  claim every i, chick in taught.chicks {
    every syllable in @book.birds[(old @book.birds.size) + i].song {
      if syllable.origin is :learned(source) { is_audible(source.bird, chick.perch, taught.elders) }
    }
  }

  // `raise_brood` teaches the chicks, and records the past, from where the birds sit. So they go
  // back to where the lesson began for that one call. Who sits where afterwards is worked out
  // first, from where the keeper left them.
  tended = @perching_with_brood()
  (@elders, @chicks) = (taught.elders, taught.chicks)
  @raise_brood()
  (@elders, @chicks) = (tended.elders, tended.chicks)
}

spec fn Aviary.perched_like(self, taught: Aviary) -> Aviary {
  require @is_tended_from(taught)

  Aviary { ..self, elders: taught.elders, chicks: taught.chicks }
}

spec fn raised(aviary: Aviary) -> Aviary {
  var grown = aviary
  grown.raise_brood()
  grown
}

// Who sits where once the chicks have grown up and hopped aside, and new ones have hatched.
fn Aviary.perching_with_brood(self) -> Perching {
  spec end = @book.birds.size + @chicks.size
  claim result.is_one_to_a_perch() and identical(result.chicks, @chicks)
  claim every elder in @elders {
    if @will_stay(elder.id) { result.elders.has(elder) }
  }

  claim every elder in result.elders { elder.id < end and @will_stay(elder.id) }
  claim every id in 0..end {
    if @will_stay(id) { has_elder(result.elders, id) }
  }

  proof elders_are_few(self)
  var next = Perching { elders: @elders.filter(elder => @will_stay(elder.id)), chicks: @chicks }
  prove every id in 0..@book.birds.size {
    if @will_stay(id) { has_elder(next.elders, id) }
  } by {
    generations_are_in_order(@book, id, @book.birds.size - 1)
    prove is_recent(@book, id)
    prove has_elder(@elders, id)
  }

  for i, chick in @chicks {
    invariant next.elders.size <= @elders.size + i
    invariant next.is_one_to_a_perch()
    invariant every elder in next.elders {
      elder.id < @book.birds.size + i and @will_stay(elder.id)
    }

    invariant every id in 0..@book.birds.size + i {
      if @will_stay(id) { has_elder(next.elders, id) }
    }

    perch = next.free_perch_near(chick.perch)
    next.elders.push(Elder { id: @chick_id(i), perch })
  }

  next
}

// Whether a bird will still be here for the brood after this one.
pub fn Aviary.will_stay(self, id: BirdId) -> Bool {
  bird = @book.birds.get(id) else return true
  is_elder_to(bird.generation, @book.latest_generation() + 2)
}

fn Aviary.book_with_brood(self) -> Songbook {
  claim result.birds.size == @book.birds.size + @chicks.size
  claim every id, bird in @book.birds { identical(result.birds[id], bird) }
  claim every id in @book.birds.size..result.birds.size {
    result.birds[id].generation == @book.latest_generation() + 1
  }

  claim every i, chick in @chicks {
    identical(result.birds[@book.birds.size + i].heard, @hearing(chick.perch))
      and result.birds[@book.birds.size + i].food == chick.food
  }

  claim every i, chick in @chicks {
    result.birds[@book.birds.size + i].song
      == song_of(@upbringing(@chick_id(i), @hearing(chick.perch), chick.food))
  }

  claim every id in @book.birds.size..result.birds.size {
    result.birds[id].heard.size == 0 or result.birds[id].song.count(is_invented) <= 1
  }

  claim every i, chick in @chicks {
    every syllable in result.birds[@book.birds.size + i].song {
      if syllable.origin is :learned(source) { is_audible(source.bird, chick.perch, @elders) }
    }
  }

  proof generations_are_in_order(@book, founder, @book.birds.size - 1)
  generation = @book.latest_generation() + 1
  var book = @book
  for i, chick in @chicks {
    heard = @hearing(chick.perch)
    song = @upbringing(@chick_id(i), heard, chick.food).map(it => it.outcome())
    book.enroll(Bird { generation, food: chick.food, heard, song })
  }

  book
}
