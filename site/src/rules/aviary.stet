// The birds that live in the aviary now, how one generation gives way to the next, and how to go
// back to an earlier one.
import json { Json }
import random
import ./bird {
  Bird, BirdId, Food, Hearing, Syllable, borrowed_from, founder, max_chicks, max_syllables,
}
import ./guesswork { are_fed_like_next_brood, guess_perching }
import ./memory { is_invented, is_true_to_source, memorize }
import ./perches { Perch, clarity, is_near, swing }
import ./perching { Chick, Elder, Perching, has_elder, is_recent, nests }
import ./practice { Study, has_shape_heard_or_babbled, is_flat, is_in_tune, study }
import ./songbook {
  Songbook, borrows_only_what_it_heard, favors_by_a_margin, favors_clearer_tutors,
  generations_are_in_order, is_elder_to, keeps_grown_birds, learns_if_it_can,
  sounds_like_its_sources,
}
import ./sound { Sound }

pub type Aviary {
  pub readonly book: Songbook,
  pub readonly elders: List<Elder>,
  pub readonly chicks: List<Chick>,
  seed: u32,
  // One for each brood, ending with the latest. The broods that earlier releases raised have none.
  past: List<Perching> = [],
}
  // The elders are the birds of the last two generations: all of them, and no others.
  claim every elder in @elders { elder.id < @book.birds.size and is_recent(@book, elder.id) }
  // allow(slow-guard): The inner loop runs for ten birds at most.
  claim every id in 0..@book.birds.size {
    if is_recent(@book, id) { has_elder(@elders, id) }
  }
  claim 1 <= @chicks.size <= max_chicks
  // allow(slow-guard): There are never more birds than perches.
  claim Perching { elders: @elders, chicks: @chicks }.is_one_to_a_perch()
  claim every method { keeps_grown_birds(old @book, @book) }
  claim every method { leads_to(old self, self) }

pub Aviary is Json

// This is why there's always a free perch.
proof fn elders_are_few(aviary: Aviary) {
  claim aviary.elders.size <= 2 * max_chicks

  size = aviary.book.birds.size
  oldest = max(size - 2 * max_chicks, 0)
  prove every id in 0..oldest { not is_recent(aviary.book, id) } by {
    generations_are_in_order(aviary.book, id, oldest - 1)
  }

  pigeonhole_in_range(aviary.elders, elder => elder.id, oldest, size)
}

// The old finch starts on the swing, with two chicks within earshot in each tree.
pub fn Aviary.new(tune: [Sound], seed: u32) -> Aviary {
  require 1 <= tune.size <= max_syllables
  claim result.book.birds.size == 1
  claim result.book.birds[founder].song == tune.map(sound => Syllable { sound, origin: :invented })

  Aviary {
    book: Songbook(tune),
    elders: [Elder { id: founder, perch: swing }],
    chicks: nests[..4].map(perch => Chick { perch }),
    seed,
  }
}

// A chick is known by the id that it will have in the book.
pub fn Aviary.chick_id(self, index: Size) -> BirdId {
  require index < @chicks.size
  claim never panics

  @book.birds.size + index
}

pub fn Aviary.chick(self, id: BirdId) -> Chick? { @chicks.get(id - @book.birds.size) }

pub fn Aviary.elder(self, id: BirdId) -> Elder? { @elders.first_where(elder => elder.id == id) }

spec fn is_audible(tutor: BirdId, perch: Perch, elders: [Elder]) -> Bool {
  any elder in elders {
    elder.id == tutor and not elder.is_hushed and is_near(elder.perch, perch)
  }
}

// The elders that can be heard from a perch.
pub fn Aviary.hearing(self, perch: Perch) -> Hearing {
  claim never panics
  claim every tutor, _ in result { is_audible(tutor, perch, @elders) }
  claim every tutor, heard in result {
    any elder in @elders {
      elder.id == tutor and not elder.is_hushed and clarity(elder.perch, perch) == heard
    }
  }

  claim every elder in @elders {
    elder.is_hushed or clarity(elder.perch, perch) is none or result.has(elder.id)
  }

  var heard: Hearing = Map()
  for elder in @elders {
    if elder.is_hushed { continue }
    heard[elder.id] = clarity(elder.perch, perch) else continue
  }

  heard
}

// How a chick is going to learn its song, or how a grown bird did.
pub fn Aviary.studies(self, id: BirdId) -> List<Study> {
  require id < @book.birds.size + @chicks.size
  claim never panics
  claim every study in result { is_true_to_source(study.memory, @book) }
  claim every study in result { has_shape_heard_or_babbled(study) }
  claim if @chick(id) is some(chick) {
    every study in result { suits_food(study, chick.food) }
  }

  if @chick(id) is some(chick) { return @upbringing(id, @hearing(chick.perch), chick.food) }
  @upbringing(id, @book.birds[id].heard, @book.birds[id].food)
}

// Every chick starts from below. On husks it settles flat, and on grubs it gets within a semitone.
spec fn suits_food(study: Study, food: Food) -> Bool {
  (goal, kept) = (study.memory.sound, study.outcome().sound)
  is_flat(study.babbled, goal) and match food {
    :husks => is_flat(kept, goal)
    :millet => true
    :grubs => is_in_tune(kept, goal)
  }
}

// The answer depends only on the arguments and on songs that never change, so a grown bird's
// childhood can be played again without having been saved.
fn Aviary.upbringing(self, id: BirdId, heard: Hearing, food: Food) -> List<Study> {
  require heard.all((tutor, _) => tutor < @book.birds.size)
  claim 1 <= result.size <= max_syllables
  claim borrows_only_what_it_heard(result.map(it => it.outcome()), heard, @book.birds)
  claim every study in result { is_true_to_source(study.memory, @book) }
  claim every study in result {
    has_shape_heard_or_babbled(study) and suits_food(study, food)
  }

  claim sounds_like_its_sources(result.map(it => it.outcome()), @book.birds)
  claim favors_clearer_tutors(result.map(it => it.outcome()), heard)
  claim favors_by_a_margin(result.map(it => it.outcome()), heard)
  claim learns_if_it_can(result.map(it => it.outcome()), heard)
  claim if heard.size > 0 { result.map(it => it.outcome()).count(is_invented) <= 1 }

  var rng = random.stream(@seed, id)
  var studies = List<Study>()
  memorized = memorize(@book, heard, food.stamina, edit rng)
  for at, syllable in memorized {
    invariant studies.map(it => it.outcome()).count(is_invented)
      == memorized[..at].count(is_invented)
    invariant every tutor: BirdId {
      borrowed_from(studies.map(it => it.outcome()), tutor) == borrowed_from(memorized[..at], tutor)
    }

    studies.push(study(syllable, food.stamina, edit rng))
  }

  studies
}

// The chicks grow up and hop aside, the oldest elders fly off, and new chicks hatch on the same
// perches, with the same food.
pub fn Aviary.raise_brood(edit self) {
  spec first = old @book.birds.size
  claim never panics
  claim @book.birds.size == first + @chicks.size and @chicks == old @chicks
  claim every id in 0..first { identical(@book.birds[id], (old @book).birds[id]) }
  claim every i, chick in @chicks {
    @book.birds[first + i].heard == (old self).hearing(chick.perch)
      and @book.birds[first + i].food == chick.food
  }

  // A chick that has a tutor makes up one syllable at most.
  claim every i in 0..@chicks.size {
    bird = @book.birds[first + i]
    bird.heard.size == 0 or bird.song.count(is_invented) <= 1
  }

  // An elder who stays on keeps its perch, and isn't woken if it was hushed.
  claim every elder in old @elders {
    if is_recent(@book, elder.id) { @elders.has(elder) }
  }

  // Each chick keeps the song that a lesson shows it settling on.
  claim every i in 0..@chicks.size {
    @book.birds[first + i].song == (old self).studies(first + i).map(it => it.outcome())
  }

  claim grew_from(old self, self)

  // Said without the book's records: no syllable comes from a bird that's gone, silent or far away.
  claim every i, chick in @chicks {
    every syllable in @book.birds[first + i].song {
      if syllable.origin is :learned(source) { is_audible(source.bird, chick.perch, old @elders) }
    }
  }

  (book, next) = (@book_with_brood(), @perching_with_brood())
  @past.push(@perching())
  (@book, @elders) = (book, next.elders)
}

// Whether this differs from the aviary that a lesson began with only in perches, hushing and food.
pub fn Aviary.is_tended_from(self, taught: Aviary) -> Bool {
  @book == taught.book and @seed == taught.seed and @chicks.size == taught.chicks.size
}

// Ends a lesson, during which the keeper may have tended the birds. The brood grows up as it was
// taught, and then the elders and the new chicks are as the keeper left them.
pub fn Aviary.graduate(edit self, taught: Aviary) {
  require @is_tended_from(taught)

  spec began = (old self).perched_like(taught)
  claim never panics

  // The brood, and the past that a branch goes back to, are as if nothing had been changed. So all
  // that `raise_brood` claims of a brood is true of this one, and the aviary that it began in.
  claim identical(@book, raised(began).book) and grew_from(began, self)

  // If nothing was changed, then neither is anything else.
  claim if identical(taught, old self) { identical(self, raised(taught)) }

  // No change is undone.
  claim @chicks == old @chicks
  claim every elder in old @elders {
    if is_recent(@book, elder.id) { @elders.has(elder) }
  }

  // Moving a chick or waking an elder at the last moment lends no syllable that wasn't heard.
  claim every i, chick in taught.chicks {
    every syllable in @book.birds[(old @book.birds.size) + i].song {
      if syllable.origin is :learned(source) { is_audible(source.bird, chick.perch, taught.elders) }
    }
  }

  tended = @perching_with_brood()
  (@elders, @chicks) = (taught.elders, taught.chicks)
  @raise_brood()
  (@elders, @chicks) = (tended.elders, tended.chicks)
}

spec fn Aviary.perched_like(self, taught: Aviary) -> Aviary {
  require @is_tended_from(taught)

  Aviary { ..self, elders: taught.elders, chicks: taught.chicks }
}

spec fn raised(aviary: Aviary) -> Aviary {
  var grown = aviary
  grown.raise_brood()
  grown
}

// Who sits where once the chicks have grown up and hopped aside, and new ones have hatched.
fn Aviary.perching_with_brood(self) -> Perching {
  spec end = @book.birds.size + @chicks.size
  claim result.is_one_to_a_perch() and identical(result.chicks, @chicks)
  claim every elder in @elders {
    if @will_stay(elder.id) { result.elders.has(elder) }
  }

  claim every elder in result.elders { elder.id < end and @will_stay(elder.id) }
  claim every id in 0..end {
    if @will_stay(id) { has_elder(result.elders, id) }
  }

  proof elders_are_few(self)
  var next = Perching { elders: @elders.filter(elder => @will_stay(elder.id)), chicks: @chicks }
  prove every id in 0..@book.birds.size {
    if @will_stay(id) { has_elder(next.elders, id) }
  } by {
    generations_are_in_order(@book, id, @book.birds.size - 1)
    prove is_recent(@book, id)
    prove has_elder(@elders, id)
  }

  for i, chick in @chicks {
    invariant next.elders.size <= @elders.size + i
    invariant next.is_one_to_a_perch()
    invariant every elder in next.elders {
      elder.id < @book.birds.size + i and @will_stay(elder.id)
    }

    invariant every id in 0..@book.birds.size + i {
      if @will_stay(id) { has_elder(next.elders, id) }
    }

    perch = next.free_perch_near(chick.perch)
    next.elders.push(Elder { id: @chick_id(i), perch })
  }

  next
}

// Whether a bird will still be here for the brood after this one.
pub fn Aviary.will_stay(self, id: BirdId) -> Bool {
  bird = @book.birds.get(id) else return true
  is_elder_to(bird.generation, @book.latest_generation() + 2)
}

fn Aviary.book_with_brood(self) -> Songbook {
  claim result.birds.size == @book.birds.size + @chicks.size
  claim every id, bird in @book.birds { identical(result.birds[id], bird) }
  claim every id in @book.birds.size..result.birds.size {
    result.birds[id].generation == @book.latest_generation() + 1
  }

  claim every i, chick in @chicks {
    identical(result.birds[@book.birds.size + i].heard, @hearing(chick.perch))
      and result.birds[@book.birds.size + i].food == chick.food
  }

  claim every i, chick in @chicks {
    result.birds[@book.birds.size + i].song
      == @upbringing(@chick_id(i), @hearing(chick.perch), chick.food).map(it => it.outcome())
  }

  claim every id in @book.birds.size..result.birds.size {
    result.birds[id].heard.size == 0 or result.birds[id].song.count(is_invented) <= 1
  }

  claim every i, chick in @chicks {
    every syllable in result.birds[@book.birds.size + i].song {
      if syllable.origin is :learned(source) { is_audible(source.bird, chick.perch, @elders) }
    }
  }

  proof generations_are_in_order(@book, founder, @book.birds.size - 1)
  generation = @book.latest_generation() + 1
  var book = @book
  for i, chick in @chicks {
    heard = @hearing(chick.perch)
    song = @upbringing(@chick_id(i), heard, chick.food).map(it => it.outcome())
    book.enroll(Bird { generation, food: chick.food, heard, song })
  }

  book
}

fn Aviary.perching(self) -> Perching { Perching { elders: @elders, chicks: @chicks } }

pub fn Aviary.is_free(self, perch: Perch) -> Bool { @perching().is_free(perch) }

pub fn Aviary.elder_ids(self) -> List<BirdId> { @elders.map(elder => elder.id) }

// Everyone who lives here now, from the oldest to the youngest.
pub fn Aviary.residents(self) -> List<BirdId> {
  @elder_ids() + List.filled_by(@chicks.size, i => @chick_id(i))
}

pub fn Aviary.perch_of(self, id: BirdId) -> Perch? {
  if @chick(id) is some(chick) { return chick.perch }
  @elder(id)?.perch
}

// All that the keeper can do between one brood and the next.
pub type Change =
  | move(id: BirdId, to: Perch)
  | feed(id: BirdId, food: Food)
  | hush(id: BirdId, is_hushed: Bool)
  | add_chick
  | remove_chick

// Does nothing if the change doesn't apply, as when its bird has flown.
pub fn Aviary.arrange(edit self, change: Change) {
  claim identical(@book, old @book)
  claim never panics
  claim @elders.size == old @elders.size
  claim @chicks.size == match change {
    :add_chick => min((old @chicks.size) + 1, max_chicks)
    :remove_chick => max((old @chicks.size) - 1, 1)
    else => old @chicks.size
  }

  // The bird that's named is moved, fed or hushed. No other is, except to trade perches with it.
  claim every i, was in old @elders {
    is_hushed = if change is :hush(id, asked) and id == was.id { asked } else { was.is_hushed }
    @elders[i]
      == Elder { ..was, perch: perch_after(change, was.id, was.perch, old self), is_hushed }
  }

  claim every i, chick in @chicks {
    if (old @chicks).get(i) is some(was) {
      own_id = @book.birds.size + i
      food = if change is :feed(id, asked) and id == own_id { asked } else { was.food }
      chick == Chick { perch: perch_after(change, own_id, was.perch, old self), food }
    }
  }

  match change {
    :move(id, to) => @swap_perches(@perch_of(id) else return, to)
    :feed(id, food) => if @chick(id) is not none { @chicks[id - @book.birds.size].food = food }
    :hush(id, is_hushed) => {
      index = @elders.find_where(elder => elder.id == id) else return
      @elders[index].is_hushed = is_hushed
    }
    :add_chick => if @chicks.size < max_chicks {
      proof elders_are_few(self)
      @chicks.push(Chick { perch: @perching().free_perch_near(swing) })
    }
    :remove_chick => if @chicks.size > 1 { @chicks.truncate(@chicks.size - 1) }
  }
}

spec fn perch_after(change: Change, bird: Int, perch: Perch, was: Aviary) -> Perch {
  :move(moved, to) = change else return perch
  if bird == moved { return to }
  if perch == to { was.perch_of(moved) else perch } else { perch }
}

fn Aviary.swap_perches(edit self, a: Perch, b: Perch) {
  for edit elder in @elders { elder.perch = swapped(elder.perch, a, b) }
  for edit chick in @chicks { chick.perch = swapped(chick.perch, a, b) }
}

fn swapped(perch: Perch, a: Perch, b: Perch) -> Perch {
  if perch == a { b } else if perch == b { a } else { perch }
}

// The aviary as it was when the brood after this generation was raised, or as it is now if there's
// been none since. It has the same luck.
pub fn Aviary.as_of(self, generation: Size) -> Aviary {
  require generation <= @book.latest_generation()
  claim identical(result.book, @book.up_to(generation)) and result.seed == @seed
  claim if generation == @book.latest_generation() { identical(result, self) }
  claim if not @has_perches_of(generation) {
    result.elders.all(elder => not elder.is_hushed)
      and are_fed_like_next_brood(result.chicks, @book, generation)
  }

  claim never panics

  if generation == @book.latest_generation() { return self }
  perching = @kept_perching(generation) else guess_perching(@book, generation)
  Aviary {
    book: @book.up_to(generation),
    elders: perching.elders,
    chicks: perching.chicks,
    seed: @seed,
    past: @past[..max(@past_index(generation), 0)],
  }
}

pub fn Aviary.has_perches_of(self, generation: Size) -> Bool {
  require generation <= @book.latest_generation()

  generation == @book.latest_generation() or @kept_perching(generation) is not none
}

fn Aviary.past_index(self, generation: Size) -> Int {
  @past.size - (@book.latest_generation() - generation)
}

// The past isn't checked as a save is read, so a record that's been damaged counts as not kept.
fn Aviary.kept_perching(self, generation: Size) -> Perching? {
  require generation < @book.latest_generation()

  kept = try @past.get(@past_index(generation))
  if kept.suits(@book.up_to(generation)) { kept } else { none }
}

// The later aviary has the earlier one's luck, its grown birds and its past, and only adds to them.
pub spec fn leads_to(was: Aviary, now: Aviary) -> Bool {
  newest = was.book.latest_generation()
  keeps_grown_birds(was.book, now.book)
    and (every id in was.book.birds.size..now.book.birds.size {
      now.book.birds[id].generation > newest
    })
    and now.seed == was.seed
    and now.past.size == was.past.size + now.book.latest_generation() - newest
    and was.past.size <= now.past.size
    and (every i, perching in was.past { identical(now.past[i], perching) })
}

// The earlier aviary's brood was raised just as it stood, on the way to the later one.
spec fn grew_from(was: Aviary, now: Aviary) -> Bool {
  leads_to(was, now)
    and now.past.size > was.past.size
    and identical(now.past[was.past.size].elders, was.elders)
    and identical(now.past[was.past.size].chicks, was.chicks)
}

// `raise_brood` claims `grew_from`, and every change claims `leads_to`. So by these two, going back
// to a generation gives the very aviary that raised the next, whatever has been done since.
pub proof fn the_past_stays(was: Aviary, then: Aviary, now: Aviary) {
  require grew_from(was, then) and leads_to(then, now)
  claim grew_from(was, now)
}

pub proof fn going_back_is_exact(was: Aviary, now: Aviary) {
  require grew_from(was, now)

  spec generation = was.book.latest_generation()
  claim now.has_perches_of(generation) and identical(now.as_of(generation), was)

  prove identical(now.book.up_to(generation), was.book)
}
