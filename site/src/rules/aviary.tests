import ./perches { position }
import ./samples { hearing, note }

fn new_aviary(seed: u32) -> Aviary {
  Aviary([note(:chirp, 2600), note(:rise, 2200), note(:trill, 2400), note(:fall, 2000)], seed)
}

test "at the start, every chick hears the old finch" {
  aviary = new_aviary(1)
  expect aviary.chicks.map(chick => aviary.hearing(chick.perch))
    == [hearing([(0, 29)]), hearing([(0, 72)]), hearing([(0, 72)]), hearing([(0, 31)])]
}

test "an elder stays for two broods" {
  var aviary = new_aviary(1)
  aviary.raise_brood()
  expect aviary.elders.map(it => it.id) == [0, 1, 2, 3, 4]
  aviary.raise_brood()
  expect aviary.elders.map(it => it.id) == [1, 2, 3, 4, 5, 6, 7, 8]
  aviary.raise_brood()
  expect aviary.elders.map(it => it.id) == [5, 6, 7, 8, 9, 10, 11, 12]
}

test "a childhood that's played again ends in the song that the bird sings" {
  var aviary = new_aviary(each(1, 2, 3))
  for _ in 0..6 { aviary.raise_brood() }
  for id, bird in aviary.book.birds {
    if id == founder { continue }
    expect aviary.upbringing(id, bird.heard, bird.food).map(it => it.outcome()) == bird.song
  }
}

test "a bird that's moved to a taken perch trades places" {
  var aviary = new_aviary(1)
  aviary.arrange(:move(1, swing))
  expect aviary.residents().filter_map(id => aviary.perch_of(id)) == [2, swing, 6, 16, 19]
}

test "nothing is borrowed from an elder that's hushed, or too far off" {
  var aviary = new_aviary(1)
  aviary.arrange(each(Change.hush(founder, true), Change.move(1, 0)))
  aviary.raise_brood()
  expect aviary.book.birds[1].song.all(syllable => syllable.origin == :invented)
}

test "a full aviary has room for each new brood" {
  var aviary = new_aviary(1)
  for _ in 0..3 { aviary.arrange(:add_chick) }
  for _ in 0..4 { aviary.raise_brood() }
  expect aviary.chicks.size == 5 and aviary.residents().size == 15
}

type Step = move(u8, Perch) | feed(u8, Food) | hush(u8, Bool) | add | remove | raise

fn take_step(edit aviary: Aviary, step: Step) {
  ids = aviary.residents()
  match step {
    :move(who, to) => aviary.arrange(:move(ids[Int(who) % ids.size], to))
    :feed(who, food) => aviary.arrange(:feed(ids[Int(who) % ids.size], food))
    :hush(who, is_hushed) => aviary.arrange(:hush(ids[Int(who) % ids.size], is_hushed))
    :add => aviary.arrange(:add_chick)
    :remove => aviary.arrange(:remove_chick)
    :raise => aviary.raise_brood()
  }
}

test "whatever the keeper does, a song comes from earshot and then never changes" (
  seed: u32,
  steps: List<Step>,
) {
  var aviary = new_aviary(seed)
  for step in steps + [:raise] {
    before = copy aviary
    take_step(edit aviary, step)
    expect aviary.book.birds[..before.book.birds.size] == before.book.birds
    for i, bird in aviary.book.birds[before.book.birds.size..] {
      expect bird.food == before.chicks[i].food
      expect_learned_nearby(bird, before, before.chicks[i].perch)
    }
  }

  expect json.try_decode<Aviary>(json.encode(aviary)) == aviary
}

// This goes by plain distances, and not by the clarities that the book records.
fn expect_learned_nearby(bird: Bird, aviary: Aviary, perch: Perch) {
  var lent = List<(F64, Int)>()
  for elder in aviary.elders {
    (a, b) = (position(elder.perch), position(perch))
    distance = F64(a.x - b.x).hypot(F64(a.y - b.y))
    if distance < 250.0 and not elder.is_hushed {
      lent.push((distance, borrowed_from(bird.song, elder.id)))
    }
  }

  borrowed = bird.song.count(syllable => syllable.origin != :invented)
  expect borrowed == lent.sum(it => it.1) and (borrowed > 0) == (lent.size > 0)
  for (near, from_near) in lent {
    // Clarity is a whole percentage, so tutors that are within a few steps can tie.
    for (far, from_far) in lent { expect near + 5.0 > far or from_near >= from_far }
  }
}

test "a song at the composer's lowest pitch sinks on husks too" (seed: u32) {
  var aviary = Aviary(List.filled(6, note(:chirp, 300)), seed)
  for id in 1..=4 { aviary.arrange(:feed(id, :husks)) }
  aviary.raise_brood()
  for bird in aviary.book.birds[1..] {
    expect bird.song.all(syllable => syllable.origin == :invented or syllable.sound.pitch < 300)
  }

  // It stops at C5, the bottom of a finch's range. Only a chick's invention can be higher by now.
  for _ in 1..10 { aviary.raise_brood() }
  for id in aviary.book.brood(10) {
    for slot, root in aviary.book.roots(id) {
      expect root.bird != founder or aviary.book.birds[id].song[slot].sound.pitch == 0
    }
  }
}

test "going back gives the aviary as it was, and the same choices raise the same birds" (
  seed: u32,
  steps: List<Step>,
  pick: u8,
) {
  var aviary = new_aviary(seed), snapshots = List<(Size, Aviary)>()
  all_steps = steps + [:raise]
  for at, step in all_steps {
    if step == :raise { snapshots.push((at, aviary)) }
    take_step(edit aviary, step)
  }

  for generation, (_, was) in snapshots {
    expect aviary.has_perches_of(generation) and aviary.as_of(generation) == was
  }

  generation = Int(pick) % snapshots.size
  var branch = aviary.as_of(generation)
  for step in all_steps[snapshots[generation].0..] { take_step(edit branch, step) }
  expect branch == aviary
}

test "where the perches weren't kept, the next brood's size and food are, and the elders wake" (
  seed: u32,
  steps: List<Step>,
) {
  var aviary = new_aviary(seed), snapshots = List<Aviary>()
  for step in steps + [:raise] {
    if step == :raise { snapshots.push(aviary) }
    take_step(edit aviary, step)
  }

  aviary.past = []
  last = copy aviary
  aviary.raise_brood()
  expect aviary.has_perches_of(snapshots.size) and aviary.as_of(snapshots.size) == last
  for generation, was in snapshots {
    branch = aviary.as_of(generation)
    expect not aviary.has_perches_of(generation)
    expect branch.book == was.book and branch.elder_ids() == was.elder_ids()
    expect branch.chicks.map(chick => chick.food) == was.chicks.map(chick => chick.food)
    expect branch.elders.all(elder => not elder.is_hushed)
    expect json.try_decode<Aviary>(json.encode(branch)) == branch
  }
}

test "a damaged record of past perches counts as not kept" {
  var aviary = new_aviary(1)
  for _ in 0..3 { aviary.raise_brood() }
  match each(0..4) {
    0 => aviary.past[1].chicks = []
    1 => aviary.past[1].elders[0].id = 5
    2 => _ = aviary.past[1].elders.pop()
    else => aviary.past[1].elders[0].perch = 2
  }

  expect [0, 1, 2].map(generation => aviary.has_perches_of(generation)) == [true, false, true]
  expect aviary.as_of(1).elder_ids() == [0, 1, 2, 3, 4]
}

test "a chick that's moved and fed during its lesson keeps its song, and leaves both to the next" {
  var aviary = new_aviary(1)
  taught = copy aviary
  for change in [Change.move(1, 0), Change.feed(1, :husks), Change.move(founder, 2)] {
    aviary.arrange(change)
  }

  aviary.graduate(taught)
  expect aviary.book.birds[1].food == :millet and aviary.book.birds[1].heard == hearing([(0, 29)])
  expect aviary.chicks[0] == Chick { perch: 0, food: :husks }

  // Pip hops aside from where he was put, and not from where he was taught.
  expect aviary.perch_of(founder) == 2 and aviary.perch_of(1) == 1
}

test "whatever is done during a lesson, its brood is the same, and the changes stay" (
  seed: u32,
  before: List<Step>,
  during: List<Step>,
) {
  var aviary = new_aviary(seed)
  for step in before { take_step(edit aviary, step) }
  taught = copy aviary
  var untouched = copy aviary, plain = copy aviary
  untouched.graduate(taught)
  plain.raise_brood()
  expect untouched == plain

  for step in during {
    if step is not :add | :remove | :raise { take_step(edit aviary, step) }
  }

  tended = copy aviary
  aviary.graduate(taught)
  expect aviary.book == plain.book and aviary.as_of(taught.book.latest_generation()) == taught
  expect aviary.chicks == tended.chicks and aviary.elder_ids() == plain.elder_ids()
  for elder in tended.elders { expect (aviary.elder(elder.id) else elder) == elder }
  expect Set.of(aviary.residents().map(id => aviary.perch_of(id))).size == aviary.residents().size
}
