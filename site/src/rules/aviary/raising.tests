import ../samples { hearing }

test "an elder stays for two broods" {
  var aviary = new_aviary(1)
  aviary.raise_brood()
  expect aviary.elders.map(it => it.id) == [0, 1, 2, 3, 4]
  aviary.raise_brood()
  expect aviary.elders.map(it => it.id) == [1, 2, 3, 4, 5, 6, 7, 8]
  aviary.raise_brood()
  expect aviary.elders.map(it => it.id) == [5, 6, 7, 8, 9, 10, 11, 12]
}

test "a full aviary has room for each new brood" {
  var aviary = new_aviary(1)
  for _ in 0..3 { aviary.arrange(:add_chick) }
  for _ in 0..4 { aviary.raise_brood() }
  expect aviary.chicks.size == 5 and aviary.residents().size == 15
}

test "a chick that's moved and fed during its lesson keeps its song, and leaves both to the next" {
  var aviary = new_aviary(1)
  taught = copy aviary
  for change in [Change.move(1, 0), Change.feed(1, :husks), Change.move(founder, 2)] {
    aviary.arrange(change)
  }

  aviary.graduate(taught)
  expect aviary.book.birds[1].food == :millet and aviary.book.birds[1].heard == hearing([(0, 29)])
  expect aviary.chicks[0] == Chick { perch: 0, food: :husks }

  // Pip hops aside from where he was put, and not from where he was taught.
  expect aviary.perch_of(founder) == 2 and aviary.perch_of(1) == 1
}

test "whatever is done during a lesson, its brood is the same, and the changes stay" (
  seed: u32,
  before: List<Step>,
  during: List<Step>,
) {
  var aviary = new_aviary(seed)
  for step in before { take_step(edit aviary, step) }
  taught = copy aviary
  var untouched = copy aviary, plain = copy aviary
  untouched.graduate(taught)
  plain.raise_brood()
  expect untouched == plain

  for step in during {
    if step is not :add | :remove | :raise { take_step(edit aviary, step) }
  }

  tended = copy aviary
  aviary.graduate(taught)
  expect aviary.book == plain.book and aviary.as_of(taught.book.latest_generation()) == taught
  expect aviary.chicks == tended.chicks and aviary.elder_ids() == plain.elder_ids()
  for elder in tended.elders { expect (aviary.elder(elder.id) else elder) == elder }
  expect Set.of(aviary.residents().map(id => aviary.perch_of(id))).size == aviary.residents().size
}
