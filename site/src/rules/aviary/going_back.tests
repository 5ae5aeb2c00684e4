test "going back gives the aviary as it was, and the same choices raise the same birds" (
  seed: u32,
  steps: List<Step>,
  pick: u8,
) {
  var aviary = new_aviary(seed), snapshots = List<(Size, Aviary)>()
  all_steps = steps + [:raise]
  for at, step in all_steps {
    if step == :raise { snapshots.push((at, aviary)) }
    take_step(edit aviary, step)
  }

  for generation, (_, was) in snapshots {
    expect aviary.has_perches_of(generation) and aviary.as_of(generation) == was
  }

  generation = Int(pick) % snapshots.size
  var branch = aviary.as_of(generation)
  for step in all_steps[snapshots[generation].0..] { take_step(edit branch, step) }
  expect branch == aviary
}

test "where the perches weren't kept, the next brood's size and food are, and the elders wake" (
  seed: u32,
  steps: List<Step>,
) {
  var aviary = new_aviary(seed), snapshots = List<Aviary>()
  for step in steps + [:raise] {
    if step == :raise { snapshots.push(aviary) }
    take_step(edit aviary, step)
  }

  aviary.past = []
  last = copy aviary
  aviary.raise_brood()
  expect aviary.has_perches_of(snapshots.size) and aviary.as_of(snapshots.size) == last
  for generation, was in snapshots {
    branch = aviary.as_of(generation)
    expect not aviary.has_perches_of(generation)
    expect branch.book == was.book and branch.elder_ids() == was.elder_ids()
    expect branch.chicks.map(chick => chick.food) == was.chicks.map(chick => chick.food)
    expect branch.elders.all(elder => not elder.is_hushed)
    expect json.try_decode<Aviary>(json.encode(branch)) == branch
  }
}

test "a damaged record of past perches counts as not kept" {
  var aviary = new_aviary(1)
  for _ in 0..3 { aviary.raise_brood() }
  match each(0..4) {
    0 => aviary.past[1].chicks = []
    1 => aviary.past[1].elders[0].id = 5
    2 => _ = aviary.past[1].elders.pop()
    else => aviary.past[1].elders[0].perch = 2
  }

  expect [0, 1, 2].map(generation => aviary.has_perches_of(generation)) == [true, false, true]
  expect aviary.as_of(1).elder_ids() == [0, 1, 2, 3, 4]
}
