import ./samples { hearing, note }

fn new_aviary(seed: u32) -> Aviary {
  Aviary([note(:chirp, 2600), note(:rise, 2200), note(:trill, 2400), note(:fall, 2000)], seed)
}

test "at the start, every chick hears the old finch" {
  aviary = new_aviary(1)
  expect aviary.chicks.map(chick => aviary.hearing(chick.perch))
    == [hearing([(0, 29)]), hearing([(0, 72)]), hearing([(0, 72)]), hearing([(0, 31)])]
}

test "an elder stays for two broods" {
  var aviary = new_aviary(1)
  aviary.raise_brood()
  expect aviary.elders.map(it => it.id) == [0, 1, 2, 3, 4]
  aviary.raise_brood()
  expect aviary.elders.map(it => it.id) == [1, 2, 3, 4, 5, 6, 7, 8]
  aviary.raise_brood()
  expect aviary.elders.map(it => it.id) == [5, 6, 7, 8, 9, 10, 11, 12]
}

test "a childhood that's played again ends in the song that the bird sings" {
  var aviary = new_aviary(each(1, 2, 3))
  for _ in 0..6 { aviary.raise_brood() }
  for id, bird in aviary.book.birds {
    if id == founder { continue }
    expect aviary.upbringing(id, bird.heard, bird.food).map(it => it.outcome()) == bird.song
  }
}
