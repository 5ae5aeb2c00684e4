import ../perches { position }
import ../samples { hearing, note }

test "at the start, every chick hears the old finch" {
  aviary = new_aviary(1)
  expect aviary.chicks.map(chick => aviary.hearing(chick.perch))
    == [hearing([(0, 29)]), hearing([(0, 72)]), hearing([(0, 72)]), hearing([(0, 31)])]
}

test "a childhood that's played again ends in the song that the bird sings" {
  var aviary = new_aviary(each(1, 2, 3))
  for _ in 0..6 { aviary.raise_brood() }
  for id, bird in aviary.book.birds {
    if id == founder { continue }
    expect aviary.upbringing(id, bird.heard, bird.food).map(it => it.outcome()) == bird.song
  }
}

test "nothing is borrowed from an elder that's hushed, or too far off" {
  var aviary = new_aviary(1)
  aviary.arrange(each(Change.hush(founder, true), Change.move(1, 0)))
  aviary.raise_brood()
  expect aviary.book.birds[1].song.all(syllable => syllable.origin == :invented)
}

test "whatever the keeper does, a song comes from earshot and then never changes" (
  seed: u32,
  steps: List<Step>,
) {
  var aviary = new_aviary(seed)
  for step in steps + [:raise] {
    before = copy aviary
    take_step(edit aviary, step)
    expect aviary.book.birds[..before.book.birds.size] == before.book.birds
    for i, bird in aviary.book.birds[before.book.birds.size..] {
      expect bird.food == before.chicks[i].food
      expect_learned_nearby(bird, before, before.chicks[i].perch)
    }
  }

  expect json.try_decode<Aviary>(json.encode(aviary)) == aviary
}

// This goes by plain distances, and not by the clarities that the book records.
fn expect_learned_nearby(bird: Bird, aviary: Aviary, perch: Perch) {
  var lent = List<(F64, Int)>()
  for elder in aviary.elders {
    (a, b) = (position(elder.perch), position(perch))
    distance = F64(a.x - b.x).hypot(F64(a.y - b.y))
    if distance < 250.0 and not elder.is_hushed {
      lent.push((distance, borrowed_from(bird.song, elder.id)))
    }
  }

  borrowed = bird.song.count(syllable => syllable.origin != :invented)
  expect borrowed == lent.sum(it => it.1) and (borrowed > 0) == (lent.size > 0)
  for (near, from_near) in lent {
    // Clarity is a whole percentage, so tutors that are within a few steps can tie.
    for (far, from_far) in lent { expect near + 5.0 > far or from_near >= from_far }
  }
}

test "a song at the composer's lowest pitch sinks on husks too" (seed: u32) {
  var aviary = Aviary(List.filled(6, note(:chirp, 300)), seed)
  for id in 1..=4 { aviary.arrange(:feed(id, :husks)) }
  aviary.raise_brood()
  for bird in aviary.book.birds[1..] {
    expect bird.song.all(syllable => syllable.origin == :invented or syllable.sound.pitch < 300)
  }

  // It stops at C5, the bottom of a finch's range. Only a chick's invention can be higher by now.
  for _ in 1..10 { aviary.raise_brood() }
  for id in aviary.book.brood(10) {
    for slot, root in aviary.book.roots(id) {
      expect root.bird != founder or aviary.book.birds[id].song[slot].sound.pitch == 0
    }
  }
}
