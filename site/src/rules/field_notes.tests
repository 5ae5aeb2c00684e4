// Each of these plays the way a keeper would, which shows that every sighting can be made.
import ./aviary { Aviary }
import ./bird { Food }
import ./perches { Perch }
import ./tune { Preset }

fn new_aviary(seed: u32) -> Aviary { Aviary(Preset.greeting.sounds(), seed) }

fn raise(edit aviary: Aviary, food: Food, generations: Size) {
  for i in 0..aviary.chicks.size { aviary.arrange(:feed(aviary.chick_id(i), food)) }
  for _ in 0..generations { aviary.raise_brood() }
}

fn seat_chicks(edit aviary: Aviary, perches: [Perch]) {
  for i, perch in perches { aviary.arrange(:move(aviary.chick_id(i), perch)) }
}

test "nothing is sighted in an ordinary first brood" (seed: u32) {
  var aviary = new_aviary(seed)
  aviary.raise_brood()
  expect sightings(aviary.book) == []
}

test "a hermit can found a rival school, or start a craze" {
  var aviary = new_aviary(1)
  seat_chicks(edit aviary, [0, 11, 12, 16])
  raise(edit aviary, :grubs, 1)
  expect sightings(aviary.book) == [:hermit]

  is_split = each(true, false)
  seat_chicks(edit aviary, [0, 3, 4, if is_split { 11 } else { 5 }])
  raise(edit aviary, :grubs, 1)
  expect sightings(aviary.book) == [:hermit, if is_split { :strangers } else { :craze }]
}

test "a chick that's ringed by four elders sings a patchwork" {
  var aviary = new_aviary(1)
  raise(edit aviary, :grubs, 1)
  ring: List<Perch> = [0, 1, 7, 8]
  for i, perch in ring { aviary.arrange(:move(i + 1, perch)) }
  seat_chicks(edit aviary, [4])
  raise(edit aviary, :grubs, 1)
  expect sightings(aviary.book).has(:patchwork)
}

test "husks make basses, and an heirloom takes grubs and hushing every elder who errs" {
  var hungry = new_aviary(1), pampered = new_aviary(1)
  raise(edit hungry, :husks, 20)
  for _ in 0..10 {
    for id in pampered.elder_ids() {
      pampered.arrange(:hush(id, pampered.book.roots(id) != pampered.book.roots(founder)))
    }

    raise(edit pampered, :grubs, 1)
  }

  expect sightings(hungry.book).has(:basses) and not sightings(hungry.book).has(:heirloom)
  expect sightings(pampered.book).has(:heirloom) and not sightings(pampered.book).has(:basses)
  expect all_roots(hungry.book) == List.filled_by(81, id => hungry.book.roots(id))
}
