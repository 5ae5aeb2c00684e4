import ./bird { Bird, Syllable }
import ./aviary { Aviary, Change }
import ./tune { Preset }
import ./samples { family, note }
import ./sound { Pitch, Shape }

// The old finch averages 2,000 cents, the first generation 1,800, and the second 1,700.
expect [0, 1, 2].map(generation => drift(family(), family().brood(generation))) == [0, -200, -300]

test "a syllable survives a change of shape, but not being left out" {
  expect survivors(family(), [3]) == 2 and survivors(family(), [2]) == 1
  expect survivors(family(), [0, 1]) == 3
}

test "songs in another order, or with an accent, have less in common" {
  expect shared_in_order(family(), 0, 0) == 3
  expect shared_in_order(family(), 0, 1) == 1
  expect shared_in_order(family(), 0, 2) == 0
}

test "a bird between two dialects joins them into one" {
  var book = Songbook([note(:chirp, 2000)])
  for pitch in [1700, 1850, 1600] {
    song: List<Syllable> = [Syllable { sound: note(:chirp, pitch), origin: :invented }]
    book.enroll(Bird { generation: 1, food: :millet, heard: Map(), song })
  }

  expect dialects(book, [0, 1, 3]) == [[1, 3], [0]]
  expect dialects(book, [0, 1, 2, 3]) == [[0, 1, 2, 3]]
}

// Two songs of five syllables have three in common, so the fourth decides.
fn dialects_with_fourth(shape: Shape, pitch: Pitch) -> Int {
  opening = List.filled(3, note(:trill, 3000))
  var book = Songbook(opening + [note(:chirp, 2000), note(:rise, 1000)])
  sounds = opening + [note(shape, pitch), note(:fall, 1000)]
  song = sounds.map(sound => Syllable { sound, origin: :invented })
  book.enroll(Bird { generation: 1, food: :millet, heard: Map(), song })
  dialects(book, [0, 1]).size
}

test dialects_with_fourth {
  :chirp, 2200   => 1
  :chirp, 1800   => 1
  :chirp, 2201   => 2
  :chirp, 1799   => 2
  :whistle, 2000 => 2
}

fn raised(take aviary: Aviary, broods: Int) -> Aviary {
  for _ in 0..broods { aviary.raise_brood() }
  aviary
}

test "two schools are the same up to the generation before the first whose birds differ" {
  trunk = raised(Aviary(Preset.greeting.sounds(), 1), 2)
  var branch = trunk
  branch.arrange(each(Change.feed(12, :husks), Change.add_chick, Change.remove_chick))
  (a, b) = (raised(trunk, each(0, 1, 3)).book, raised(branch, each(0, 1, 3)).book)
  expect last_shared_generation(a, b) == 2 and last_shared_generation(b, a) == 2
}

test "schools that have only their first song in common share generation 0, and others none" {
  book = raised(Aviary(Preset.greeting.sounds(), 1), 2).book
  expect last_shared_generation(book, book) == 2
  expect last_shared_generation(book, raised(Aviary(Preset.greeting.sounds(), 2), 2).book) == 0
  expect last_shared_generation(book, Songbook(Preset.waterfall.sounds())) is none
}
