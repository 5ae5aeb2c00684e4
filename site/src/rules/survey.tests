import ./bird { Bird, Syllable }
import ./samples { family, note }
import ./sound { Pitch, Shape }

// The old finch averages 2,000 cents, the first generation 1,800, and the second 1,700.
expect [0, 1, 2].map(generation => drift(family(), family().brood(generation))) == [0, -200, -300]

test "a syllable survives a change of shape, but not being left out" {
  expect survivors(family(), [3]) == 2 and survivors(family(), [2]) == 1
  expect survivors(family(), [0, 1]) == 3
}

test "songs in another order, or with an accent, have less in common" {
  expect shared_in_order(family(), 0, 0) == 3
  expect shared_in_order(family(), 0, 1) == 1
  expect shared_in_order(family(), 0, 2) == 0
}

test "a bird between two dialects joins them into one" {
  var book = Songbook([note(:chirp, 2000)])
  for pitch in [1700, 1850, 1600] {
    song: List<Syllable> = [Syllable { sound: note(:chirp, pitch), origin: :invented }]
    book.enroll(Bird { generation: 1, food: :millet, heard: Map(), song })
  }

  expect dialects(book, [0, 1, 3]) == [[1, 3], [0]]
  expect dialects(book, [0, 1, 2, 3]) == [[0, 1, 2, 3]]
}

// Two songs of five syllables have three in common, so the fourth decides.
fn dialects_with_fourth(shape: Shape, pitch: Pitch) -> Int {
  opening = List.filled(3, note(:trill, 3000))
  var book = Songbook(opening + [note(:chirp, 2000), note(:rise, 1000)])
  sounds = opening + [note(shape, pitch), note(:fall, 1000)]
  song = sounds.map(sound => Syllable { sound, origin: :invented })
  book.enroll(Bird { generation: 1, food: :millet, heard: Map(), song })
  dialects(book, [0, 1]).size
}

test dialects_with_fourth {
  :chirp, 2200   => 1
  :chirp, 1800   => 1
  :chirp, 2201   => 2
  :chirp, 1799   => 2
  :whistle, 2000 => 2
}
