import ./samples { family, hearing, note }

fn memories(book: Songbook, heard: Hearing, stamina: Size) -> List<List<Syllable>> {
  require heard.all((tutor, _) => tutor < book.birds.size)

  var rng = random.new(1)
  List.filled_by(400, _ => memorize(book, heard, stamina, edit rng))
}

fn six_notes() -> Songbook {
  Songbook(List.filled_by(6, i => note(:chirp, 1000 + 100 * i)))
}

test "a clear tutor gives most of a song, in one piece, and fainter ones the rest" (seed: u32) {
  var rng = random.new(seed)

  // The turns go at interests of 80, 68, 56, 50, 44 and 40.
  tutors = choose_tutors(hearing([(0, 40), (1, 80), (2, 50), (3, 5)]), 6, edit rng)
  expect tutors.sorted() == [0, 1, 1, 1, 1, 2]
  first = tutors.find(1) else panic("bird 1 was chosen")
  expect tutors[first..first + 4] == [1, 1, 1, 1]
}

test "a borrowed syllable is remembered just as its recorded source sings it" {
  book = family()
  for memory in memories(book, hearing([(0, 70), (2, 65), (3, 60)]), 6) {
    for syllable in memory {
      if syllable.origin is :learned(source) {
        expect syllable.sound == book.syllable(source).sound
      }
    }
  }
}

test "most chicks remember a lone tutor's song in order, and some make mistakes" {
  book = six_notes()
  tune = book.birds[0].song.map(it => it.sound)
  faithful =
    memories(book, hearing([(0, 90)]), 9).count(memory => memory.map(it => it.sound) == tune)
  expect 240 < faithful < 330
}

test "a chick that's short of stamina forgets syllables far more often" {
  (book, heard) = (six_notes(), hearing([(0, 90)]))
  expect memories(book, heard, 4).count(memory => memory.size < 6) > 140
  expect memories(book, heard, 6).count(memory => memory.size < 6) < 45
}

test "a chick that hears nobody invents its whole song" {
  for memory in memories(family(), Map(), 6) { expect memory.size == 3 and memory.all(is_invented) }
}
