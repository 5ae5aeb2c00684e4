import ./bird { Clarity }
import ./samples { copied, family, hearing, note }

test "a syllable is followed through each bird that passed it on" {
  expect family().lineage(Spot { bird: 3, slot: 1 })
    == [Spot { bird: 3, slot: 1 }, Spot { bird: 1, slot: 1 }, Spot { bird: 0, slot: 0 }]
}

test "an invented syllable is the root of a new family" {
  expect family().root(Spot { bird: 3, slot: 2 }) == Spot { bird: 2, slot: 1 }
  expect family().lineage(Spot { bird: 2, slot: 1 }).size == 1
}

test "birds are listed by generation" {
  expect family().brood(1) == [1, 2] and family().latest_generation() == 2
}

test "a saved book reads back, unless it has been edited to break a rule" {
  saved = json.encode(family())
  expect json.try_decode<Songbook>(saved) == family()

  (honest, forged) = each(
    ("[[1,80],[2,60]]", "[[1,80]]"),
    ("[[1,80],[2,60]]", "[[1,60],[2,80]]"),
    ("[[1,80],[2,60]]", "[[1,90],[2,1]]"),
    ("[[1,80],[2,60]]", "[[1,80],[2,60],[3,10]]"),
    (`{"bird":2,"slot":1}`, `{"bird":2,"slot":2}`),
    (`{"bird":2,"slot":1}`, `{"bird":2,"slot":0}`),
    (`"pitch":2100`, `"pitch":2099`),
    (`"pitch":1100`, `"pitch":1201`),
    (`"pitch":1100,"length":200`, `"pitch":1100,"length":261`),
  )
  expect saved.contains(honest)
  expect json.try_decode<Songbook>(saved.replace(honest, forged)) is none
}

// Each pair is how clearly a tutor was heard, and how many syllables it gave.
fn has_margin(first: (Clarity, Size), second: (Clarity, Size)) -> Bool {
  sound = note(:chirp, 2000)
  song = List.filled(first.1, copied(sound, 0, 0)) + List.filled(second.1, copied(sound, 1, 0))
  favors_by_a_margin(song, hearing([(0, first.0), (1, second.0)]))
}

test has_margin {
  (90, 3), (1, 3)  => false
  (90, 7), (1, 1)  => false
  (90, 1), (1, 0)  => true
  (62, 3), (50, 3) => true
  (63, 3), (50, 3) => false
  (50, 2), (74, 3) => true
  (50, 2), (75, 3) => false
}
