import ./samples { family }

test "a syllable is followed through each bird that passed it on" {
  expect family().lineage(Spot { bird: 3, slot: 1 })
    == [Spot { bird: 3, slot: 1 }, Spot { bird: 1, slot: 1 }, Spot { bird: 0, slot: 0 }]
}

test "an invented syllable is the root of a new family" {
  expect family().root(Spot { bird: 3, slot: 2 }) == Spot { bird: 2, slot: 1 }
  expect family().lineage(Spot { bird: 2, slot: 1 }).size == 1
}

test "birds are listed by generation" {
  expect family().brood(1) == [1, 2] and family().latest_generation() == 2
}

test "a saved book reads back, unless it has been edited to break a rule" {
  saved = json.encode(family())
  expect json.try_decode<Songbook>(saved) == family()

  (honest, forged) = each(
    ("[[1,80],[2,60]]", "[[1,80]]"),
    ("[[1,80],[2,60]]", "[[1,60],[2,80]]"),
    ("[[1,80],[2,60]]", "[[1,80],[2,60],[3,10]]"),
    (`{"bird":2,"slot":1}`, `{"bird":2,"slot":2}`),
  )
  expect saved.contains(honest)
  expect json.try_decode<Songbook>(saved.replace(honest, forged)) is none
}
