import ./samples { note }

test "a long procession is thinned, and keeps its first and last birds" {
  var aviary = Aviary([note(:chirp, 2000)], 1)
  for _ in 0..8 { aviary.raise_brood() }
  score = procession(aviary, List.filled_by(31, id => id))
  expect score.filter(cue => cue.spot.slot == 0).map(cue => Int(cue.spot.bird))
    == List.filled_by(16, i => 2 * i)
}

test "only the elders that a chick can hear sing at a lesson, each from its own side" {
  var aviary = Aviary([note(:chirp, 2000)], 1)
  aviary.arrange(:move(0, 0))
  expect lesson(aviary, :listening, aviary).map(cue => cue.pan) == [-0.7]
  aviary.arrange(:hush(0, true))
  expect lesson(aviary, :listening, aviary) == []
}

test "a chick that's moved during its lesson sings the same song from its new perch" {
  taught = Aviary([note(:chirp, 2000)], 1)
  var now = copy taught
  now.arrange(:move(1, 0))
  expect lesson(taught, :settling, now)
    == lesson(taught, :settling, taught)
      .map(cue => if cue.spot.bird == 1 { Cue { ..cue, pan: -0.7 } } else { cue })
}
