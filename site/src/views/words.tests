import ../rules/samples { family }

test "a song's sources are counted" {
  recipes = family().birds.map(bird => recipe(bird.song, bird.heard))
  expect recipes == [
    "3 invented",
    "2 from Old Bramble",
    "1 from Old Bramble, 1 invented",
    "2 from Pip, 1 from Hazel",
  ]
}

expect [-250, -4, 0, 5, 996].map(semitones) == ["−2.5", "0.0", "0.0", "+0.1", "+10.0"]
