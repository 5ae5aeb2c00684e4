test "a bird that's moved to a taken perch trades places" {
  var aviary = new_aviary(1)
  aviary.arrange(:move(1, swing))
  expect aviary.residents().filter_map(id => aviary.perch_of(id)) == [2, swing, 6, 16, 19]
}
