fn plaques(names: [Str]) -> List<Plaque> { names.map(name => Plaque { name }) }

test "a new school has the lowest number that's free, in any case" {
  expect new_plaque([]).name == "School 1"
  expect new_plaque(plaques(["School 2", "Husks"])).name == "School 1"
  expect new_plaque(plaques(["School 4", "SCHOOL 2", "School 1"])).name == "School 3"
}
