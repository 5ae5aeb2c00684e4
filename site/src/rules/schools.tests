fn plaques(names: [Str]) -> List<Plaque> { names.map(name => Plaque { name }) }

test "a new school has the lowest number that's free, in any case" {
  expect new_plaque([], 0).name == "School 1"
  expect new_plaque(plaques(["School 2", "Husks"]), 0).name == "School 1"
  expect new_plaque(plaques(["School 4", "SCHOOL 2", "School 1"]), 0).name == "School 3"
}

test "a name is trimmed, and has 1 to 30 characters as a reader counts them" {
  expect checked_name("\u{a0} Husks only\t", []) == "Husks only"
  expect checked_name(each("", "  ", "\u{3000}"), []) fails NameProblem.blank
  letter = each("a", "é", "e\u{301}", "🐦")
  expect checked_name(letter, []) == letter
  expect checked_name(" {letter.repeat(30)} ", []) == letter.repeat(30)
  expect checked_name(letter.repeat(31), []) fails NameProblem.too_long
}

test "names differ, ignoring case" {
  others = plaques(["Husks only", "École"])
  expect checked_name(each("HUSKS ONLY", " husks only", "éCOLE"), others) fails NameProblem.taken
  expect checked_name("Ecole", others) == "Ecole"
}
