// Saves that earlier releases wrote.
import test_tabs { css }
import ../state/speaker { Speaker }
import ./helpers/keeper { branch, foods, in_songlines, on_shelf, on_show, raise, shelved }
import ./helpers/listening { FakeSpeaker }
import ./helpers/saves { open_save, saved_aviary, saved_text }

with test_tabs, Speaker = FakeSpeaker {}

const first_release: Str = embed "first_release.json"

test "an aviary that the first release saved opens, and carries on" {
  tab = open_save(first_release)
  grown = saved_aviary(tab).book.birds
  expect tab.is_visible("Generation 4") and grown.size == 7
  raise(tab, 1)
  expect tab.is_visible("Generation 5") and saved_aviary(tab).book.birds[..7] == grown
}

// The release before the shelf saved this, after three broods of four on millet and one of five on
// grubs. Basil was hushed for the last of those, and Quince was moved and hushed after it.
const before_shelf: Str = embed "before_shelf.json"

test "a save from before the shelf is School 1, and a branch says if its perches weren't kept" {
  tab = open_save(before_shelf)
  saved = saved_aviary(tab)
  expect on_show(tab) == "School 1" and in_songlines(tab).size == 18
  note = "The perches weren’t kept for generation 3."
  branch(tab, 3)
  expect foods(tab) == List.filled(5, "Grubs") and tab.count(css(".resident")) == 5 + 8
  expect tab.count(css(".snore")) == 0 and tab.has_text(css("main"), note)
  tab.reload()
  expect tab.has_text(css("main"), note)
  raise(tab, 1)
  expect not tab.has_text(css("main"), note)
  expect shelved(tab)[1].ends_with("at generation 3. The perches weren’t kept.")

  on_shelf(tab, "Show School 1")
  branch(tab, 4)
  expect saved_aviary(tab, place: 3) == saved and tab.count(css(".snore")) == 2
  expect not tab.has_text(css("main"), "weren’t kept")
    and shelved(tab)[2].ends_with("generation 4.")
  expect saved_text(tab) == before_shelf
}

test "where the perches weren't kept, the chicks get a new school's, and the elders gather round" {
  tab = open_save(before_shelf)
  branch(tab, 3)
  for resident in [
    "Quince, on apple branch 3", "Ivy, on apple branch 7", "Burr, on pear branch 7",
    "Maple, on pear branch 10", "Dill, on the hoop", "Basil, on the swing",
  ] {
    expect tab.is_visible(resident)
  }

  on_shelf(tab, "Show School 1")
  branch(tab, 0)
  expect on_show(tab) == "School 3" and tab.is_visible("Old Bramble, on the swing")
}
