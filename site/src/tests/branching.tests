// Going back to a generation, in a new school.
import test_tabs { BrowserTab, css }
import ../rules/aviary { Aviary }
import ../rules/tune { Preset }
import ../state/speaker { Speaker }
import ./helpers/fixtures { open_school }
import ./helpers/keeper {
  branch, branch_button, foods, in_songlines, name_on_card, on_shelf, on_show, raise, release,
  shelved,
}
import ./helpers/listening { FakeSpeaker }
import ./helpers/saves { open_aviary, saved_aviary }

with test_tabs, Speaker = FakeSpeaker {}

fn almanac(tab: BrowserTab) -> List<Text> { tab.texts(css(".figures dd, .dialect, .seen b")) }

test "a branch has the birds up to its generation, and goes on to raise the very same ones" {
  set_time_limit(120s)
  tab = open_school()
  raise(tab, 3)
  figures = almanac(tab)
  raise(tab, 7)
  original = saved_aviary(tab)
  expect not tab.texts(css(".resident .name")).has("Fig")
  branch(tab, 3)
  expect on_show(tab) == "School 2" and tab.is_focused(css("#brood"))
  expect in_songlines(tab).size == 13
    and in_songlines(tab).last() == "Nettle"
    and almanac(tab) == figures
  expect tab.texts(css(".pupil b")) == ["Quince", "Ivy", "Burr", "Maple"]
  expect tab.texts(css(".resident .name")).has("Fig")
  expect name_on_card(tab) == "Basil"
  raise(tab, 7)
  expect original.book.birds.size == 41 and saved_aviary(tab, place: 2) == original
  expect saved_aviary(tab) == original
  expect shelved(tab)[1] == "School 2 Newest generation: 10 Branched from School 1 at generation 3."
  on_shelf(tab, "Compare with School 1")
  expect tab.is_visible("The same birds up to generation 10")
}

test "a branch's aviary is as it was when the next brood was raised" {
  set_time_limit(120s)
  tab = open_school()
  raise(tab, 2)
  tab.press_in("Hear Pip", "enter")
  tab.click("Hush")
  tab.click("Show Basil")
  tab.type("Perch", "On the swing")
  tab.click("Husks for Poppy")
  tab.click("One chick more")
  raise(tab, 1)
  third = saved_aviary(tab).book
  for (bird, perch) in [("Hear Fig", "On pear branch 1"), ("Show Ivy", "On apple branch 8")] {
    tab.press_in(bird, "enter")
    tab.type("Perch", perch)
  }

  for _ in 0..2 { tab.click("One chick fewer") }
  raise(tab, 2)
  tab.reload()
  branch(tab, 2)
  expect tab.is_visible("Basil, on the swing") and tab.count(css(".snore")) == 1
  expect foods(tab) == ["Millet", "Husks", "Millet", "Millet", "Millet"]
  tab.press_in("Hear Pip", "enter")
  expect tab.is_visible("Wake")
  raise(tab, 1)
  expect saved_aviary(tab, place: 2).book == third
}

test "a branch's field notes come from its own birds" {
  tab = open_school()
  tab.click("Hush")
  raise(tab, 1)
  expect tab.texts(css(".seen b")) == ["The hermit"]
  branch(tab, 0)
  expect tab.texts(css(".seen b")) == []
}

test "a branch outlives its school, whose name doesn't make the next one its parent" {
  tab = open_school()
  raise(tab, 3)
  branch(tab, 2)
  on_shelf(tab, "Show School 1")
  release(tab)
  tab.click("Waterfall")
  tab.click("Teach it to Old Bramble")
  expect shelved(tab) == [
    "School 1 Newest generation: 0",
    "School 2 Newest generation: 2 Branched from School 1 (no longer here) at generation 2.",
  ]
  on_shelf(tab, "Compare with School 2")
  expect tab.is_visible("They differ from the first song on.") and tab.count(css(".shared")) == 0
  on_shelf(tab, "Show School 2")
  book = saved_aviary(tab, place: 2).book
  expect in_songlines(tab).size == 9
  for id in 0..9 {
    for root in book.roots(id) { expect book.syllable(root).origin == :invented }
  }
}

test "the shelf gives a branch's parent by its present name" {
  tab = open_school()
  branch(tab, 0)
  on_shelf(tab, "Rename School 1")
  tab.type("New name for School 1", "Control")
  tab.click("Save")
  expect tab.is_visible("Branched from Control at generation 0.")
}

test "no generation offers a branch during a lesson or a hurry" {
  tab = open_school()
  expect tab.is_enabled(branch_button(0))
  tab.click(each("Raise the brood", "Hurry through 10 generations"))
  expect tab.is_disabled(branch_button(0))
  tab.fire_event(branch_button(0), "click")
  expect shelved(tab).size == 1
}

test "a branch's songlines open at its newest generation, whichever page it came from" {
  var aviary = Aviary(Preset.greeting.sounds(), 1)
  for _ in 0..3 { aviary.arrange(:remove_chick) }
  for _ in 0..30 { aviary.raise_brood() }
  tab = open_aviary(aviary)
  tab.click("Earlier")
  branch(tab, 17)
  expect tab.texts(css(".generation")).last() == "17" and tab.is_disabled("Later")
}
