// Two tabs that hear each other's saves. sleeping_tabs.tests has those that don't.
import json
import random
import test_tabs { BrowserTab, css, open_tab, wait }
import ../rules/progress { School }
import ../state/speaker { Speaker }
import ./helpers/fixtures { open_school, open_three, open_two }
import ./helpers/keeper { branch, brood_heading, notes, on_shelf, on_show, raise, release, rename }
import ./helpers/listening { FakeSpeaker }
import ./helpers/saves { all_stored, saved_aviary }

with test_tabs, Speaker = FakeSpeaker {}

test "a question that's left open doesn't release birds that another tab has raised since" {
  (tab, other) = (open_school(), open_tab("/"))
  tab.click("Start over")
  expect tab.is_visible("Release them")
  other.click("Hurry through 10 generations")
  wait(30s)
  if tab.is_visible("Release them") { tab.click("Release them") }
  expect other.is_visible("Generation 11")
}

test "a change in one tab cuts short another's lesson, even if both tabs are tending" {
  (tab, other) = (open_school(), open_tab("/"))
  tab.click("Raise the brood")
  other.click("Raise the brood")
  tab.click("Husks for Pip")
  expect tab.count(css(".classroom")) == 1 and other.count(css(".classroom")) == 0
  other.click("Grubs for Moss")
  expect tab.count(css(".classroom")) == 0
  wait(30s)
  expect saved_aviary(tab).book.birds.size == 1
  expect saved_aviary(tab).chicks.map(chick => chick.food) == [:husks, :millet, :grubs, :millet]
}

test "a brood that two tabs raise at once grows up once" {
  tab = open_school()
  other = open_tab("/")
  tab.click("Raise the brood")
  other.click("Raise the brood")
  wait(30s)
  expect brood_heading(tab) == "Generation 2" and brood_heading(other) == "Generation 2"
}

test "a second tab's change of school stops a branch's lesson, and neither raises a brood" {
  (tab, other) = (open_school(), open_tab("/"))
  branch(tab, 0)
  expect on_show(other) == "School 2"
  tab.click("Raise the brood")
  wait(2s)
  on_shelf(other, "Show School 1")
  expect on_show(tab) == "School 1" and tab.count(css(".classroom")) == 0
  wait(30s)
  expect [1, 2].all(place => saved_aviary(tab, place: place).book.birds.size == 1)
}

test "renaming one school doesn't cut short a lesson in another" {
  (tab, other) = (open_three(), open_tab("/"))
  other.click("Raise the brood")
  rename(tab, "School 1", "Husks")
  other.click("Skip")
  expect other.is_visible("Generation 2")
}

test "a question about one school goes away when another tab shows another" {
  (tab, other) = (open_two(), open_tab("/"))
  tab.click("Start over")
  expect tab.is_visible("Release them")
  on_shelf(other, "Show School 1")
  expect not tab.is_visible("Release them")
}

test "the question about replacing a song goes away if another tab changes it" {
  (tab, other) = (open_tab("/"), open_tab("/"))
  tab.click("Add trill")
  tab.click("Blank")
  expect tab.is_visible("Replace it")
  other.click("Add chirp")
  expect not tab.is_visible("Replace it") and notes(tab).size == 8
}

type Deed = feed | grow | branch | show | compare | release | teach | reload

// The page's saves, by the name of each school.
fn schools(tab: BrowserTab) -> Map<Text, Text> {
  var found = Map<Text, Text>()
  for (key, stored) in all_stored(tab) {
    text = stored else continue
    if key.starts_with("finch-song-school") and json.try_decode<School>(text) is some(saved) {
      if saved.aviary is not none { found[saved.plaque.name] = text }
    }
  }

  found
}

test "whatever two tabs do in one school, no other changes, and both show the same one" {
  set_time_limit(180s)
  tabs = [open_school(), open_tab("/")]
  var rng = random.new(1), most = 0
  for _ in 0..120 {
    tab = tabs[rng.below(2)]
    (before, shown) = (schools(tab), on_show(tab))
    others = before.keys().filter(name => name != shown)
    deed = if shown is none { Deed.teach } else { Deed.all[rng.below(Deed.all.size)] }
    match deed {
      :feed =>
        tab.press_in(css(".pupil:first-child .food :nth-child({rng.between(1, 3)})"), "enter")
      :grow => raise(tab, 1)
      :branch => branch(tab, rng.below(tab.count(css(".generation"))))
      :show | :compare if others.is_empty() => continue
      :show => on_shelf(tab, "Show {others[rng.below(others.size)]}")
      :compare => {
        on_shelf(tab, "Compare with {others[rng.below(others.size)]}")
        tab.press_in("Hear both", "enter")
      }
      :release => release(tab)
      :teach if shown is none => tab.press_in("Teach it to Old Bramble", "enter")
      :teach => if before.size < 6 { on_shelf(tab, "New school") }
      :reload => tab.reload()
    }

    after = schools(tab)
    for name, text in before {
      if name != shown or deed is not (:feed | :grow | :release) { expect after.get(name) == text }
    }

    expect on_show(tabs[0]) == on_show(tabs[1])
    most = max(most, after.size)
  }

  expect most == 6
}
