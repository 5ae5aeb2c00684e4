// Keeping several schools, and changing between them.
import json
import random
import test_tabs { BrowserTab, css, open_tab, role, wait }
import ./rules/progress { Saved }
import ./state/speaker { Speaker }
import ./tests/helpers/fixtures { open_family, open_school, open_two }
import ./tests/helpers/keeper {
  add_school, branch, expect_no_more_schools, name_on_card, on_shelf, on_show, open_shelf, raise,
  release, shelved,
}
import ./tests/helpers/listening { FakeSpeaker, played }
import ./tests/helpers/saves { all_stored, saved_aviary }

with test_tabs, Speaker = FakeSpeaker {}

test "the shelf is empty at first" {
  tab = open_tab("/")
  expect shelved(tab) == []
  open_shelf(tab)
  expect tab.is_visible("0 of 6 schools")
}

test "a new school keeps the others, which can be reached from the composer" {
  tab = open_family()
  family = saved_aviary(tab)
  on_shelf(tab, "New school")
  expect tab.is_visible("Teach it to Old Bramble") and on_show(tab) is none
  on_shelf(tab, "Show School 1")
  expect tab.is_visible("Generation 3")
  add_school(tab, "Waterfall")
  raise(tab, 1)
  expect shelved(tab) == ["School 1 Newest generation: 2", "School 2 Newest generation: 1"]
  expect saved_aviary(tab) == family
  open_shelf(tab)
  expect tab.texts(css(`.shelf [aria-current="true"] :is(b, .badge)`)) == ["School 2", "On show"]
}

test "with six schools, a branch and a new school are refused, and nothing changes" {
  set_time_limit(120s)
  tab = open_school()
  for _ in 0..5 { branch(tab, 0) }
  expect shelved(tab).size == 6
  expect_no_more_schools(
    tab,
    "The shelf holds six schools at most. Release one with “Start over” first.",
  )
}

test "changing school, or a reload, selects the first bird of the newest generation" {
  tab = open_two()
  raise(tab, 2)
  tab.click("Show Nettle")
  on_shelf(tab, "Show School 1")
  expect name_on_card(tab) == "Moss"
  on_shelf(tab, "Show School 2")
  expect name_on_card(tab) == "Fig"
  tab.click("Show Nettle")
  tab.reload()
  expect on_show(tab) == "School 2" and name_on_card(tab) == "Fig"
}

test "changing school, here or in another tab, stops whatever was going on" {
  set_time_limit(120s)
  tab = open_two()
  changer = if each(true, false) { tab } else { open_tab("/") }
  tab.click(
    each(
      "Sing",
      "Trace syllable 1 of Old Bramble",
      "Raise the brood",
      "Hurry through 10 generations",
    )
  )

  before = (saved_aviary(tab, place: 1), saved_aviary(tab, place: 2))
  stops = Speaker.start_over.calls.size
  on_shelf(changer, "Show School 1")
  sent = played().size
  expect Speaker.start_over.calls.size == stops + 1
  wait(30s)
  expect on_show(tab) == "School 1" and name_on_card(tab) == "Moss" and played().size == sent
  expect tab.count(css(".trail, .classroom")) == 0 and tab.is_enabled("Raise the brood")
  expect (saved_aviary(tab, place: 1), saved_aviary(tab, place: 2)) == before
}

test "starting over names the school on show, and releases only that one" {
  tab = open_two()
  kept = saved_aviary(tab, place: 2)
  on_shelf(tab, "Show School 1")
  tab.click("Start over")
  expect tab.is_visible("Release all the birds of School 1?")
  tab.click("Release them")
  expect shelved(tab) == ["School 2 Newest generation: 0"] and saved_aviary(tab, place: 2) == kept
  tab.click("Teach it to Old Bramble")
  expect on_show(tab) == "School 1"
}

test "a school that takes a released one's place has its old finch selected in every tab" {
  (tab, other) = (open_family(), open_tab("/"))
  release(tab)
  each(tab, other).click("Teach it to Old Bramble")
  expect name_on_card(tab) == "Old Bramble" and name_on_card(other) == "Old Bramble"
}

test "a question about one school goes away when another tab shows another" {
  (tab, other) = (open_two(), open_tab("/"))
  tab.click("Start over")
  expect tab.is_visible("Release them")
  on_shelf(other, "Show School 1")
  expect not tab.is_visible("Release them")
}

test "a school that can't be read gets the notice, keeps its place, and costs no other" {
  tab = open_two()
  (key, other) = each(("finch-song-school", "School 2"), ("finch-song-school-2", "School 1"))
  damaged = "{(tab.stored(:local, key) else "")[..200]}"
  tab.store(:local, key, damaged)
  tab.reload()
  expect tab.has_text(role(:alert), "Your saved aviary couldn’t be read.")
  tab.click("Download it")
  expect tab.downloads()[0].text() == damaged
  add_school(tab, "Question")
  on_shelf(tab, "Show {other}")
  raise(tab, 1)
  expect tab.stored(:local, key) == damaged and shelved(tab).size == 3

  on_shelf(tab, "Show Unreadable school")
  tab.click("Teach it to Old Bramble")
  expect tab.stored(:local, "{key}.unread") == damaged and not tab.is_visible("Download it")
  expect on_show(tab) == "School 3"
}

test "the first school is on show if which one was can't be read" {
  tab = open_two()
  tab.store(:local, "finch-song-shown", each("6", "-1", "two"))
  tab.reload()
  expect on_show(tab) == "School 1"
}

type Deed = feed | grow | branch | show | compare | start_over | teach | reload

// The page's saves, by the name of each school.
fn schools(tab: BrowserTab) -> Map<Text, Text> {
  var found = Map<Text, Text>()
  for (key, stored) in all_stored(tab) {
    text = stored else continue
    if key.starts_with("finch-song-school") and json.try_decode<Saved>(text) is some(saved) {
      if saved.aviary is not none { found[saved.plaque.name] = text }
    }
  }

  found
}

test "whatever two tabs do in one school, no other changes, and both show the same one" {
  set_time_limit(180s)
  tabs = [open_school(), open_tab("/")]
  var rng = random.new(1), most = 0
  for _ in 0..120 {
    tab = tabs[rng.below(2)]
    (before, shown) = (schools(tab), on_show(tab))
    others = before.keys().filter(name => name != shown)
    deed = if shown is none { Deed.teach } else { Deed.all[rng.below(Deed.all.size)] }
    match deed {
      :feed =>
        tab.press_in(css(".pupil:first-child .food :nth-child({rng.between(1, 3)})"), "enter")
      :grow => raise(tab, 1)
      :branch => branch(tab, rng.below(tab.count(css(".generation"))))
      :show | :compare if others.is_empty() => continue
      :show => on_shelf(tab, "Show {others[rng.below(others.size)]}")
      :compare => {
        on_shelf(tab, "Compare with {others[rng.below(others.size)]}")
        tab.press_in("Hear both", "enter")
      }
      :start_over => release(tab)
      :teach if shown is none => tab.press_in("Teach it to Old Bramble", "enter")
      :teach => if before.size < 6 { on_shelf(tab, "New school") }
      :reload => tab.reload()
    }

    after = schools(tab)
    for name, text in before {
      if name != shown or deed is not (:feed | :grow | :start_over) {
        expect after.get(name) == text
      }
    }

    expect on_show(tabs[0]) == on_show(tabs[1])
    most = max(most, after.size)
  }

  expect most == 6
}
