// Keeping several schools, and changing between them.
import test_tabs { css, open_tab, wait }
import ../state/speaker { Speaker }
import ./helpers/fixtures { open_family, open_school, open_two }
import ./helpers/keeper {
  add_school, branch, expect_no_more_schools, name_on_card, on_shelf, on_show, open_shelf, raise,
  shelved,
}
import ./helpers/listening { FakeSpeaker, played }
import ./helpers/saves { saved_aviary }

with test_tabs, Speaker = FakeSpeaker {}

test "the shelf is empty at first" {
  tab = open_tab("/")
  expect shelved(tab) == []
  open_shelf(tab)
  expect tab.is_visible("0 of 6 schools")
}

test "a new school keeps the others, which can be reached from the composer" {
  tab = open_family()
  family = saved_aviary(tab)
  on_shelf(tab, "New school")
  expect tab.is_visible("Teach it to Old Bramble") and on_show(tab) is none
  on_shelf(tab, "Show School 1")
  expect tab.is_visible("Generation 3")
  add_school(tab, "Waterfall")
  raise(tab, 1)
  expect shelved(tab) == ["School 1 Newest generation: 2", "School 2 Newest generation: 1"]
  expect saved_aviary(tab) == family
  open_shelf(tab)
  expect tab.texts(css(`.shelf [aria-current="true"] :is(b, .badge)`)) == ["School 2", "On show"]
}

test "with six schools, a branch and a new school are refused, and nothing changes" {
  set_time_limit(120s)
  tab = open_school()
  for _ in 0..5 { branch(tab, 0) }
  expect shelved(tab).size == 6
  expect_no_more_schools(
    tab,
    "The shelf holds six schools at most. Release one with “Start over” first.",
  )
}

test "changing school, here or in another tab, stops whatever was going on" {
  set_time_limit(120s)
  tab = open_two()
  changer = if each(true, false) { tab } else { open_tab("/") }
  tab.click(
    each(
      "Sing",
      "Trace syllable 1 of Old Bramble",
      "Raise the brood",
      "Hurry through 10 generations",
    )
  )

  before = (saved_aviary(tab, place: 1), saved_aviary(tab, place: 2))
  stops = Speaker.begin_score.calls.size
  on_shelf(changer, "Show School 1")
  sent = played().size
  expect Speaker.begin_score.calls.size == stops + 1
  wait(30s)
  expect on_show(tab) == "School 1" and name_on_card(tab) == "Moss" and played().size == sent
  expect tab.count(css(".trail, .classroom")) == 0 and tab.is_enabled("Raise the brood")
  expect (saved_aviary(tab, place: 1), saved_aviary(tab, place: 2)) == before
}
