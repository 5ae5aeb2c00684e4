import test_tabs { css }
import ../rules/samples { hearing }
import ../state/speaker { Speaker }
import ../tests/helpers/fixtures { open_school }
import ../tests/helpers/listening { FakeSpeaker }

with test_tabs, Speaker = FakeSpeaker {}

test "food sets one chick's stamina, and is remembered" {
  tab = open_school()
  tab.click("Husks for Hazel")
  tab.click("Grubs for Tansy")
  tab.reload()
  expect tab.texts(css(".pupil small")) == ["stamina 6", "stamina 4", "stamina 6", "stamina 9"]
}

test "a brood has from one chick to five" {
  tab = open_school()
  tab.click("One chick more")
  expect tab.is_visible("5 chicks") and tab.is_disabled("One chick more")
  expect tab.texts(css(".hears")) == [29, 72, 72, 31, 74].map(it => "Hears Old Bramble {it}%")
  for _ in 0..4 { tab.click("One chick fewer") }
  expect tab.is_visible("1 chick") and tab.is_disabled("One chick fewer")
}

test "the clearest tutors are named first" {
  expect describe(hearing([(1, 20), (2, 90), (3, 5), (4, 60)]))
    == "Hears Hazel 90%, Tansy 60% and 2 more"
}
