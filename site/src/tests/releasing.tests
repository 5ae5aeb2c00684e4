// Releasing a school, which the page calls “Start over”.
import test_tabs { css, open_tab }
import ../state/speaker { Speaker }
import ./helpers/fixtures { open_two }
import ./helpers/keeper { on_shelf, on_show, shelved }
import ./helpers/listening { FakeSpeaker }
import ./helpers/saves { saved_aviary }

with test_tabs, Speaker = FakeSpeaker {}

test "starting over asks first, and brings back the first song" {
  tab = open_tab("/")
  tab.click("Question")
  tab.click("Teach it to Old Bramble")
  tab.reload()
  tab.click("Start over")
  tab.click("Cancel")
  expect tab.count(css(".resident")) == 5
  tab.click("Start over")
  tab.click("Release them")
  expect tab.is_visible("4 of 8 syllables") and tab.count(css(".resident")) == 0
}

test "starting over names the school on show, and releases only that one" {
  tab = open_two()
  kept = saved_aviary(tab, place: 2)
  on_shelf(tab, "Show School 1")
  tab.click("Start over")
  expect tab.is_visible("Release all the birds of School 1?")
  tab.click("Release them")
  expect shelved(tab) == ["School 2 Newest generation: 0"] and saved_aviary(tab, place: 2) == kept
  tab.click("Teach it to Old Bramble")
  expect on_show(tab) == "School 1"
}
