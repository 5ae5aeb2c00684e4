import test_tabs { css, open_tab }
import ../state/speaker { Speaker }
import ./helpers { FakeSpeaker, open_school }

with test_tabs, Speaker = FakeSpeaker {}

test "the old finch is joined by four chicks, who are still there after a reload" {
  tab = open_school()
  tab.reload()
  expect tab.texts(css(".resident .name")) == ["Old Bramble", "Pip", "Hazel", "Moss", "Tansy"]
}

test "the school can't open without a song" {
  tab = open_tab("/")
  tab.click("Blank")
  expect tab.is_disabled("Teach it to Old Bramble")
}

test "starting over asks first, and brings back the first song" {
  tab = open_tab("/")
  tab.click("Question")
  tab.click("Teach it to Old Bramble")
  tab.reload()
  tab.click("Start over")
  tab.click("Cancel")
  expect tab.count(css(".resident")) == 5
  tab.click("Start over")
  tab.click("Release them")
  expect tab.is_visible("4 of 8 syllables") and tab.count(css(".resident")) == 0
}
