import test_tabs { BrowserTab, css, role }
import ../state/speaker { Speaker }
import ../tests/helpers/fixtures { open_three }
import ../tests/helpers/keeper { add_school, on_show, open_shelf, rename }
import ../tests/helpers/listening { FakeSpeaker }
import ../tests/helpers/saves { all_stored, saved_aviary }

with test_tabs, Speaker = FakeSpeaker {}

fn names(tab: BrowserTab) -> List<Text> { tab.texts(css(".shelf b")) }

test "a school is renamed, and nothing else about it changes" {
  tab = open_three()
  before = saved_aviary(tab, place: 2)
  rename(tab, "School 2", "  Husks only ")
  expect tab.is_focused("Rename Husks only")
  rename(tab, "School 3", "SCHOOL 3")
  tab.reload()
  open_shelf(tab)
  expect names(tab) == ["School 1", "Husks only", "SCHOOL 3"] and on_show(tab) == "SCHOOL 3"
  expect saved_aviary(tab, place: 2) == before
  tab.click("Done")
  add_school(tab, "Question")
  expect on_show(tab) == "School 2"
}

test "a name is refused with the reason, and the school keeps its own" {
  tab = open_three()
  rename(tab, "School 2", "Husks only")
  before = all_stored(tab)
  for (typed, reason) in [
    ("HUSKS ONLY", "Another school has that name. Capitals don’t count as a difference."),
    ("   ", "A name needs at least one character that isn’t a space."),
    ("abcdefghijklmnopqrstuvwxyzabcde", "A name can have 30 characters at most."),
  ] {
    rename(tab, "School 3", typed)
    expect tab.texts(role(:alert)) == [reason]
    tab.press("escape")
    expect names(tab) == ["School 1", "Husks only", "School 3"] and all_stored(tab) == before
    expect tab.is_focused("Rename School 3")
  }
}
