// What can't be undone must apply only to the aviary that the keeper was looking at.
import test_tabs { BrowserTab, open_tab, wait }
import ./state/speaker { Speaker }
import ./views/helpers { FakeSpeaker, open_school, saved_aviary }

with test_tabs, Speaker = FakeSpeaker {}

test "a question that's left open doesn't release birds that another tab has raised since" {
  (tab, other) = (open_school(), open_tab("/"))
  tab.click("Start over")
  expect tab.is_visible("Release them")
  other.click("Hurry through 10 generations")
  wait(30s)
  if tab.is_visible("Release them") { tab.click("Release them") }
  expect other.is_visible("Generation 11")
}
