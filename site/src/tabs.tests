// What can't be undone must apply only to the aviary that the keeper was looking at.
import test_tabs { css, open_tab, wait }
import ./state/speaker { Speaker }
import ./tests/helpers/fixtures { open_school }
import ./tests/helpers/listening { FakeSpeaker }
import ./tests/helpers/saves { saved_aviary }

with test_tabs, Speaker = FakeSpeaker {}

test "a question that's left open doesn't release birds that another tab has raised since" {
  (tab, other) = (open_school(), open_tab("/"))
  tab.click("Start over")
  expect tab.is_visible("Release them")
  other.click("Hurry through 10 generations")
  wait(30s)
  if tab.is_visible("Release them") { tab.click("Release them") }
  expect other.is_visible("Generation 11")
}

test "a change in one tab cuts short another's lesson, even if both tabs are tending" {
  (tab, other) = (open_school(), open_tab("/"))
  tab.click("Raise the brood")
  other.click("Raise the brood")
  tab.click("Husks for Pip")
  expect tab.count(css(".classroom")) == 1 and other.count(css(".classroom")) == 0
  other.click("Grubs for Moss")
  expect tab.count(css(".classroom")) == 0
  wait(30s)
  expect saved_aviary(tab).book.birds.size == 1
  expect saved_aviary(tab).chicks.map(chick => chick.food) == [:husks, :millet, :grubs, :millet]
}
