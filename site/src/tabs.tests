// What can't be undone must apply only to the aviary that the keeper was looking at.
import test_tabs { BrowserTab, css, open_tab, wait }
import ./state/speaker { Speaker }
import ./tests/helpers/keeper { open_school, raise, release }
import ./tests/helpers/listening { FakeSpeaker, played }
import ./tests/helpers/saves { saved_aviary }

with test_tabs, Speaker = FakeSpeaker {}

test "a question that's left open doesn't release birds that another tab has raised since" {
  (tab, other) = (open_school(), open_tab("/"))
  tab.click("Start over")
  expect tab.is_visible("Release them")
  other.click("Hurry through 10 generations")
  wait(30s)
  if tab.is_visible("Release them") { tab.click("Release them") }
  expect other.is_visible("Generation 11")
}

const key = "finch-song-school"

// Changes the aviary elsewhere while this tab is frozen, so that it doesn't hear of the save.
fn change_unheard(tab: BrowserTab) {
  other = open_tab("/", browser: "elsewhere")
  other.store(:local, key, tab.stored(:local, key))
  buttons: List<Text> = each(
    ["Hush"],
    ["Husks for Pip"],
    ["One chick more"],
    ["Raise the brood", "Skip"],
    ["Start over", "Release them", "Question", "Teach it to Old Bramble"],
  )

  for button in buttons { other.click(button) }
  tab.store(:local, key, other.stored(:local, key), is_heard: false)
}

test "a tab that slept through a change releases the birds only once it has shown them" {
  tab = open_school()
  change_unheard(tab)
  changed = tab.stored(:local, key)
  release(tab)
  expect tab.stored(:local, key) == changed
  expect tab.is_visible("Another tab has changed the aviary, so no bird was released.")
  release(tab)
  expect tab.is_visible("Teach it to Old Bramble")
}

test "a tab's own broods don't stop it from starting over, even if they couldn't be saved" {
  tab = open_school()
  tab.set_storage_full(each(false, true))
  tab.click("Hurry through 10 generations")
  tab.click("Start over")
  wait(5s)
  tab.click("Release them")
  wait(5s)
  expect tab.is_visible("Teach it to Old Bramble")
}

test "a chick isn't left with a song other than the one that it was heard to settle on" {
  tab = open_school()
  awake = tab.stored(:local, key)
  tab.click("Hush")
  tab.store(:local, key, awake, is_heard: false)
  tab.click("Raise the brood")
  wait(30s)
  settled = played().filter(cue => cue.spot.bird == 1 and cue.voice == :grown)
  expect settled.size == 3
  kept = saved_aviary(tab).book.birds.get(1)?.sounds()
  expect kept is none or kept == settled.map(cue => cue.sound)
}

test "a lesson raises nobody if its tab slept through a change, before it or during it" {
  tab = open_school()
  has_begun = each(false, true)
  if has_begun { tab.click("Raise the brood") }
  change_unheard(tab)
  changed = saved_aviary(tab)
  if not has_begun { tab.click("Raise the brood") }
  tab.click("Skip")
  expect saved_aviary(tab) == changed

  // It has caught up, so the next lesson counts.
  raise(tab, 1)
  expect saved_aviary(tab).book.latest_generation() == changed.book.latest_generation() + 1
}

test "a change in one tab cuts short another's lesson, even if both tabs are tending" {
  (tab, other) = (open_school(), open_tab("/"))
  tab.click("Raise the brood")
  other.click("Raise the brood")
  tab.click("Husks for Pip")
  expect tab.count(css(".classroom")) == 1 and other.count(css(".classroom")) == 0
  other.click("Grubs for Moss")
  expect tab.count(css(".classroom")) == 0
  wait(30s)
  expect saved_aviary(tab).book.birds.size == 1
  expect saved_aviary(tab).chicks.map(chick => chick.food) == [:husks, :millet, :grubs, :millet]
}

test "tending a bird doesn't hide from a lesson the change that its tab slept through" {
  set_time_limit(120s)
  tab = open_school()
  tab.click("Raise the brood")
  change_unheard(tab)
  changed = saved_aviary(tab)
  tab.click("Grubs for Tansy")
  expect tab.count(css(".classroom")) == 0
  wait(30s)
  expect saved_aviary(tab).book == changed.book
}
