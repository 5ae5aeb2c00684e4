// What becomes of the changes that the browser has no room for.
import test_tabs { BrowserTab, css, open_tab, wait }
import ./state/speaker { Speaker }
import ./views/helpers {
  FakeSpeaker, all_stored, branch, on_shelf, open_school, raise, saved_aviary, shelved,
}

with test_tabs, Speaker = FakeSpeaker {}

// How many characters Chromium keeps for a site, less a few for a key that Stet keeps to itself.
const quota = 5 * 1024 * 1024 - 200

const mark = "School 1 is unsaved: this browser has no room."
const dropped = "Another tab changed School 1, so this tab’s unsaved changes were dropped."

// Unlike `set_storage_full`, this still lets a save shrink, or take the room that another gave up.
fn fill(tab: BrowserTab) {
  used = all_stored(tab).sum(((key, text)) => key.size + (text?.size else 0))
  tab.store(:local, "filler", "x".repeat(quota - used - "filler".size))
}

fn free(tab: BrowserTab) { tab.store(:local, "filler", none) }

fn marks(tab: BrowserTab) -> List<Text> { tab.texts(css(".unsaved p")) }

fn dismiss_messages(tab: BrowserTab) {
  while tab.count(css(".toast button")) > 0 {
    tab.press_in(css(".toast:first-child button"), "enter")
  }
}

fn release(tab: BrowserTab) {
  tab.press_in("Start over", "enter")
  tab.press_in("Release them", "enter")
}

// Every syllable in the songlines, as it's drawn and described.
fn songs(tab: BrowserTab) -> List<Text> { tab.texts(css(".singer, .knot, .song .tile")) }

test "a school says that it's unsaved until releasing another makes room for it" {
  set_time_limit(120s)
  tab = open_school()
  raise(tab, 3)
  branch(tab, 3)
  on_shelf(tab, "Show School 1")
  fill(tab)
  raise(tab, 1)
  dismiss_messages(tab)
  raise(tab, 1)
  wait(30s)
  expect marks(tab) == [mark] and saved_aviary(tab).book.latest_generation() == 3
  raised = songs(tab)

  on_shelf(tab, "Show School 2")
  release(tab)
  expect saved_aviary(tab).book.latest_generation() == 5
  on_shelf(tab, "Show School 1")
  expect marks(tab) == []
  tab.reload()
  expect shelved(tab) == ["School 1 Newest generation: 5"] and songs(tab) == raised
}

test "another tab's save wins over unsaved changes, and this tab saves as usual afterwards" {
  set_time_limit(120s)
  tab = open_school()
  raise(tab, 3)
  fill(tab)
  raise(tab, 1)
  other = open_tab("/")
  expect shelved(other) == ["School 1 Newest generation: 3"]
  other.press_in("Hear Basil", "enter")
  other.press_in("Hush", "enter")
  wait(30s)
  expect shelved(tab) == ["School 1 Newest generation: 3"]
  expect tab.is_visible(dropped) and marks(tab) == []
  tab.press_in("Hear Basil", "enter")
  expect tab.is_visible("Wake")

  free(tab)
  raise(tab, 1)
  expect shelved(other) == ["School 1 Newest generation: 4"]
  other.reload()
  expect shelved(other) == ["School 1 Newest generation: 4"]

  release(tab)
  tab.press_in("Waterfall", "enter")
  tab.press_in("Teach it to Old Bramble", "enter")
  raise(tab, 1)
  tab.reload()
  expect shelved(tab) == ["School 1 Newest generation: 1"]
  expect saved_aviary(tab).book.birds[0].song.size == 7
}
