// A tab that was frozen doesn't hear what another saves meanwhile, and mustn't undo it.
//
// A test's tabs always hear each other. So the other tab is in a browser of its own, and its save
// is then slipped into this one.
import test_tabs { BrowserTab, css, open_tab, role, wait }
import ../state/speaker { Speaker }
import ./helpers/fixtures {
  open_family, open_school, open_three, open_two, open_with_brood_waiting,
}
import ./helpers/keeper { add_school, on_show, open_shelf, raise, release, rename, shelved }
import ./helpers/listening { FakeSpeaker, played }
import ./helpers/saves { key_of, open_copy, saved_aviary, saved_text }

with test_tabs, Speaker = FakeSpeaker {}

fn store_unheard(tab: BrowserTab, text: Text?, place: Int = 1) {
  tab.store(:local, key_of(place), text, is_heard: false)
}

// Another tab makes this change to the first school on the shelf.
fn sleep_through(tab: BrowserTab, change: fn(BrowserTab)) {
  other = open_copy(tab)
  change(other)
  store_unheard(tab, saved_text(other))
}

fn sleep_through_any_change(tab: BrowserTab) {
  sleep_through(tab, other => match each(0..5) {
    0 => other.click("Hush")
    1 => other.click("Husks for Pip")
    2 => other.click("One chick more")
    3 => raise(other, 1)
    else => {
      release(other)
      other.click("Question")
      other.click("Teach it to Old Bramble")
    }
  })
}

test "a tab that slept through another's school doesn't replace it" {
  saved = saved_text(open_family())
  tab = open_tab("/", browser: "sleepy")
  store_unheard(tab, saved)
  tab.click("Teach it to Old Bramble")
  expect tab.is_visible("Generation 3")
}

test "a tab that slept through another's brood doesn't undo it" {
  tab = open_family()
  expect tab.is_visible("Generation 3")
  sleep_through(tab, other => raise(other, 1))
  grown = saved_aviary(tab).book.birds
  (button, birds) = each(("One chick more", 5), ("Hurry through 10 generations", 6))
  tab.click(button)
  after = saved_aviary(tab).book.birds
  expect after.size == birds and after[..5] == grown
}

test "a tab that slept through a change of school goes on with the one that it shows" {
  tab = open_two()
  family = saved_aviary(tab)
  tab.store(:local, "finch-song-shown", "0", is_heard: false)
  raise(tab, 1)
  release(tab)
  expect saved_aviary(tab) == family and shelved(tab) == ["School 1 Newest generation: 2"]
}

test "a tab that slept through a new school takes neither its place nor its name" {
  second = saved_text(open_two(), place: 2)
  tab = open_tab("/", browser: "sleepy")
  tab.click("Teach it to Old Bramble")
  store_unheard(tab, second, place: 2)
  add_school(tab, "Question")
  expect on_show(tab) == "School 3" and saved_text(tab, place: 2) == second
}

test "a tab that slept through its school's release doesn't change the one that took its place" {
  tab = open_school()
  sleep_through(tab, other => {
    release(other)
    other.click("Teach it to Old Bramble")
  })

  successor = saved_text(tab)
  tab.click(each("Hush", "Husks for Pip", "Hurry through 10 generations"))
  wait(30s)
  expect saved_text(tab) == successor
}

test "two tabs can't give two schools one name, even if one of them was asleep" {
  tab = open_three()
  other = open_copy(tab)
  open_shelf(other)
  rename(other, "School 1", "Husks")
  tab.store(:local, key_of(1), saved_text(other), is_heard: each(true, false))
  rename(tab, "School 2", "husks")
  expect tab.has_text(role(:alert), "Another school has that name.")
}

test "a tab that slept through a change releases the birds only once it has shown them" {
  tab = open_school()
  sleep_through_any_change(tab)
  changed = saved_text(tab)
  release(tab)
  expect saved_text(tab) == changed
  expect tab.is_visible("Another tab has changed the aviary, so no bird was released.")
  release(tab)
  expect tab.is_visible("Teach it to Old Bramble")
}

test "a chick isn't left with a song other than the one that it was heard to settle on" {
  tab = open_school()
  awake = saved_text(tab)
  tab.click("Hush")
  store_unheard(tab, awake)
  tab.click("Raise the brood")
  wait(30s)
  settled = played().filter(cue => cue.spot.bird == 1 and cue.voice == :grown)
  expect settled.size == 3
  kept = saved_aviary(tab).book.birds.get(1)?.sounds()
  expect kept is none or kept == settled.map(cue => cue.sound)
}

test "a lesson raises nobody if its tab slept through a change, before it or during it" {
  tab = open_school()
  has_begun = each(false, true)
  if has_begun { tab.click("Raise the brood") }
  sleep_through_any_change(tab)
  changed = saved_aviary(tab)
  if not has_begun { tab.click("Raise the brood") }
  tab.click("Skip")
  expect saved_aviary(tab) == changed

  // It has caught up, so the next lesson counts.
  raise(tab, 1)
  expect saved_aviary(tab).book.latest_generation() == changed.book.latest_generation() + 1
}

test "tending a bird doesn't hide from a lesson the change that its tab slept through" {
  set_time_limit(120s)
  tab = open_school()
  tab.click("Raise the brood")
  sleep_through_any_change(tab)
  changed = saved_aviary(tab)
  tab.click("Grubs for Tansy")
  expect tab.count(css(".classroom")) == 0
  wait(30s)
  expect saved_aviary(tab).book == changed.book
}

test "unsaved changes don't replace a save that their tab slept through" {
  tab = open_with_brood_waiting()
  tab.set_storage_full(false)
  sleep_through(tab, other => other.click("Hush"))
  hushed = saved_text(tab)
  tab.click("Husks for Pip")
  expect saved_text(tab) == hushed
  expect tab.is_visible("Another tab changed School 1, so this tab’s unsaved changes were dropped.")
}
