// What becomes of a change, or a new school, that the browser has no room for.
import json
import random { Rng }
import test_tabs { BrowserTab, css, open_tab, wait }
import ../rules/progress { School }
import ../state/speaker { Speaker }
import ./helpers/fixtures { open_school, open_two, open_with_brood_waiting }
import ./helpers/keeper {
  branch, brood_heading, expect_no_more_schools, foods, name_on_card, notes, on_shelf, on_show,
  open_shelf, raise, release, rename, shelved,
}
import ./helpers/listening { FakeSpeaker }
import ./helpers/saves { all_stored, key_of, open_save, saved_aviary, saved_text }

with test_tabs, Speaker = FakeSpeaker {}

// How many characters Chromium keeps for a site, less a few for a key that Stet keeps to itself.
const quota = 5 * 1024 * 1024 - 200

const mark = "School 1 is unsaved: this browser has no room."
const no_room = "This browser has no room for another school."
const dropped = "Another tab changed School 1, so this tab’s unsaved changes were dropped."

// Unlike `set_storage_full`, this still lets a save shrink, or take the room that another gave up.
fn fill(tab: BrowserTab) {
  used = all_stored(tab).sum(((key, text)) => key.size + (text?.size else 0))
  tab.store(:local, "filler", "x".repeat(quota - used - "filler".size))
}

fn free(tab: BrowserTab) { tab.store(:local, "filler", none) }

fn free_some(tab: BrowserTab, characters: Size) {
  filler = tab.stored(:local, "filler") else panic("the browser has been filled")
  tab.store(:local, "filler", filler[characters..])
}

fn marks(tab: BrowserTab) -> List<Text> { tab.texts(css(".unsaved p")) }

fn dismiss_messages(tab: BrowserTab) {
  while tab.count(css(".toast button")) > 0 {
    tab.press_in(css(".toast:first-child button"), "enter")
  }
}

// Every syllable in the songlines, as it's drawn and described.
fn songs(tab: BrowserTab) -> List<Text> { tab.texts(css(".singer, .knot, .song .tile")) }

test "the school goes on when the browser can't save it" {
  tab = open_tab("/")
  tab.click("Teach it to Old Bramble")
  tab.set_storage_full(true)
  tab.click("Husks for Pip")
  raise(tab, 1)
  expect tab.has_text(css(".story"), "Generation 1, raised on husks")
}

test "a change during a lesson counts even if the browser can't save it" {
  tab = open_school()
  tab.set_storage_full(true)
  tab.click("Raise the brood")
  tab.click("Husks for Pip")
  tab.click("Skip")
  expect tab.has_text(css(".story"), "Generation 1, raised on millet")
  expect tab.attribute("Husks for Fig", "aria-pressed") == "true"
}

test "a tab's own broods don't stop it from starting over, even if they couldn't be saved" {
  tab = open_school()
  tab.set_storage_full(each(false, true))
  tab.click("Hurry through 10 generations")
  tab.click("Start over")
  wait(5s)
  tab.click("Release them")
  wait(5s)
  expect tab.is_visible("Teach it to Old Bramble")
}

test "the composer says once that it can't save, and goes on" {
  tab = open_tab("/")
  tab.set_storage_full(true)
  tab.click("Add chirp")
  tab.click("Add trill")
  expect notes(tab).size == 8
  expect tab.screen().split_text("Your song couldn’t be saved").list().size == 2
}

test "a song that couldn't be saved is saved by showing a school, once there's room" {
  set_time_limit(120s)
  tab = open_school()
  on_shelf(tab, "New school")
  fill(tab)
  for button in ["Add chirp", "Add trill"] { tab.press_in(button, "enter") }
  expect tab.is_visible("Your song couldn’t be saved on this device.")
  free(tab)
  on_shelf(tab, "Show School 1")
  tab.reload()
  on_shelf(tab, "New school")
  expect notes(tab).size == 8 and notes(tab)[6..] == ["B♭6 90 ms", "B♭6 300 ms"]
}

test "broods that couldn't be saved are still there after a look at another school" {
  tab = open_two()
  tab.set_storage_full(true)
  raise(tab, 1)
  on_shelf(tab, "Show School 1")
  expect on_show(tab) == "School 1"
  on_shelf(tab, "Show School 2")
  tab.set_storage_full(false)
  raise(tab, 1)
  expect saved_aviary(tab, place: 2).book.latest_generation() == 2
}

test "a school says that it's unsaved until releasing another makes room for it" {
  set_time_limit(120s)
  tab = open_school()
  raise(tab, 3)
  branch(tab, 3)
  on_shelf(tab, "Show School 1")
  fill(tab)
  raise(tab, 1)
  dismiss_messages(tab)
  raise(tab, 1)
  wait(30s)
  expect marks(tab) == [mark] and saved_aviary(tab).book.latest_generation() == 3
  raised = songs(tab)

  on_shelf(tab, "Show School 2")
  release(tab)
  expect saved_aviary(tab).book.latest_generation() == 5
  on_shelf(tab, "Show School 1")
  expect marks(tab) == []
  tab.reload()
  expect shelved(tab) == ["School 1 Newest generation: 5"] and songs(tab) == raised
}

test "another tab's save wins over unsaved changes, and this tab saves as usual afterwards" {
  set_time_limit(120s)
  tab = open_school()
  raise(tab, 3)
  fill(tab)
  raise(tab, 1)
  other = open_tab("/")
  expect shelved(other) == ["School 1 Newest generation: 3"]
  other.press_in("Hear Basil", "enter")
  other.press_in("Hush", "enter")
  wait(30s)
  expect shelved(tab) == ["School 1 Newest generation: 3"]
  expect tab.is_visible(dropped) and marks(tab) == []
  tab.press_in("Hear Basil", "enter")
  expect tab.is_visible("Wake")

  free(tab)
  raise(tab, 1)
  expect shelved(other) == ["School 1 Newest generation: 4"]
  other.reload()
  expect shelved(other) == ["School 1 Newest generation: 4"]

  release(tab)
  tab.press_in("Waterfall", "enter")
  tab.press_in("Teach it to Old Bramble", "enter")
  raise(tab, 1)
  tab.reload()
  expect shelved(tab) == ["School 1 Newest generation: 1"]
  expect saved_aviary(tab).book.birds[0].song.size == 7
}

// Each brood needs about 2,900 characters.
test "where there's room for only one school's changes, the one on show gets it" {
  set_time_limit(120s)
  tab = open_school()
  branch(tab, 0)
  fill(tab)
  for name in ["School 1", "School 2"] {
    on_shelf(tab, "Show {name}")
    raise(tab, 1)
    expect marks(tab) == ["{name} is unsaved: this browser has no room."]
  }

  free_some(tab, 4000)
  expect name_on_card(tab) == "Pip"
  tab.press_in("Hush", "enter")
  expect marks(tab) == [] and shelved(tab).map(it => it.contains("Unsaved")) == [true, false]
  tab.reload()
  expect shelved(tab) == [
    "School 1 Newest generation: 0",
    "School 2 Newest generation: 1 Branched from School 1 at generation 0.",
  ]
}

test "a school that's changed back to what's stored is no longer unsaved" {
  tab = open_school()
  tab.set_storage_full(true)
  open_shelf(tab)
  rename(tab, "School 1", "The husks experiment")
  expect marks(tab) == ["The husks experiment is unsaved: this browser has no room."]
  rename(tab, "The husks experiment", "School 1")
  expect marks(tab) == []
}

test "a school that another tab opens wins the place of a first one that was never saved" {
  set_time_limit(120s)
  tab = open_tab("/")
  fill(tab)
  tab.click("Teach it to Old Bramble")
  expect marks(tab) == [mark]
  free(tab)
  other = open_tab("/")
  other.press_in("Waterfall", "enter")
  other.press_in("Teach it to Old Bramble", "enter")
  expect name_on_card(tab) == "Old Bramble" and tab.count(css(".song .tile")) == 7
  expect marks(tab) == [] and tab.is_visible(dropped)
  expect shelved(tab) == ["School 1 Newest generation: 0"]
}

test "a first school opens in a full browser, and is saved by the first change that has room" {
  set_time_limit(120s)
  tab = open_tab("/")
  fill(tab)
  tab.click("Teach it to Old Bramble")
  expect marks(tab) == [mark]
  raise(tab, 1)
  free(tab)
  expect marks(tab) == [mark]
  tab.press_in("Hush", "enter")
  expect marks(tab) == []
  tab.reload()
  expect shelved(tab) == ["School 1 Newest generation: 1"]
  expect name_on_card(tab) == "Pip" and tab.is_visible("Wake")
}

test "with no room, a second school is refused and nothing changes" {
  tab = open_school()
  button = each("New school", "Teach it to Old Bramble")
  if button != "New school" { on_shelf(tab, "New school") }
  before = (all_stored(tab), shelved(tab), on_show(tab))
  tab.set_storage_full(true)
  if button == "New school" { open_shelf(tab) }
  tab.click(button)
  expect tab.is_visible(no_room)
  tab.press("escape")
  expect (all_stored(tab), shelved(tab), on_show(tab)) == before
}

test "with five schools and no room, a branch and a new school are refused, and nothing changes" {
  set_time_limit(120s)
  tab = open_school()
  for _ in 0..4 { branch(tab, 0) }
  expect shelved(tab).size == 5
  tab.set_storage_full(true)
  expect_no_more_schools(tab, no_room)
}

test "however the shelf came to be as it is, a school is refused for room just if it isn't empty" {
  set_time_limit(120s)
  (opened, released) = each((0, 0), (1, 0), (1, 1), (2, 1), (2, 2))
  is_full_from_start = opened < 2 and each(false, true)
  tab = open_tab("/")
  tab.set_storage_full(is_full_from_start)
  if opened > 0 { tab.press_in("Teach it to Old Bramble", "enter") }
  if opened > 1 { branch(tab, 0) }
  tab.set_storage_full(true)
  for number in 1..=released {
    if on_show(tab) != "School {number}" { on_shelf(tab, "Show School {number}") }
    release(tab)
  }

  before = shelved(tab)
  expect before.size == opened - released
  on_shelf(tab, "New school")
  expect tab.is_visible(no_room) != before.is_empty()
  tab.press("escape")
  if on_show(tab) is none {
    tab.press_in("Teach it to Old Bramble", "enter")
  } else {
    branch(tab, 0)
  }

  if before.is_empty() { expect marks(tab) == [mark] } else { expect shelved(tab) == before }
  expect tab.has_text(css("body"), "no room for another school") != before.is_empty()
}

test "a school that isn't on show is marked on the shelf, and when it's compared" {
  tab = open_with_brood_waiting()
  expect marks(tab) == []
  expect shelved(tab)[0] == "School 1 Newest generation: 1 Unsaved: a reload would lose changes."
  on_shelf(tab, "Compare with School 1")
  expect marks(tab) == [mark]
}

test "a change to another school or to the song, or a release in another tab, saves what's waiting" {
  tab = open_with_brood_waiting()
  way = each(0..3)
  if way == 1 { release(tab) }
  tab.set_storage_full(false)
  expect saved_aviary(tab).book.latest_generation() == 0
  match way {
    0 => tab.click("Hush")
    1 => tab.click("Add chirp")
    else => tab.store(:local, key_of(2), none)
  }

  expect saved_aviary(tab).book.latest_generation() == 1
}

test "a save that can't be read outlasts a new school whose room doesn't stretch to a copy of it" {
  set_time_limit(120s)
  damaged = "x".repeat(3_000_000)
  tab = open_save(damaged)
  tab.click("Teach it to Old Bramble")
  expect marks(tab) == [mark]
  release(tab)
  expect marks(tab) == [] and tab.is_visible("Download it")
  expect saved_text(tab) == damaged
}

// A school's name, newest generation and chicks' food, which are all that the deeds below change.
data Look { name: Text, generation: Int, food: List<Text> }

fn stored_looks(tab: BrowserTab) -> List<Look> {
  all_stored(tab).filter_map(((_, text)) => {
    saved = try json.try_decode<School>(try text)
    aviary = try saved.aviary
    food = aviary.chicks.map(chick => "{chick.food.label}")
    Look { name: saved.plaque.name, generation: aviary.book.latest_generation(), food }
  })
}

// The school on show is marked just if it isn't as it's stored, and the shelf lists every stored
// school as it is, unless it says otherwise. Gives how many schools the shelf calls unsaved.
fn expect_truth(tab: BrowserTab) -> Int {
  stored = stored_looks(tab)
  if on_show(tab) is some(name) {
    (heading, food) = (brood_heading(tab), foods(tab))
    is_stored = stored.any(look => {
      (look.name, "Generation {look.generation + 1}", look.food) == (name, heading, food)
    })

    expect marks(tab).any(it => it.starts_with("{name} is unsaved")) != is_stored
  }

  entries = shelved(tab)
  lines = stored.map(look => "{look.name} Newest generation: {look.generation}")
  for entry in entries {
    expect entry.contains("Unsaved") or lines.any(line => entry.starts_with(line))
  }

  expect stored.all(look => entries.any(entry => entry.starts_with(look.name)))
  entries.count(entry => entry.contains("Unsaved"))
}

type Deed = feed | grow | branch | show | release | reload | fill_or_free

fn do_deed(tab: BrowserTab, deed: Deed, edit rng: Rng) {
  shown = on_show(tab) else return tab.press_in("Teach it to Old Bramble", "enter")
  others = stored_looks(tab).filter(look => look.name != shown)
  match deed {
    :feed => tab.press_in(css(".pupil:first-child .food :nth-child({rng.between(1, 3)})"), "enter")
    :grow => raise(tab, 1)
    :branch => if others.size < 2 { branch(tab, 0) }
    :show => if not others.is_empty() {
      on_shelf(tab, "Show {others[rng.below(others.size)].name}")
    }
    :release => release(tab)
    :reload => tab.reload()
    :fill_or_free => {}
  }
}

test "whatever two tabs do as room comes and goes, each shows what's stored or says that it isn't" {
  set_time_limit(180s)
  tabs = [open_school(), open_tab("/")]
  deeds = Deed.all.list() + [:feed, :feed, :grow, :grow, :branch]
  var rng = random.new(each(1, 2)), is_full = false, times_unsaved = 0
  for _ in 0..100 {
    (tab, deed) = (tabs[rng.below(2)], deeds[rng.below(deeds.size)])
    if deed == :fill_or_free {
      is_full = not is_full
      tab.set_storage_full(is_full)
    }

    do_deed(tab, deed, edit rng)
    for it in tabs {
      unsaved = expect_truth(it)
      times_unsaved += unsaved

      // With room, one change saves all that was waiting.
      if it == tab and not is_full and deed is :feed | :grow | :release { expect unsaved == 0 }
    }
  }

  expect times_unsaved >= 10
}
