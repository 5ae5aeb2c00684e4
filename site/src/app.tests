// These run with the real speaker.
import test_tabs { css, open_tab, wait }
import ./views/helpers { open_family, open_school, saved_aviary }

with test_tabs

test "each screen fits a phone" {
  set_time_limit(120s)
  tab = open_tab("/")
  tab.resize(360, 740)
  expect not tab.overflows_horizontally(css("html"))
  tab.click("Teach it to Old Bramble")
  tab.click("Raise the brood")
  expect not tab.overflows_horizontally(css("html"))
  tab.click("Skip")
  tab.click("Show Fig")
  tab.click("Trace syllable 1 of Pip")
  expect not tab.overflows_horizontally(css("html"))
    and tab.bounding_box(css(".trail")).width <= 360.0
}

test "a button has words unless it's a plus, a minus or a cross" {
  tab = open_family()
  tab.click(each("Trace syllable 1 of Pip", "Raise the brood", "Hurry through 10 generations"))
  signs = `[aria-label^="One chick"], [aria-label="Close"]`
  expect not tab.texts(css("button:not({signs})")).has("")
}

test "a save that's damaged gives way to the composer" {
  tab = open_school()
  tab.store(:local, "finch-song-school", `{"aviary":{"book":{"birds":[]}}}`)
  tab.reload()
  expect tab.is_enabled("Teach it to Old Bramble")
}

test "random use never breaks the page" {
  set_time_limit(180s)
  tab = if each(true, false) { open_tab("/") } else { open_family() }
  tab.run_random_steps(60)
}

test "the school goes on when the browser can't save it" {
  tab = open_tab("/")
  tab.click("Teach it to Old Bramble")
  tab.set_storage_full(true)
  tab.click("Husks for Pip")
  tab.click("Raise the brood")
  tab.click("Skip")
  expect tab.has_text(css(".story"), "Generation 1, raised on husks")
}

test "a double click that opens the school doesn't also raise a brood" {
  tab = open_tab("/")
  tab.double_click("Teach it to Old Bramble")
  wait(30s)
  expect tab.is_visible("Generation 1")
}

test "a tab that slept through another's school doesn't replace it" {
  saved = open_family().stored(:local, "finch-song-school")
  tab = open_tab("/", browser: "sleepy")
  tab.store(:local, "finch-song-school", saved, is_heard: false)
  tab.click("Teach it to Old Bramble")
  expect tab.is_visible("Generation 3")
}

test "a tab that slept through another's brood doesn't undo it" {
  tab = open_family()
  earlier = tab.stored(:local, "finch-song-school")
  tab.click("Raise the brood")
  tab.click("Skip")
  grown = saved_aviary(tab).book.birds

  sleepy = open_tab("/", browser: "sleepy")
  sleepy.store(:local, "finch-song-school", earlier)
  expect sleepy.is_visible("Generation 3")
  sleepy.store(
    :local,
    "finch-song-school",
    tab.stored(:local, "finch-song-school"),
    is_heard: false,
  )
  (button, birds) = each(("One chick more", 5), ("Hurry through 10 generations", 6))
  sleepy.click(button)
  after = saved_aviary(sleepy).book.birds
  expect after.size == birds and after[..5] == grown
}
