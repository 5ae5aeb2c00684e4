// On a phone, a finger has to be able to scroll the composer without changing the song.
import test_tabs { BrowserTab, css, open_blank_tab }
import ./state/speaker { Speaker }
import ./views/helpers { FakeSpeaker }

with test_tabs, Speaker = FakeSpeaker {}

const card = ".notes li:nth-child(2)"

fn open_phone(width: Int) -> BrowserTab {
  tab = open_blank_tab()
  tab.add_touch_screen()
  tab.resize(width, 700)
  tab.visit("/")
  tab
}

fn notes(tab: BrowserTab) -> List<Text> { tab.texts(css(".note p")) }

// From the card's top left corner.
data Point { x: F64, y: F64 }

// The point that's this share of the way across a part of the card, and halfway down it.
fn point_on(tab: BrowserTab, part: Str, across: F64 = 0.5) -> Point {
  (outer, inner) = (tab.bounding_box(css(card)), tab.bounding_box(css("{card} {part}")))
  Point { x: inner.x + inner.width * across - outer.x, y: inner.y + inner.height / 2.0 - outer.y }
}

// Gives how far the page scrolled down. The card begins near the middle of the window.
fn swipe(tab: BrowserTab, from: Point, right: F64, down: F64) -> F64 {
  tab.scroll_by(css(card), 0.0, tab.bounding_box(css(card)).y - 300.0)
  tab.finger_down(css(card), from.x, from.y)
  top = tab.bounding_box(css("main")).y
  tab.finger_move(css(card), from.x + right, from.y + down)
  tab.finger_up()
  top - tab.bounding_box(css("main")).y
}

test "a swipe up from below a syllable, or from its length, scrolls the page and changes nothing" {
  set_time_limit(120s)
  tab = open_phone(390)
  middle = point_on(tab, ".stroke")
  for from in [
    Point { ..middle, y: middle.y + 70.0 },
    point_on(tab, ".note > input", across: 0.95),
  ] {
    expect swipe(tab, from, 0.0, -120.0) > 50.0 and notes(tab)[1] == "C7 90 ms"
  }

  tab.reload()
  expect notes(tab)[1] == "C7 90 ms"

  // At this width, a semitone is drawn 3.4 pixels high.
  expect swipe(tab, middle, 0.0, -17.0) == 0.0 and notes(tab)[1] == "F7 90 ms"
}
