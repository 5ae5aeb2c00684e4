// On a phone, a finger has to be able to scroll the composer without changing the song.
import test_tabs { BrowserTab, css, open_blank_tab }
import ../state/speaker { Speaker }
import ../tests/helpers/keeper { notes }
import ../tests/helpers/listening { FakeSpeaker }

with test_tabs, Speaker = FakeSpeaker {}

const card = ".notes li:nth-child(2)"

fn open_phone(width: Int) -> BrowserTab {
  tab = open_blank_tab()
  tab.add_touch_screen()
  tab.resize(width, 700)
  tab.visit("/")
  tab
}

// From the card's top left corner.
data Point { x: F64, y: F64 }

// The point that's this share of the way across a part of the card, and halfway down it.
fn point_on(tab: BrowserTab, part: Str, across: F64 = 0.5) -> Point {
  (outer, inner) = (tab.bounding_box(css(card)), tab.bounding_box(css("{card} {part}")))
  Point { x: inner.x + inner.width * across - outer.x, y: inner.y + inner.height / 2.0 - outer.y }
}

// Gives how far the page scrolled down. The card begins near the middle of the window.
fn swipe(tab: BrowserTab, from: Point, right: F64, down: F64) -> F64 {
  tab.scroll_by(css(card), 0.0, tab.bounding_box(css(card)).y - 300.0)
  tab.finger_down(css(card), from.x, from.y)
  top = tab.bounding_box(css("main")).y
  tab.finger_move(css(card), from.x + right, from.y + down)
  tab.finger_up()
  top - tab.bounding_box(css("main")).y
}

test "a swipe up from below a syllable, or from its length, scrolls the page and changes nothing" {
  set_time_limit(120s)
  tab = open_phone(390)
  middle = point_on(tab, ".stroke")
  for from in [
    Point { ..middle, y: middle.y + 70.0 },
    point_on(tab, ".note > input", across: 0.95),
  ] {
    expect swipe(tab, from, 0.0, -120.0) > 50.0 and notes(tab)[1] == "C7 90 ms"
  }

  tab.reload()
  expect notes(tab)[1] == "C7 90 ms"

  // At this width, a semitone is drawn 3.4 pixels high.
  expect swipe(tab, middle, 0.0, -17.0) == 0.0 and notes(tab)[1] == "F7 90 ms"
}

test "anywhere on a card, a swipe up or down either tunes the syllable that it's on, or scrolls" {
  set_time_limit(180s)
  (width, semitones) = each((390, 24), (320, 33), (700, 3))
  tab = open_phone(width)
  tab.type("Pitch of syllable 2", "{semitones}")
  (song, middle) = (notes(tab), point_on(tab, ".stroke").y)
  edges = [-24.0, -20.0, 20.0, 24.0].map(offset => middle + offset)

  // The handle and the cross are above these.
  for i, y in (edges + List.filled_by(7, row => 32.0 + 29.0 * F64(row))).filter(y => y >= 32.0) {
    from = Point { x: point_on(tab, ".lane", across: [0.5, 0.1, 0.9][i % 3]).x, y }
    if (y - middle).abs() <= 22.0 {
      is_high = semitones > 18
      expect swipe(tab, from, 10.0, if is_high { 60.0 } else { -60.0 }) == 0.0
      tuned = tab.value("Pitch of syllable 2").to_int() else panic("a slider holds a number")
      expect if is_high { tuned < semitones } else { tuned > semitones }
      tab.type("Pitch of syllable 2", "{semitones}")
    } else {
      down = [60.0, -60.0][i % 2]
      expect swipe(tab, from, 10.0, down) * down < 0.0
    }

    expect notes(tab) == song
  }
}

test "a finger tunes a syllable no higher than A7 and no lower than E♭5" {
  set_time_limit(120s)
  tab = open_phone(390)
  for (down, note) in [(-200.0, "A7 90 ms"), (200.0, "E♭5 90 ms")] {
    expect swipe(tab, point_on(tab, ".stroke"), 0.0, down) == 0.0 and notes(tab)[1] == note
  }
}

test "a finger still sets a length by a sideways drag, taps either slider, and reorders by the handle" {
  set_time_limit(120s)
  tab = open_phone(390)
  from = point_on(tab, ".note > input", across: 0.2)
  expect swipe(tab, from, 70.0, -15.0) == 0.0 and notes(tab)[1] == "C7 360 ms"
  expect swipe(tab, Point { ..from, x: from.x + 45.0 }, -25.0, 0.0) == 0.0
  expect notes(tab)[1] == "C7 210 ms"
  _ = swipe(tab, point_on(tab, ".note > input", across: 0.05), 0.0, 0.0)
  _ = swipe(tab, Point { ..from, y: 26.0 + 145.0 }, 0.0, 0.0)
  expect notes(tab)[1] == "E♭5 60 ms"
  _ = swipe(tab, point_on(tab, "> button"), -88.0, 0.0)
  expect notes(tab)[..2] == ["E♭5 60 ms", "E7 90 ms"]
}
