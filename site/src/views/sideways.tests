// Whatever scrolls sideways has a sign on each side that has more to see.
import test_tabs { BrowserTab, css, open_tab, wait }
import ../state/speaker { Speaker }
import ../tests/helpers/fixtures { open_family }
import ../tests/helpers/keeper { raise }
import ../tests/helpers/listening { FakeSpeaker }

with test_tabs, Speaker = FakeSpeaker {}

// Whether the box has a sign on its left, and on its right.
fn signs(tab: BrowserTab, box: Str) -> (Bool, Bool) {
  (tab.is_visible(css("{box} ~ .more.left")), tab.is_visible(css("{box} ~ .more.right")))
}

fn raise_on_phone(broods: Int) -> BrowserTab {
  tab = open_tab("/")
  tab.resize(390, 800)
  tab.click("Teach it to Old Bramble")
  raise(tab, broods)
  tab
}

test "on a phone, the aviary and the songlines show where there's more" {
  set_time_limit(120s)
  tab = raise_on_phone(3)
  expect signs(tab, ".scene") == (true, true) and signs(tab, ".cloth") == (false, true)
  tab.scroll_by(css(".cloth"), 1000.0, 0.0)
  expect signs(tab, ".cloth") == (true, false)
  tab.resize(1366, 768)
  expect signs(tab, ".scene") == (false, false) and signs(tab, ".cloth") == (false, false)
}

fn expect_signs_where_cut_off(tab: BrowserTab, box: Str) {
  (frame, parts) = (tab.bounding_box(css(box)), tab.bounding_boxes(css("{box} > *")))
  is_cut_left = parts.any(part => part.x < frame.x - 1.0)
  is_cut_right = parts.any(part => part.x + part.width > frame.x + frame.width + 1.0)
  expect signs(tab, box) == (is_cut_left, is_cut_right)
}

test "a box has a sign on just the sides where it's cut off, at any width and however it's scrolled" {
  set_time_limit(120s)
  tab = raise_on_phone(6)
  box = each(".scene", ".cloth", ".tutors", ".relay")
  if box == ".tutors" { tab.press_in(css(".pupil:first-child .who"), "enter") }
  if box == ".relay" { tab.press_in(css(".song .tile:first-child"), "enter") }
  wait(10s)
  expect tab.overflows_horizontally(css(box))
  for width in [390, 1366, 1000, 320] {
    tab.resize(width, 800)
    expect_signs_where_cut_off(tab, box)
    for distance in [-3000.0, 15.0, 3000.0, -15.0] {
      tab.scroll_by(css(box), distance, 0.0)
      expect_signs_where_cut_off(tab, box)
    }
  }
}

test "the pictures fit a wide window, and get their signs when it narrows" {
  set_time_limit(120s)
  tab = open_family()
  tab.resize(1200, 400)
  expect not tab.overflows_horizontally(css(".scene, .cloth"))
  tab.resize(1000, 400)
  expect signs(tab, ".scene") == (false, true) and signs(tab, ".cloth") == (false, true)
}

test "a sign comes and goes as a box's contents change" {
  set_time_limit(120s)
  tab = open_family()
  tab.resize(390, 800)
  tab.click("Show Tansy")
  expect tab.count(css(".tutors .tile")) == 2 and signs(tab, ".tutors") == (false, true)
  tab.type("Perch", "On pear branch 2")
  expect tab.count(css(".tutors .tile")) == 1 and signs(tab, ".tutors") == (false, false)
  tab.type("Perch", "On the swing")
  expect signs(tab, ".tutors") == (false, true)
}
