// Whatever scrolls sideways has a sign on each side that has more to see.
import test_tabs { BrowserTab, css, open_tab, wait }
import ./state/speaker { Speaker }
import ./views/helpers { FakeSpeaker }

with test_tabs, Speaker = FakeSpeaker {}

// Whether the box has a sign on its left, and on its right.
fn signs(tab: BrowserTab, box: Str) -> (Bool, Bool) {
  (tab.is_visible(css("{box} ~ .more.left")), tab.is_visible(css("{box} ~ .more.right")))
}

fn raise_on_phone(broods: Int) -> BrowserTab {
  tab = open_tab("/")
  tab.resize(390, 800)
  tab.click("Teach it to Old Bramble")
  for _ in 0..broods {
    tab.press_in("Raise the brood", "enter")
    tab.press_in("Skip", "enter")
  }

  tab
}

test "on a phone, the aviary and the songlines show where there's more" {
  set_time_limit(120s)
  tab = raise_on_phone(3)
  expect signs(tab, ".scene") == (true, true) and signs(tab, ".cloth") == (false, true)
  tab.scroll_by(css(".cloth"), 1000.0, 0.0)
  expect signs(tab, ".cloth") == (true, false)
  tab.resize(1366, 768)
  expect signs(tab, ".scene") == (false, false) and signs(tab, ".cloth") == (false, false)
}
