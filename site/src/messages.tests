// No message may come between the keeper and Mute.
import test_tabs { BrowserTab, css, wait }
import ./state/speaker { Speaker }
import ./tests/helpers/fixtures { open_school }
import ./tests/helpers/keeper { branch, on_shelf }
import ./tests/helpers/listening { FakeSpeaker }

with test_tabs, Speaker = FakeSpeaker {}

fn scroll_to_top(tab: BrowserTab) {
  tab.focus("Mute")
  tab.press("home")
  wait(500ms)
  expect tab.bounding_box(css("main")).y == 0.0
}

test "on a phone, Mute can be pressed while the refusal of a seventh school shows" {
  set_time_limit(120s)
  tab = open_school()
  tab.resize(390, 800)
  for _ in 0..6 { branch(tab, 0) }
  scroll_to_top(tab)
  box = tab.bounding_box("Mute")
  tab.point_at("Mute", box.width / 2.0, box.height / 2.0)
  tab.pointer_down()
  tab.pointer_up()
  expect tab.is_visible("Unmute") and tab.has_text(css(".toast"), "holds six schools at most")
}

type Screen = composer | school | long_name | trail

test "at any width, Mute is clear of a pile of messages" {
  set_time_limit(120s)
  screen = each(Screen.all)
  tab = open_school()
  if screen == :composer { on_shelf(tab, "New school") }
  if screen == :long_name {
    on_shelf(tab, "Rename School 1")
    tab.type("New name for School 1", "W".repeat(30))
    tab.click("Save")
    tab.click("Done")
  }

  tab.set_storage_full(true)
  if screen != :composer { tab.click("Hush") }
  if screen == :trail { tab.click("Trace syllable 1 of Old Bramble") }
  for _ in 0..3 {
    if screen == :composer {
      tab.press_in("Teach it to Old Bramble", "enter")
    } else {
      branch(tab, 0)
    }
  }

  for width in [320, 390, 480, 600, 740, 860, 980, 981, 1366] {
    tab.resize(width, if width == 740 { 360 } else { 800 })
    tab.focus("Mute")
    mute = tab.bounding_box("Mute")
    messages = tab.bounding_boxes(css(".toast, .unsaved p"))
    expect messages.size >= 1 and messages.all(message => not message.overlaps(mute))
  }
}
