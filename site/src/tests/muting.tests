// What goes on while the sound is off, and that no message comes between the keeper and Mute.
// test/sound.py listens to the silence itself.
import test_tabs { BrowserTab, css, open_tab, wait }
import ../state/speaker { Speaker }
import ./helpers/fixtures { open_school }
import ./helpers/keeper { branch, on_shelf, stage }
import ./helpers/listening { FakeSpeaker, played }
import ./helpers/saves { open_copy, saved_aviary }

with test_tabs, Speaker = FakeSpeaker {}

test "a muted song's syllables still light up in turn" {
  tab = open_tab("/")
  tab.click("Waterfall")
  tab.click("Teach it to Old Bramble")
  tab.click("Sing")
  wait(150ms)
  tab.click("Mute")
  var now = 150ms
  for slot, middle in [160ms, 435ms, 610ms, 785ms, 970ms, 1175ms, 1460ms] {
    wait(middle - now)
    now = middle
    expect tab.count(css(".song .sounding")) == 1
    expect tab.count(css(".song .tile:nth-child({slot + 1}) .sounding")) == 1
  }
}

test "the syllables that are played after Unmute are the ones that hadn't begun" {
  tab = open_tab("/")
  tab.click("Mute")
  tab.click("Listen")
  wait(500ms)
  tab.click("Unmute")
  wait(2s)
  expect played().map(cue => (cue.at, cue.sound.shape, Int(cue.sound.pitch)))
    == [(545, :trill, 2800), (900, :whistle, 3100), (1115, :fall, 2200)]
}

test "a lesson keeps its pace and raises the same brood, however often it's muted" {
  set_time_limit(120s)
  tab = open_school()
  muted = open_copy(tab)
  tab.click("Raise the brood")
  muted.click("Raise the brood")
  for press in 0..20 {
    wait(1300ms)
    muted.click(if press % 2 == 0 { "Mute" } else { "Unmute" })
    expect stage(muted) == stage(tab)
  }

  expect tab.is_visible("Generation 2")
  expect saved_aviary(muted) == saved_aviary(tab)
}

fn scroll_to_top(tab: BrowserTab) {
  tab.focus("Mute")
  tab.press("home")
  wait(500ms)
  expect tab.bounding_box(css("main")).y == 0.0
}

test "on a phone, Mute can be pressed while the refusal of a seventh school shows" {
  set_time_limit(120s)
  tab = open_school()
  tab.resize(390, 800)
  for _ in 0..6 { branch(tab, 0) }
  scroll_to_top(tab)
  box = tab.bounding_box("Mute")
  tab.point_at("Mute", box.width / 2.0, box.height / 2.0)
  tab.pointer_down()
  tab.pointer_up()
  expect tab.is_visible("Unmute") and tab.has_text(css(".toast"), "holds six schools at most")
}

type Screen = composer | school | long_name | trail

test "at any width, Mute is clear of a pile of messages" {
  set_time_limit(120s)
  screen = each(Screen.all)
  tab = open_school()
  if screen == :composer { on_shelf(tab, "New school") }
  if screen == :long_name {
    on_shelf(tab, "Rename School 1")
    tab.type("New name for School 1", "W".repeat(30))
    tab.click("Save")
    tab.click("Done")
  }

  tab.set_storage_full(true)
  if screen != :composer { tab.click("Hush") }
  if screen == :trail { tab.click("Trace syllable 1 of Old Bramble") }
  for _ in 0..3 {
    if screen == :composer {
      tab.press_in("Teach it to Old Bramble", "enter")
    } else {
      branch(tab, 0)
    }
  }

  for width in [320, 390, 480, 600, 740, 860, 980, 981, 1366] {
    tab.resize(width, if width == 740 { 360 } else { 800 })
    tab.focus("Mute")
    mute = tab.bounding_box("Mute")
    messages = tab.bounding_boxes(css(".toast, .unsaved p"))
    expect messages.size >= 1 and messages.all(message => not message.overlaps(mute))
  }
}
