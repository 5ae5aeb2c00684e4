// What goes on while the sound is off. test/sound.py listens to the silence itself.
import test_tabs { css, open_tab, wait }
import ./state/speaker { Speaker }
import ./tests/helpers/fixtures { open_school }
import ./tests/helpers/keeper { stage }
import ./tests/helpers/listening { FakeSpeaker, played }
import ./tests/helpers/saves { open_copy, saved_aviary }

with test_tabs, Speaker = FakeSpeaker {}

test "a muted song's syllables still light up in turn" {
  tab = open_tab("/")
  tab.click("Waterfall")
  tab.click("Teach it to Old Bramble")
  tab.click("Sing")
  wait(150ms)
  tab.click("Mute")
  var now = 150ms
  for slot, middle in [160ms, 435ms, 610ms, 785ms, 970ms, 1175ms, 1460ms] {
    wait(middle - now)
    now = middle
    expect tab.count(css(".song .sounding")) == 1
    expect tab.count(css(".song .tile:nth-child({slot + 1}) .sounding")) == 1
  }
}

test "the syllables that are played after Unmute are the ones that hadn't begun" {
  tab = open_tab("/")
  tab.click("Mute")
  tab.click("Listen")
  wait(500ms)
  tab.click("Unmute")
  wait(2s)
  expect played().map(cue => (cue.at, cue.sound.shape, Int(cue.sound.pitch)))
    == [(545, :trill, 2800), (900, :whistle, 3100), (1115, :fall, 2200)]
}

test "a lesson keeps its pace and raises the same brood, however often it's muted" {
  set_time_limit(120s)
  tab = open_school()
  muted = open_copy(tab)
  tab.click("Raise the brood")
  muted.click("Raise the brood")
  for press in 0..20 {
    wait(1300ms)
    muted.click(if press % 2 == 0 { "Mute" } else { "Unmute" })
    expect stage(muted) == stage(tab)
  }

  expect tab.is_visible("Generation 2")
  expect saved_aviary(muted) == saved_aviary(tab)
}
