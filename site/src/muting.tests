// What goes on while the sound is off. test/sound.py listens to the silence itself.
import test_tabs { BrowserTab, css, open_tab, wait }
import ./state/speaker { Speaker }
import ./views/helpers { FakeSpeaker, played }

with test_tabs, Speaker = FakeSpeaker {}

test "a muted song's syllables still light up in turn" {
  tab = open_tab("/")
  tab.click("Waterfall")
  tab.click("Teach it to Old Bramble")
  tab.click("Sing")
  wait(150ms)
  tab.click("Mute")
  var now = 150ms
  for slot, middle in [160ms, 435ms, 610ms, 785ms, 970ms, 1175ms, 1460ms] {
    wait(middle - now)
    now = middle
    expect tab.count(css(".song .sounding")) == 1
    expect tab.count(css(".song .tile:nth-child({slot + 1}) .sounding")) == 1
  }
}

test "the syllables that are played after Unmute are the ones that hadn't begun" {
  tab = open_tab("/")
  tab.click("Mute")
  tab.click("Listen")
  wait(500ms)
  tab.click("Unmute")
  wait(2s)
  expect played().map(cue => (cue.at, cue.sound.shape, Int(cue.sound.pitch)))
    == [(545, :trill, 2800), (900, :whistle, 3100), (1115, :fall, 2200)]
}
