import test_tabs { BrowserTab, css, open_tab, wait }
import ../rules/sound { Shape }
import ../rules/tune { Preset }
import ../state/speaker { Speaker }
import ./helpers { FakeSpeaker, played }

with test_tabs, Speaker = FakeSpeaker {}

fn notes(tab: BrowserTab) -> List<Text> { tab.texts(css(".note p")) }

test "syllables are added, tuned, stretched and removed" {
  tab = open_tab("/")
  tab.click("Question")
  expect notes(tab) == ["D7 280 ms", "B6 160 ms", "G6 80 ms", "E7 320 ms"]
  tab.click("Add trill")
  tab.type("Pitch of syllable 2", "12")
  tab.type("Length of syllable 2", "200")
  tab.click("Remove syllable 1")
  expect notes(tab) == ["C6 200 ms", "G6 80 ms", "E7 320 ms", "E7 300 ms"]

  // C6 is a third of the way up a lane that's 150 high.
  path = tab.attribute(css(".notes li:first-child .stroke"), "d") else ""
  expect path.starts_with("M21.0 100.0") and path.ends_with("L59.0 100.0")
}

test "syllables can be put in another order" {
  tab = open_tab("/")
  tab.click("Question")
  tab.press_in(css(".notes li:first-child > button"), "space")
  tab.press("right")
  tab.press("space")
  expect notes(tab) == ["B6 160 ms", "D7 280 ms", "G6 80 ms", "E7 320 ms"]
}

test "a song can be neither too long nor empty" {
  tab = open_tab("/")
  tab.click("Add chirp")
  tab.click("Add chirp")
  expect tab.is_visible("8 of 8 syllables") and tab.is_disabled("Add chirp")
  tab.click("Blank")
  expect tab.has_text(css(".composer"), "Not a peep yet")
}

test "the song is played as it's written, and each card lights up in its turn" {
  tab = open_tab("/")
  tab.click("Listen")
  wait(350ms)
  expect tab.texts(css(".note.sounding p")) == ["A6 200 ms"]
  wait(2s)
  expect played().map(cue => (cue.at, Int(cue.sound.pitch)))
    == [(0, 2800), (145, 2400), (290, 2100), (545, 2800), (900, 3100), (1115, 2200)]
  expect tab.count(css(".sounding")) == 0
}

test "a syllable is heard as it's tuned, unless the sound is off" {
  tab = open_tab("/")
  tab.type("Pitch of syllable 2", "12")
  tab.click("Mute")
  tab.type("Pitch of syllable 2", "13")
  expect played().map(cue => Int(cue.sound.pitch)) == [1200]
}

test "a syllable is tuned by dragging it up and down its lane" {
  tab = open_tab("/")
  tab.point_at("Pitch of syllable 1", 40.0, 33.0)
  tab.pointer_down()
  tab.point_at("Pitch of syllable 1", 40.0, 100.0)
  expect notes(tab)[0] == "C6 90 ms"
  tab.point_at("Pitch of syllable 1", 10.0, 50.0)
  tab.pointer_up()
  expect notes(tab)[0] == "C7 90 ms"
}

test "a song that's still being composed outlasts a reload" {
  tab = open_tab("/")
  tab.click("Question")
  tab.type("Pitch of syllable 2", "12")

  // Starting over leaves the only copy of the first song in the composer.
  if each(false, true) {
    tab.click("Teach it to Old Bramble")
    tab.click("Start over")
    tab.click("Release them")
  }

  tab.reload()
  expect notes(tab) == ["D7 280 ms", "C6 160 ms", "G6 80 ms", "E7 320 ms"]
}

type Edit = add(Shape) | remove | tune(u8) | stretch(u8) | start_over

fn make_edit(tab: BrowserTab, step: Edit) {
  last = notes(tab).size
  match step {
    :add(shape) => if last < 8 { tab.click("Add {shape.label}") }
    _ if last == 0 => {}
    :remove => tab.click("Remove syllable 1")
    :tune(by) => tab.type("Pitch of syllable {last}", "{3 + by % 31}")
    :stretch(by) => tab.type("Length of syllable 1", "{60 + 10 * Int(by % 31)}")
    :start_over => {
      tab.click("Teach it to Old Bramble")
      tab.click("Start over")
      tab.click("Release them")
    }
  }
}

test "whatever is done to a song, a reload brings it back" (preset: Preset, steps: [Edit; 5]) {
  set_time_limit(120s)
  tab = open_tab("/")
  tab.click(preset.label)
  for step in steps {
    make_edit(tab, step)
    composed = notes(tab)
    tab.reload()
    expect notes(tab) == composed
  }
}
