import json
import random { Rng }
import test_tabs { BrowserTab, css, open_tab, wait }
import ../rules/samples { note }
import ../rules/sound { Shape }
import ../rules/tune { Note }
import ../state/speaker { Speaker }
import ../tests/helpers/keeper { notes, release }
import ../tests/helpers/listening { FakeSpeaker, played }

with test_tabs, Speaker = FakeSpeaker {}

test "syllables are added, tuned, stretched and removed" {
  tab = open_tab("/")
  tab.click("Question")
  expect notes(tab) == ["D7 280 ms", "B6 160 ms", "G6 80 ms", "E7 320 ms"]
  tab.click("Add trill")
  tab.type("Pitch of syllable 2", "12")
  tab.type("Length of syllable 2", "200")
  tab.click("Remove syllable 1")
  expect notes(tab) == ["C6 200 ms", "G6 80 ms", "E7 320 ms", "E7 300 ms"]

  // C6 is a third of the way up a lane that's 150 high.
  path = tab.attribute(css(".notes li:first-child .stroke"), "d") else ""
  expect path.starts_with("M21.0 100.0") and path.ends_with("L59.0 100.0")
}

test "syllables can be put in another order" {
  tab = open_tab("/")
  tab.click("Question")
  tab.press_in(css(".notes li:first-child > button"), "space")
  tab.press("right")
  tab.press("space")
  expect notes(tab) == ["B6 160 ms", "D7 280 ms", "G6 80 ms", "E7 320 ms"]
}

test "a song can be neither too long nor empty" {
  tab = open_tab("/")
  tab.click("Add chirp")
  tab.click("Add chirp")
  expect tab.is_visible("8 of 8 syllables") and tab.is_disabled("Add chirp")
  tab.click("Blank")
  tab.click("Replace it")
  expect tab.has_text(css(".composer"), "Not a peep yet")
}

test "the song is played as it's written, and each card lights up in its turn" {
  tab = open_tab("/")
  tab.click("Listen")
  wait(350ms)
  expect tab.texts(css(".note.sounding p")) == ["A6 200 ms"]
  wait(2s)
  expect played().map(cue => (cue.at, Int(cue.sound.pitch)))
    == [(0, 2800), (145, 2400), (290, 2100), (545, 2800), (900, 3100), (1115, 2200)]
  expect tab.count(css(".sounding")) == 0
}

test "a syllable is heard as it's tuned, unless the sound is off" {
  tab = open_tab("/")
  tab.type("Pitch of syllable 2", "12")
  tab.click("Mute")
  tab.type("Pitch of syllable 2", "13")
  expect played().map(cue => Int(cue.sound.pitch)) == [1200]
}

test "a syllable is tuned by dragging it up and down its lane" {
  tab = open_tab("/")
  tab.point_at("Pitch of syllable 1", 40.0, 33.0)
  tab.pointer_down()
  tab.point_at("Pitch of syllable 1", 40.0, 100.0)
  expect notes(tab)[0] == "C6 90 ms"
  tab.point_at("Pitch of syllable 1", 10.0, 50.0)
  tab.pointer_up()
  expect notes(tab)[0] == "C7 90 ms"
}

test "a mouse takes hold of a length's thumb without moving it" {
  tab = open_tab("/")
  tab.point_at("Length of syllable 1", 21.0, 10.0)
  tab.pointer_down()
  tab.pointer_up()
  expect notes(tab)[0] == "E7 90 ms"
}

test "a song that's still being composed outlasts a reload" {
  tab = open_tab("/")
  tab.click("Question")
  tab.type("Pitch of syllable 2", "12")

  // Starting over leaves the only copy of the first song in the composer.
  if each(false, true) {
    tab.click("Teach it to Old Bramble")
    release(tab)
  }

  tab.reload()
  expect notes(tab) == ["D7 280 ms", "C6 160 ms", "G6 80 ms", "E7 320 ms"]
}

type Edit = add | remove | tune | stretch | reorder | release

fn make_edit(tab: BrowserTab, kind: Edit, edit rng: Rng) {
  size = notes(tab).size
  syllable = "syllable {rng.between(1, max(size, 1))}"
  match if size == 0 { Edit.add } else { kind } {
    :add => if size < 8 {
      tab.click("Add {Shape.all[rng.below(Shape.all.size)].label}")
    }
    :remove => tab.click("Remove {syllable}")
    :tune => tab.type("Pitch of {syllable}", "{rng.between(3, 33)}")
    :stretch => tab.type("Length of {syllable}", "{10 * rng.between(6, 36)}")
    :reorder => {
      tab.press_in(css(".notes li:first-child > button"), "space")
      tab.press("right")
      tab.press("space")
    }
    :release => {
      tab.click("Teach it to Old Bramble")
      release(tab)
    }
  }
}

test "whatever is done to a song, another tab sees it and a reload brings it back" {
  set_time_limit(120s)
  var rng = random.new(1)
  (tab, other) = (open_tab("/"), open_tab("/"))
  for _ in 0..40 {
    make_edit(tab, Edit.all[rng.below(Edit.all.size)], edit rng)
    composed = notes(tab)
    tab.reload()
    expect notes(tab) == composed and notes(other) == composed
  }
}

test "a saved song is refused if it's too long, or two of its notes share an id" {
  (count, ids, shown) = each((8, 8, 8), (9, 9, 6), (8, 7, 6))
  forged = List.filled_by(count, i => Note { id: i % ids, sound: note(:chirp, 1200) })
  tab = open_tab("/")
  tab.store(:local, "finch-song-draft", `{"notes":` + json.encode(forged) + "}")
  tab.reload()
  expect notes(tab).size == shown
}

test "a song of your own is replaced only once you've agreed" {
  tab = open_tab("/")
  tab.click("Add trill")
  tab.click("Question")
  expect notes(tab).size == 7
  tab.click("Replace it")
  expect notes(tab).size == 4
}

test "however little a song has been changed, no song to start from replaces it unasked" {
  set_time_limit(120s)
  var rng = random.new(1)
  tab = open_tab("/")
  make_edit(tab, each(Edit.add, Edit.remove, Edit.tune, Edit.stretch, Edit.reorder), edit rng)
  composed = notes(tab)
  for label in tab.texts(css(".presets button")) {
    tab.click(label)
    expect notes(tab) == composed
    tab.click("Cancel")
    expect notes(tab) == composed
  }
}

test "the school can't open without a song" {
  tab = open_tab("/")
  tab.click("Blank")
  expect tab.is_disabled("Teach it to Old Bramble")
}
