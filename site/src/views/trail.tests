import test_tabs { BrowserTab, css, wait }
import ../state/speaker { Speaker }
import ./helpers { FakeSpeaker, open_family, played, saved_aviary }

with test_tabs, Speaker = FakeSpeaker {}

fn trace_moss(syllable: Int) -> BrowserTab {
  tab = open_family()
  tab.press_in("Moss, on apple branch 7", "enter")
  wait(1s)
  tab.click(css(".song .tile:nth-child({syllable})"))
  wait(2s)
  tab
}

test "a syllable is played back through every bird that passed it on, and forward again" {
  tab = trace_moss(2)
  expect tab.texts(css(".relay .tile")) == [
    "Moss gen. 2 · B♭6 now a whistle",
    "Pip gen. 1 · B6 −1.0 semitones",
    "Old Bramble gen. 0 · C7 invented by you",
  ]
  expect tab.is_visible(
    "You invented it as a chirp. 2 birds later, it has drifted −2.5 semitones and become a whistle."
  )
  tab.click("From the source")
  wait(2s)
  expect played()[3..].map(cue => Int(cue.sound.pitch)) == [2150, 2300, 2400, 2400, 2300, 2150]
}

test "a trail ends at the bird that invented the syllable" {
  tab = trace_moss(3)
  expect tab.texts(css(".relay b")) == ["Moss", "Hazel"]
  expect tab.is_visible(
    "Hazel invented it as a trill. 1 bird later, it has drifted +2.0 semitones."
  )
}

test "the trail is put away by its button, Escape, a lesson, or another tab's starting over" {
  tab = trace_moss(1)
  expect tab.is_visible("Moss’s up-slide")
  match each(0..4) {
    0 => tab.click("Close")
    1 => tab.press("escape")
    2 => tab.click("Raise the brood")
    else => tab.store(:local, "finch-song-school", none)
  }

  expect tab.count(css(".trail")) == 0
}

test "tracing leaves the aviary as it was" {
  tab = open_family()
  before = saved_aviary(tab)
  for button in ["Trace syllable 2 of Moss", "From the source", "Back in time", "Close"] {
    tab.click(button)
    wait(2s)
    expect saved_aviary(tab) == before
  }
}
