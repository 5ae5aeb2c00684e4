import json
import test_tabs { BrowserTab, css, wait }
import ../rules/aviary { Aviary }
import ../rules/names { name }
import ../rules/tune { Preset }
import ../state/speaker { Speaker }
import ./helpers { FakeSpeaker, open_family, open_save, played, saved_aviary }

with test_tabs, Speaker = FakeSpeaker {}

fn trace_moss(syllable: Int) -> BrowserTab {
  tab = open_family()
  tab.press_in("Moss, on apple branch 7", "enter")
  wait(1s)
  tab.click(css(".song .tile:nth-child({syllable})"))
  wait(2s)
  tab
}

test "a syllable is played back through every bird that passed it on, and forward again" {
  tab = trace_moss(2)
  expect tab.texts(css(".relay .tile")) == [
    "Moss gen. 2 · B♭6 now a whistle",
    "Pip gen. 1 · B6 −1.0 semitones",
    "Old Bramble gen. 0 · C7 invented by you",
  ]
  expect tab.is_visible(
    "You invented it as a chirp. 2 birds later, it has drifted −2.5 semitones and become a whistle."
  )
  tab.click("From the source")
  wait(2s)
  expect played()[3..].map(cue => Int(cue.sound.pitch)) == [2150, 2300, 2400, 2400, 2300, 2150]
}

test "a trail ends at the bird that invented the syllable" {
  tab = trace_moss(3)
  expect tab.texts(css(".relay b")) == ["Moss", "Hazel"]
  expect tab.is_visible(
    "Hazel invented it as a trill. 1 bird later, it has drifted +2.0 semitones."
  )
}

test "the trail is put away by its button, Escape, a lesson, or another tab's starting over" {
  tab = trace_moss(1)
  expect tab.is_visible("Moss’s up-slide")
  match each(0..4) {
    0 => tab.click("Close")
    1 => tab.press("escape")
    2 => tab.click("Raise the brood")
    else => tab.store(:local, "finch-song-school", none)
  }

  expect tab.count(css(".trail")) == 0
}

test "tracing leaves the aviary as it was" {
  tab = open_family()
  before = saved_aviary(tab)
  for button in ["Trace syllable 2 of Moss", "From the source", "Back in time", "Close"] {
    tab.click(button)
    wait(2s)
    expect saved_aviary(tab) == before
  }
}

// Ten generations of four, with the youngest grown bird's card on show.
fn open_long_history() -> BrowserTab {
  var aviary = Aviary(Preset.greeting.sounds(), 1)
  for _ in 0..10 { aviary.raise_brood() }
  tab = open_save(`{"aviary":` + json.encode(aviary) + "}")
  tab.press_in("Hear {name(40)}", "enter")
  wait(3s)
  tab
}

fn page_top(tab: BrowserTab) -> F64 { tab.bounding_box(css("main")).y }

test "a syllable hands the focus to its trail, which plays once and hands it back" {
  set_time_limit(120s)
  tab = open_long_history()
  is_on_card = each(true, false)
  syllable = if is_on_card {
    css(".song .tile:first-child")
  } else {
    "Trace syllable 1 of {name(40)}"
  }

  tab.focus(syllable)
  (top, already_played) = (page_top(tab), played().size)
  if is_on_card { tab.press("enter") } else { tab.click(syllable) }
  expect tab.is_focused("Back in time")
  wait(8s)
  expect played()[already_played..].map(cue => name(cue.spot.bird)) == tab.texts(css(".relay b"))
  expect page_top(tab) == top
  tab.press("tab")
  expect tab.is_focused("From the source")
  if each(true, false) { tab.press("escape") } else { tab.click("Close") }
  expect tab.is_focused(syllable) and page_top(tab) == top
}

test "closing a trail leaves the focus on Mute" {
  tab = trace_moss(1)
  tab.press_in("Mute", "escape")
  expect tab.count(css(".trail")) == 0 and tab.is_focused("Mute")
}
