import test_tabs { css, wait }
import ../state/speaker { Speaker }
import ../tests/helpers/fixtures { open_family, open_school }
import ../tests/helpers/keeper { raise }
import ../tests/helpers/listening { FakeSpeaker, played }

with test_tabs, Speaker = FakeSpeaker {}

test "a grown bird's card gives each syllable's note and source" {
  tab = open_family()
  tab.press_in("Hear Old Bramble", "enter")
  expect tab.has_text(css(".story"), "The first singer. Has since flown.")
  tab.press_in("Moss, on apple branch 7", "enter")
  expect tab.has_text(css(".story"), "Generation 2, raised on husks within earshot of 2 tutors.")
  expect tab.texts(css(".song .tile")) == ["G6 from Pip", "B♭6 from Pip", "B5 from Hazel"]
  tab.press_in("Hazel, on pear branch 1", "enter")
  expect tab.texts(css(".song .tile")) == ["A6 from Old Bramble", "A5 ✦ invented"]
}

test "a chick's card lists its tutors, as elders are moved, hushed and woken" {
  tab = open_family()
  tab.click("Show Tansy")
  expect tab.texts(css(".tutors .tile")) == ["Moss 72% clear", "Pip 29% clear"]
  tab.click(css(".tutors .tile", showing: "Moss"))
  tab.click("Hush")
  expect tab.texts(css(".hears")) == ["Hears Pip 29%"]
  tab.click("Wake")
  tab.type("Perch", "On the hoop")
  expect tab.texts(css(".hears")) == ["Hears Moss 74%, Pip 29%"]
}

test "a bird's childhood can be heard again, and ends in its song" {
  tab = open_family()
  tab.press_in("Pip, on apple branch 3", "enter")
  wait(2s)
  tab.click("From babble to song")
  wait(8s)
  expect played()[2].voice == :babbling
  expect played()[played().size - 2..].map(cue => Int(cue.sound.pitch)) == [1900, 2300]
}

// A lane is 144 high, so 2,150 cents is at 58. Pip's chirp is at 2,300, and begins 400 below that.
test "a syllable is drawn over its source, in the color of its root" {
  tab = open_family()
  tab.press_in("Moss, on apple branch 7", "enter")
  tile = ".song .tile:nth-child(2)"
  expect (tab.attribute(css("{tile} .sung"), "d") else "").starts_with("M21.0 58.0L")
  expect (tab.attribute(css("{tile} .faint"), "d") else "").starts_with("M21.0 68.0L")
  color = tab.attribute(css("{tile} svg"), "style")
  expect color is not none and color == tab.attribute("Trace syllable 1 of Old Bramble", "style")
}

test "a bird's drift can be found with the keyboard" {
  tab = open_family()
  tab.press_in("Hear Hazel", "enter")
  expect tab.has_text(css(".story"), "Drifted −5.0 semitones.")
}

test "whatever hovering tells, the keyboard can find on a bird's card" {
  tab = open_school()
  raise(tab, 3)
  for id in 1..=12 {
    (bird, drifted) = tab.name_of(css(".almanac circle:nth-of-type({id + 1})")).cut(':')
    tab.press_in("Hear {bird}", "enter")
    expect tab.has_text(css(".story"), "Drifted{drifted else ""} semitones.")
  }

  // A knot's title has the card's syllables, and a vacancy's has its list of perches. A title on
  // anything else needs a counterpart too.
  expect tab.count(css("svg title"))
    == tab.count(css(".almanac circle > title, .knot > title, .vacancy > title"))
}
