import test_tabs { BoundingBox, css, wait }
import ../rules/aviary { Aviary }
import ../rules/samples { note }
import ../rules/sound { Shape, highest_pitch }
import ../state/speaker { Speaker }
import ../tests/helpers/fixtures { open_family, open_school }
import ../tests/helpers/keeper { in_songlines }
import ../tests/helpers/listening { FakeSpeaker }
import ../tests/helpers/saves { aviary_after, open_aviary }

with test_tabs, Speaker = FakeSpeaker {}

test "each syllable has one thread or a star" {
  tab = open_family()
  expect in_songlines(tab) == ["Old Bramble", "Pip", "Hazel", "Moss"]
  expect (tab.count(css(".knot")), tab.count(css(".thread")), tab.count(css(".star"))) == (10, 6, 4)
  expect tab.count(css(".thread:not(.skipping)")) == 6
}

// Cells are 48.7 wide. Old Bramble's and Moss's cards are centered on 444, and Pip's on 236.
test "a traced thread runs from source to copy" {
  tab = open_family()
  tab.click("Trace syllable 2 of Pip")
  expect tab.attribute(css(".thread.traced"), "d") == "M395 82C395 100 260 100 260 118V118"
  tab.click("Trace syllable 2 of Moss")
  expect tab.count(css(".thread.traced")) == 2 and tab.count(css(".knot.traced")) == 3
  expect tab.texts(css(".relay b")) == ["Moss", "Pip", "Old Bramble"]
}

test "a long history is shown a page at a time" {
  tab = open_school()
  for _ in 0..3 { tab.click("One chick fewer") }
  for _ in 0..2 {
    tab.click("Hurry through 10 generations")
    wait(30s)
  }

  expect tab.texts(css(".generation")) == List.filled_by(13, i => "{8 + i}")
    and tab.is_disabled("Later")
  tab.click("Earlier")
  expect tab.texts(css(".generation")) == List.filled_by(13, i => "{i}")
    and tab.is_disabled("Earlier")
}

test "a syllable has its thread even if its source is on an earlier page" {
  tab = open_aviary(aviary_after(14))
  expect tab.texts(css(".generation"))[0] == "2"
  expect tab.count(css(".thread")) == tab.count(css(".knot")) - tab.count(css(".star"))
}

test "no syllable reaches a bird's name, even on the highest note" {
  set_time_limit(120s)
  var aviary = Aviary(Shape.all.map(shape => note(shape, highest_pitch)), 1)
  aviary.raise_brood()
  tab = open_aviary(aviary)
  for width in [1366, 390] {
    tab.resize(width, 800)
    names = tab.bounding_boxes(css(".singer text"))
    expect names.size == 5
    for stroke in tab.bounding_boxes(css(".knot .stroke")) {
      // A box leaves out the thickness of the line.
      inked = BoundingBox { ..stroke, y: stroke.y - 1.2, height: stroke.height + 2.4 }
      expect not names.any(label => label.overlaps(inked))
    }
  }
}
