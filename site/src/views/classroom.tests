import test_tabs { becomes_true, css }
import ../state/speaker { Speaker }
import ../tests/helpers/fixtures { open_school }
import ../tests/helpers/keeper { stage }
import ../tests/helpers/listening { FakeSpeaker }

with test_tabs, Speaker = FakeSpeaker {}

test "each stage draws a new attempt over the same memory" {
  tab = open_school()
  tab.click("Raise the brood")
  syllable = ".desk:first-child g:first-child"
  memory = tab.attribute(css("{syllable} .faint"), "d")
  expect tab.count(css("{syllable} .sung")) == 0
  var attempts = Set<Text>()
  for step in ["Babble", "Practice", "Settle"] {
    expect becomes_true(6s, () => stage(tab) == step)
    expect tab.attribute(css("{syllable} .faint"), "d") == memory
    attempts.add(tab.attribute(css("{syllable} .sung"), "d") else "")
  }

  expect attempts.size == 3
}
