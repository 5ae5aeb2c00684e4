import test_tabs { css, wait }
import ../state/speaker { Speaker }
import ../tests/helpers/fixtures { open_family }
import ../tests/helpers/listening { FakeSpeaker, played }

with test_tabs, Speaker = FakeSpeaker {}

test "the song is played down the line of clearest tutors" {
  tab = open_family()
  tab.click("Play from Old Bramble to Moss")
  wait(4s)
  expect played().map(cue => Int(cue.spot.bird)) == [0, 0, 0, 1, 1, 3, 3, 3]
  tab.press_in("Hear Hazel", "enter")
  expect tab.is_visible("Play from Old Bramble to Hazel")
}

// Eight syllables of 255 ms and two rests of 260 make 2,560 ms, at 64 bytes each.
test "the same performance is saved as a WAV file" {
  tab = open_family()
  tab.click("Save as WAV")
  file = tab.downloads()[0]
  expect file.name == "Old Bramble to Moss.wav" and file.body.size == 44 + 163_840
  expect file.body.starts_with("RIFF") and file.body.le32(24) == 32_000
  expect file.body.le32(4) == 163_876 and file.body.le32(40) == 163_840

  // The first syllable lasts 200 ms, and a breath follows it.
  expect file.body[44..44 + 200 * 64].any(byte => byte != 0)
  expect file.body[44 + 200 * 64..44 + 255 * 64].all(byte => byte == 0)
}

test "the performance can be stopped" {
  tab = open_family()
  tab.click("Play from Old Bramble to Moss")
  tab.click("Stop")
  wait(4s)
  expect played().all(cue => cue.spot.bird == 0) and tab.is_disabled("Stop")
}

test "the button that stops it says so" {
  tab = open_family()
  expect tab.texts(css(".songlines header button"))
    == ["Play from Old Bramble to Moss", "Stop", "Save as WAV"]
}
