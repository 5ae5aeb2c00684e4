import test_tabs { css, wait }
import ../state/speaker { Speaker }
import ../tests/helpers/fixtures { open_family, open_school }
import ../tests/helpers/keeper { raise }
import ../tests/helpers/listening { FakeSpeaker }

with test_tabs, Speaker = FakeSpeaker {}

test "nothing has drifted in a new aviary" {
  tab = open_school()
  expect tab.texts(css(".figures dd")) == ["0.0", "6 of 6", "1"]
  expect tab.texts(css(".dialect")) == ["Old Bramble"]
}

test "the figures are about the birds that are here now" {
  tab = open_family()
  expect tab.texts(css(".figures dd")) == ["−3.0", "2 of 3", "3"]
  expect tab.texts(css(".dialect")) == ["Pip", "Hazel", "Moss"]
}

// Pip is 1 semitone up and Hazel 5 down. A semitone is 18.75 high, and a generation 27 wide.
test "the chart has a dot for each bird, and a line through each generation's average" {
  tab = open_family()
  expect tab.texts(css(".level")) == ["+2.0", "0.0", "−2.0", "−4.0", "−6.0"]
  expect tab.attribute(css(".mean"), "points") == "38,47.5 65,85 92,103.8"
  expect tab.attribute(css(`circle.fed-husks[cx="65"]`), "cy") == "141.3"
}

test "a sighting is announced once, and ticked off" {
  tab = open_school()
  tab.click("Hush")
  raise(tab, 1)
  expect tab.is_visible("New field note: The hermit")
    and tab.texts(css(".seen b")) == ["The hermit"]
  wait(10s)
  raise(tab, 1)
  expect not tab.is_visible("New field note: The hermit")
}
