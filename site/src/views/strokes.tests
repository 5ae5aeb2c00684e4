// A syllable looks the same wherever it's drawn.
import test_tabs { css }
import ../state/speaker { Speaker }
import ../tests/helpers/fixtures { open_school }
import ../tests/helpers/keeper { is_color }
import ../tests/helpers/listening { FakeSpeaker }

with test_tabs, Speaker = FakeSpeaker {}

test "an invented syllable has one color on its desk, its card, its wing and the songlines" {
  set_time_limit(120s)
  expected = ["hsl(137 85% 86%)", "hsl(220 85% 86%)", "hsl(303 85% 86%)"]

  // The same colors, as a browser gives them back from a style.
  styles = ["189, 250, 206", "189, 209, 250", "250, 189, 247"].map(it => "color: rgb({it});")
  tab = open_school()
  tab.click("Hush")
  tab.click("Raise the brood")
  expect tab.count(css(".desk:first-child g")) == 3
  for slot, style in styles {
    expect tab.attribute(css(".desk:first-child g:nth-child({slot + 1})"), "style") == style
  }

  tab.click("Skip")
  tab.press_in("Hear Pip", "enter")
  for slot, style in styles {
    expect tab.attribute(css(".song .tile:nth-child({slot + 1}) svg"), "style") == style
    expect tab.attribute("Trace syllable {slot + 1} of Pip", "style") == style
    bar = css(`[aria-label^="Pip,"] ` + ":nth-child({slot + 1} of .bar)")
    expect is_color(tab.attribute(bar, "stroke"), expected[slot])
  }
}
