import test_tabs { BrowserTab, css, wait }
import ../state/speaker { Speaker }
import ../tests/helpers/fixtures { open_family, open_school }
import ../tests/helpers/keeper { is_color, picture }
import ../tests/helpers/listening { FakeSpeaker, played }

with test_tabs, Speaker = FakeSpeaker {}

test "the old finch is joined by four chicks, who are still there after a reload" {
  tab = open_school()
  tab.reload()
  expect tab.texts(css(".resident .name")) == ["Old Bramble", "Pip", "Hazel", "Moss", "Tansy"]
}

fn hears(tab: BrowserTab) -> List<Text> { tab.texts(css(".hears")) }

fn pick_up_pip(tab: BrowserTab) {
  tab.point_at(picture(), 320.0, 100.0)
  tab.pointer_down()
}

test "what a chick hears follows it as it's dragged, and stays when it's put down" {
  tab = open_school()
  pick_up_pip(tab)
  tab.point_at(picture(), 150.0, 100.0)
  expect hears(tab)[0] == "Hears nobody, and will invent a song" and tab.count(css(".stream")) == 3
  tab.point_at(picture(), 490.0, 90.0)
  tab.pointer_up()
  tab.reload()
  expect hears(tab)[0] == "Hears Old Bramble 74%" and tab.count(css(".stream")) == 4
  expect tab.is_visible("Pip, on the hoop")
}

test "a bird goes back if it's dropped outside the aviary, or Escape is pressed" {
  tab = open_school()
  pick_up_pip(tab)
  tab.point_at(picture(), 150.0, 100.0)
  if each(true, false) { tab.press("escape") } else { tab.point_at(picture(), 1100.0, 100.0) }

  tab.pointer_up()
  expect tab.is_visible("Pip, on apple branch 3")
}

test "a finger can carry a bird, and an interrupted touch puts it back" {
  tab = open_school()
  tab.finger_down(picture(), 320.0, 100.0)
  tab.finger_move(picture(), 500.0, 210.0)
  expect tab.is_visible("Pip, on the swing") and tab.is_visible("Old Bramble, on apple branch 3")
  tab.cancel_touch()
  expect tab.is_visible("Pip, on apple branch 3") and tab.is_visible("Old Bramble, on the swing")
}

test "a selected bird goes to the empty perch that's clicked" {
  tab = open_school()
  tab.click("Show Moss")
  tab.click(css(`.vacancy[data-perch="22"]`))
  expect tab.is_visible("Moss, on the bird bath")
  expect tab.attribute(css(".ring"), "cy") == "368"
}

test "a grown bird sings when it's clicked" {
  tab = open_school()
  before = played().size
  tab.click("Old Bramble, on the swing")
  wait(2s)
  expect played()[before..].map(cue => Int(cue.sound.pitch)) == [2800, 2400, 2100, 2800, 3100, 2200]
}

test "a wing is barred with its song, and a clearer tutor's stream is thicker" {
  tab = open_family()
  first_bar = css(`[aria-label^="Pip"] .bar[transform^="translate(0 "]`)
  expect is_color(tab.attribute(first_bar, "stroke"), "hsl(10 85% 64%)")

  // Moss is heard at 72% and Pip at 29%.
  expect tab.attribute(css(`.stream[d^="M366 "]`), "stroke-width") == "5.6"
  expect tab.attribute(css(`.stream[d^="M320 "]`), "stroke-width") == "3.45"
}

test "no perch is offered to a bird that has flown" {
  tab = open_family()
  tab.press_in("Hear Old Bramble", "enter")
  expect tab.has_text(css(".story"), "Has since flown.") and tab.count(css(".vacancy")) == 0
}

test "whoever is selected, a perch that's offered takes that bird" {
  tab = open_family()
  (verb, bird) = each(("Hear", "Old Bramble"), ("Hear", "Pip"), ("Hear", "Moss"), ("Show", "Tansy"))
  tab.press_in("{verb} {bird}", "enter")
  bath = css(`.vacancy[data-perch="22"]`)
  is_offered = tab.count(bath) == 1
  expect is_offered == tab.texts(css(".resident .name")).has(bird)
  if is_offered {
    tab.click(bath)
    expect tab.is_visible("{bird}, on the bird bath")
  }
}
