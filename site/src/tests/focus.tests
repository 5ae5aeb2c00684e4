// Where the focus goes as a lesson ends. A trail's focus is in views/trail.tests.
import test_tabs { css, wait }
import ../state/speaker { Speaker }
import ./helpers/fixtures { open_school }
import ./helpers/keeper { name_in_halo, raise }
import ./helpers/listening { FakeSpeaker }

with test_tabs, Speaker = FakeSpeaker {}

const teach = "Raise the brood"

test "a lesson's end leaves the focus on the control that's tending a bird" {
  set_time_limit(120s)
  tab = open_school()
  tab.press_in(teach, "enter")
  (control, after) = each(
    ("Skip", teach),
    ("Perch", "Perch"),
    ("Hush", "Hush"),
    ("Husks for Pip", "Husks for Fig"),
    ("Hear Old Bramble", "Hear Old Bramble"),
    ("Pip, on apple branch 3", "Pip, on apple branch 2"),
  )

  tab.focus(control)
  wait(30s)
  expect tab.is_visible("Generation 2") and tab.is_focused(after)
}

test "if that bird flies as the lesson ends, the focus goes to the next one's card" {
  tab = open_school()
  raise(tab, 1)
  tab.press_in(teach, "enter")
  tab.press_in("Old Bramble, on the swing", "enter")
  tab.focus("Hush")
  wait(30s)
  expect name_in_halo(tab) == "Fig" and tab.is_focused(css("#bird-card"))
}
