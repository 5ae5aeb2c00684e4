// Raising a brood, in a lesson or in a hurry. tending.tests has what can be changed meanwhile.
import test_tabs { becomes_true, wait }
import ../state/speaker { Speaker }
import ./helpers/fixtures { open_school }
import ./helpers/keeper { brood_heading, stage }
import ./helpers/listening { FakeSpeaker, played, singers }
import ./helpers/saves { saved_aviary }

with test_tabs, Speaker = FakeSpeaker {}

test "chicks listen, babble and practice, and keep the songs that they're heard to settle on" {
  tab = open_school()
  tab.click("Husks for Pip")
  tab.click("Grubs for Moss")
  tab.click("Raise the brood")
  for step in ["Listen", "Babble", "Practice", "Settle"] {
    expect becomes_true(6s, () => stage(tab) == step)
  }

  expect becomes_true(12s, () => brood_heading(tab) == "Generation 2")
  for id in 1..=4 {
    sung = played().filter(cue => cue.spot.bird == id)
    song = saved_aviary(tab).book.birds[id].sounds()
    expect [0, 1, 2].map(part => sung[part * song.size].voice) == [:babbling, :practicing, :grown]
    expect sung[2 * song.size..].map(cue => cue.sound) == song
  }
}

test "a lesson that's skipped raises just one brood" {
  tab = open_school()
  tab.click("Raise the brood")
  tab.click("Skip")
  wait(30s)
  expect brood_heading(tab) == "Generation 2" and tab.is_focused("Raise the brood")
}

test "the brood's size is locked during a lesson, and a reload leaves the chicks as they were" {
  tab = open_school()
  before = saved_aviary(tab)
  tab.click("Raise the brood")
  wait(3s)
  for label in ["One chick fewer", "One chick more", "Hurry through 10 generations"] {
    expect tab.is_disabled(label)
  }

  tab.reload()
  expect saved_aviary(tab) == before and tab.is_enabled("Raise the brood")
}

test "hurrying raises ten generations, and one bird of each sings" {
  tab = open_school()
  tab.click("Hurry through 10 generations")
  wait(30s)
  expect brood_heading(tab) == "Generation 11"
  expect singers() == [0, 1, 5, 9, 13, 17, 21, 25, 29, 33, 37]
}

test "hurrying can be stopped" {
  tab = open_school()
  tab.click("Hurry through 10 generations")
  tab.click("Stop here")
  wait(30s)
  expect brood_heading(tab) == "Generation 2" and tab.is_enabled("Raise the brood")
}

test "a lesson or a hurry in which nothing is changed raises the birds that it always has" {
  tab = open_school()
  var expected = saved_aviary(tab)
  (button, broods) = each(("Raise the brood", 1), ("Hurry through 10 generations", 10))
  for _ in 0..broods { expected.raise_brood() }
  tab.click(button)
  wait(30s)
  expect saved_aviary(tab) == expected
}
