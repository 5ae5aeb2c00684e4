// Which bird is selected.
import test_tabs { css, open_tab, wait }
import ../rules/bird { BirdId }
import ../state/speaker { Speaker }
import ./helpers/fixtures { open_family, open_school, open_two }
import ./helpers/keeper {
  branch, brood_heading, name_in_halo, name_on_card, on_shelf, on_show, raise, release,
}
import ./helpers/listening { FakeSpeaker, singers, wait_for_song }
import ./helpers/saves { saved_aviary }

with test_tabs, Speaker = FakeSpeaker {}

const hurry = "Hurry through 10 generations"

const fig: BirdId = 5
const basil: BirdId = 9

test "changing school, or a reload, selects the first bird of the newest generation" {
  tab = open_two()
  raise(tab, 2)
  tab.click("Show Nettle")
  on_shelf(tab, "Show School 1")
  expect name_on_card(tab) == "Moss"
  on_shelf(tab, "Show School 2")
  expect name_on_card(tab) == "Fig"
  tab.click("Show Nettle")
  tab.reload()
  expect on_show(tab) == "School 2" and name_on_card(tab) == "Fig"
}

test "a school that takes a released one's place has its old finch selected in every tab" {
  (tab, other) = (open_family(), open_tab("/"))
  release(tab)
  each(tab, other).click("Teach it to Old Bramble")
  expect name_on_card(tab) == "Old Bramble" and name_on_card(other) == "Old Bramble"
}

test "a brood that's raised in another tab leaves this tab's bird selected" {
  tab = open_school()
  raise(tab, 1)
  tab.press_in("Hear Hazel", "enter")
  other = open_tab("/")
  raise(other, 1)
  expect brood_heading(tab) == "Generation 3" and brood_heading(other) == "Generation 3"
  expect name_on_card(other) == "Fig" and name_on_card(tab) == "Hazel"
}

test "the card moves on when its chick is taken out of the brood" {
  tab = open_family()
  tab.click("One chick more")
  tab.click("Show Fig")
  tab.click("One chick fewer")
  expect name_on_card(tab) == "Tansy"
}

test "a bird that's selected in a hurry stays selected until it flies, and can be hushed" {
  tab = open_school()
  tab.click(hurry)
  wait_for_song(fig)
  tab.press_in(css(`.resident[aria-label^="Fig,"]`), "enter")
  tab.click("Hush")
  wait_for_song(basil)
  expect name_in_halo(tab) == "Fig" and name_on_card(tab) == "Fig"
  for (first, name) in [(13, "Quince"), (17, "Dill")] {
    wait_for_song(first)
    expect name_in_halo(tab) == name
  }

  wait(30s)
  expect singers() == [0, 1, 5, 9, 13, 17, 21, 25, 29, 33, 37]
  book = saved_aviary(tab).book
  expect book.birds[9..=16].all(bird => not bird.heard.has(fig))
  branch(tab, 2)
  expect saved_aviary(tab, place: 2).elder(fig)?.is_hushed == true
  raise(tab, 1)
  expect saved_aviary(tab, place: 2).book.birds == book.birds[..13]
}

test "each way of picking a bird in a hurry keeps it selected, and none makes it sing" {
  set_time_limit(120s)
  tab = open_school()
  tab.click(hurry)
  match each(0..5) {
    0 => tab.press_in("Pip, on apple branch 2", "space")
    1 => tab.click("Hear Pip")
    2 => tab.focus("Perch")
    3 => tab.click("Hush")
    else => tab.click(css(`.vacancy[data-perch="22"]`))
  }

  wait_for_song(fig)
  expect name_in_halo(tab) == "Pip" and singers() == [0, 1, 5]
  tab.click("Hear Old Bramble")
  tab.click("Stop here")
  expect name_in_halo(tab) == "Pip"

  // The next hurry follows the broods again.
  tab.click("Show Poppy")
  tab.focus("Perch")
  tab.press_in(hurry, "enter")
  expect name_in_halo(tab) == "Basil"
}

test "a chick that's selected in a hurry grows up with the focus still on its perch" {
  tab = open_school()
  tab.click(hurry)
  tab.click("Show Juniper")
  tab.focus("Perch")
  wait_for_song(basil)
  expect name_in_halo(tab) == "Juniper" and tab.is_focused("Perch") and tab.is_enabled("Hush")

  // Once she has flown, a key that was meant for her moves nobody else.
  wait_for_song(13)
  expect name_in_halo(tab) == "Quince" and tab.is_focused(css("#bird-card"))
}
