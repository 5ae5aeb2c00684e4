// Moving, hushing and feeding the birds during a lesson or a hurry.
import test_tabs { BrowserTab, becomes_true, css, role, wait }
import ./rules/aviary { Chick }
import ./rules/bird { BirdId, Food }
import ./state/speaker { Speaker }
import ./views/helpers {
  FakeSpeaker, all_stored, branch, branch_button, on_shelf, open_school, played, raise,
  saved_aviary,
}

with test_tabs, Speaker = FakeSpeaker {}

const teach = "Raise the brood"
const hurry = "Hurry through 10 generations"
const picture = "The aviary"

const pip: BirdId = 1
const fig: BirdId = 5
const basil: BirdId = 9

fn stage(tab: BrowserTab) -> Text { tab.texts(css(`[aria-current="step"]`)).join("") }

fn wait_for_song(singer: BirdId) {
  expect becomes_true(20s, () => played().any(cue => cue.spot.bird == singer))
}

// Whoever has begun a song, in turn.
fn singers() -> List<Int> {
  played().filter(cue => cue.spot.slot == 0).map(cue => Int(cue.spot.bird))
}

// Pip has just grown up, and is on apple branch 2.
fn open_with_pip_hushed() -> BrowserTab {
  tab = open_school()
  raise(tab, 1)
  tab.press_in("Hush", "enter")
  tab
}

fn hold_pip_over_first_branch(tab: BrowserTab) {
  tab.point_at(role(:group, picture), 235.0, 96.0)
  tab.pointer_down()
  tab.point_at(role(:group, picture), 150.0, 106.0)
  expect tab.is_visible("Pip, on apple branch 1") and tab.count(css(".held")) == 1
}

test "food that's changed in a hurry goes to that chick, and to each one that hatches after it" {
  tab = open_school()
  tab.click(hurry)
  wait_for_song(basil)
  tab.click("Husks for Quince")
  expect tab.attribute("Husks for Quince", "aria-pressed") == "true"
  wait(30s)
  expect singers() == [0, 1, 5, 9, 13, 17, 21, 25, 29, 33, 37]
  birds = saved_aviary(tab).book.birds
  expect birds.size == 41
  for id in 1..=40 {
    expect birds[id].food == if id >= 13 and id % 4 == 1 { Food.husks } else { Food.millet }
  }
}

test "a bird can be dragged during a lesson, which carries on" {
  set_time_limit(120s)
  tab = open_with_pip_hushed()
  branch(tab, 1)
  tab.click(teach)
  expect becomes_true(6s, () => stage(tab) == "Babble")
  hold_pip_over_first_branch(tab)
  tab.pointer_up()
  var stages: List<Text> = [stage(tab)]
  for _ in 0..40 {
    wait(500ms)
    if stage(tab) != stages.last() { stages.push(stage(tab)) }
  }

  expect stages == ["Babble", "Practice", "Settle", ""]
  expect tab.is_visible("Pip, on apple branch 1")
  expect saved_aviary(tab, place: 2).elder(pip)?.is_hushed == true
  on_shelf(tab, "Show School 1")
  raise(tab, 1)
  on_shelf(tab, "Compare with School 2")
  expect tab.is_visible("The same birds up to generation 2")
}

test "a drag is cancelled if a brood grows up meanwhile" {
  set_time_limit(120s)
  tab = open_with_pip_hushed()
  tab.click(teach)
  hold_pip_over_first_branch(tab)
  expect becomes_true(30s, () => stage(tab) == "")
  expect tab.is_visible("Pip, on apple branch 2") and tab.count(css(".held")) == 0
  (before, heard) = (saved_aviary(tab), played().size)
  tab.point_at(role(:group, picture), 152.0, 106.0)
  expect tab.count(css(".held, .target")) == 0
  tab.pointer_up()
  wait(1s)
  expect tab.is_visible("Pip, on apple branch 2")
  expect saved_aviary(tab) == before and played().size == heard
}

test "a hurry's next brood cancels a finger's drag too" {
  set_time_limit(120s)
  tab = open_school()
  tab.click(hurry)
  tab.finger_down(role(:group, picture), 235.0, 96.0)
  tab.finger_move(role(:group, picture), 160.0, 344.0)
  expect tab.is_visible("Pip, on apple branch 8")
  wait_for_song(fig)
  before = saved_aviary(tab)
  tab.finger_up()
  expect tab.is_visible("Pip, on apple branch 2") and saved_aviary(tab) == before
}

test "a lesson's chicks keep the songs that they began to learn, and the next brood gets the changes" {
  tab = open_school()
  taught = saved_aviary(tab)
  note = "What you change now counts from the next brood."
  expect not tab.is_visible(note)
  tab.click(teach)
  when = each("Listen", "Settle")
  expect becomes_true(20s, () => stage(tab) == when)
  desks = tab.texts(css(".desk"))
  tab.click("Husks for Pip")
  tab.click(css(`.vacancy[data-perch="13"]`))
  expect tab.is_visible("Old Bramble, on pear branch 4") and tab.is_visible(note)
  expect tab.texts(css(".hears"))[0] == "Hears nobody, and will invent a song"
  expect tab.texts(css(".desk")) == desks and stage(tab) == when
  wait(30s)

  var untouched = copy taught
  untouched.raise_brood()
  grown = saved_aviary(tab)
  expect grown.book == untouched.book
  for id in 1..=4 {
    settled = played().filter(cue => cue.spot.bird == id and cue.voice == :grown)
    expect settled.map(cue => cue.sound) == grown.book.birds[id].sounds()
  }

  expect grown.chicks[0] == Chick { perch: 2, food: :husks } and grown.perch_of(0) == 13
  branch(tab, 0)
  expect saved_aviary(tab, place: 2) == taught
}

test "a lesson or a hurry in which nothing is changed raises the birds that it always has" {
  tab = open_school()
  var expected = saved_aviary(tab)
  (button, broods) = each((teach, 1), (hurry, 10))
  for _ in 0..broods { expected.raise_brood() }
  tab.click(button)
  wait(30s)
  expect saved_aviary(tab) == expected
}

test "a change during a lesson counts even if the browser can't save it" {
  tab = open_school()
  tab.set_storage_full(true)
  tab.click(teach)
  tab.click("Husks for Pip")
  tab.click("Skip")
  expect tab.has_text(css(".story"), "Generation 1, raised on millet")
  expect tab.attribute("Husks for Fig", "aria-pressed") == "true"
}

test "the brood's size, branching and tracing stay locked" {
  tab = open_school()
  tab.click(each(teach, hurry))
  before = all_stored(tab)
  expect ["One chick more", "One chick fewer", branch_button(0)].all(it => tab.is_disabled(it))
  tab.fire_event(branch_button(0), "click")
  tab.click("Trace syllable 1 of Old Bramble")
  expect all_stored(tab) == before and tab.count(css(".trail")) == 0
}

test "the hand is free again after a bird has flown out of it" {
  set_time_limit(120s)
  tab = open_school()
  raise(tab, 1)
  tab.click(hurry)
  is_finger = each(false, true)
  if is_finger {
    tab.finger_down(role(:group, picture), 235.0, 96.0)
    tab.finger_move(role(:group, picture), 160.0, 344.0)
  } else {
    hold_pip_over_first_branch(tab)
  }

  wait_for_song(basil)
  before = saved_aviary(tab)
  if is_finger { tab.finger_up() } else { tab.pointer_up() }
  expect before.perch_of(pip) is none and saved_aviary(tab) == before
  tab.press_in("Stop here", "enter")
  tab.drag("Quince, on apple branch 3", css(`.vacancy[data-perch="22"]`))
  expect tab.is_visible("Quince, on the bird bath")
}
