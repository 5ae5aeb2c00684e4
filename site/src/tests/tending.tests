// Moving, hushing and feeding the birds during a lesson or a hurry.
import test_tabs { BrowserTab, becomes_true, css, wait }
import ../rules/bird { BirdId, Food }
import ../rules/perching { Chick }
import ../state/speaker { Speaker }
import ./helpers/fixtures { open_school }
import ./helpers/keeper { branch, branch_button, name_in_halo, on_shelf, picture, raise, stage }
import ./helpers/listening { FakeSpeaker, played, singers, wait_for_song }
import ./helpers/saves { all_stored, saved_aviary }

with test_tabs, Speaker = FakeSpeaker {}

const teach = "Raise the brood"
const hurry = "Hurry through 10 generations"

const pip: BirdId = 1
const fig: BirdId = 5
const basil: BirdId = 9

// Pip has just grown up, and is on apple branch 2.
fn open_with_pip_hushed() -> BrowserTab {
  tab = open_school()
  raise(tab, 1)
  tab.press_in("Hush", "enter")
  tab
}

fn hold_pip_over_first_branch(tab: BrowserTab) {
  tab.point_at(picture(), 235.0, 96.0)
  tab.pointer_down()
  tab.point_at(picture(), 150.0, 106.0)
  expect tab.is_visible("Pip, on apple branch 1") and tab.count(css(".held")) == 1
}

test "food that's changed in a hurry goes to that chick, and to each one that hatches after it" {
  tab = open_school()
  tab.click(hurry)
  wait_for_song(basil)
  tab.click("Husks for Quince")
  expect tab.attribute("Husks for Quince", "aria-pressed") == "true"
  wait(30s)
  expect singers() == [0, 1, 5, 9, 13, 17, 21, 25, 29, 33, 37]
  birds = saved_aviary(tab).book.birds
  expect birds.size == 41
  for id in 1..=40 {
    expect birds[id].food == if id >= 13 and id % 4 == 1 { Food.husks } else { Food.millet }
  }
}

test "a bird can be dragged during a lesson, which carries on" {
  set_time_limit(120s)
  tab = open_with_pip_hushed()
  branch(tab, 1)
  tab.click(teach)
  expect becomes_true(6s, () => stage(tab) == "Babble")
  hold_pip_over_first_branch(tab)
  tab.pointer_up()
  var stages: List<Text> = [stage(tab)]
  for _ in 0..40 {
    wait(500ms)
    if stage(tab) != stages.last() { stages.push(stage(tab)) }
  }

  expect stages == ["Babble", "Practice", "Settle", ""]
  expect tab.is_visible("Pip, on apple branch 1")
  expect saved_aviary(tab, place: 2).elder(pip)?.is_hushed == true
  on_shelf(tab, "Show School 1")
  raise(tab, 1)
  on_shelf(tab, "Compare with School 2")
  expect tab.is_visible("The same birds up to generation 2")
}

test "a drag is cancelled if a brood grows up meanwhile" {
  set_time_limit(120s)
  tab = open_with_pip_hushed()
  tab.click(teach)
  hold_pip_over_first_branch(tab)
  expect becomes_true(30s, () => stage(tab) == "")
  expect tab.is_visible("Pip, on apple branch 2") and tab.count(css(".held")) == 0
  (before, heard) = (saved_aviary(tab), played().size)
  tab.point_at(picture(), 152.0, 106.0)
  expect tab.count(css(".held, .target")) == 0
  tab.pointer_up()
  wait(1s)
  expect tab.is_visible("Pip, on apple branch 2")
  expect saved_aviary(tab) == before and played().size == heard
}

test "a hurry's next brood cancels a finger's drag too" {
  set_time_limit(120s)
  tab = open_school()
  tab.click(hurry)
  tab.finger_down(picture(), 235.0, 96.0)
  tab.finger_move(picture(), 160.0, 344.0)
  expect tab.is_visible("Pip, on apple branch 8")
  wait_for_song(fig)
  before = saved_aviary(tab)
  tab.finger_up()
  expect tab.is_visible("Pip, on apple branch 2") and saved_aviary(tab) == before
}

test "a lesson's chicks keep the songs that they began to learn, and the next brood gets the changes" {
  set_time_limit(120s)
  tab = open_school()
  taught = saved_aviary(tab)
  note = "What you change now counts from the next brood."
  expect not tab.is_visible(note)
  tab.click(teach)
  when = each("Listen", "Settle")
  expect becomes_true(20s, () => stage(tab) == when)
  desks = tab.texts(css(".desk"))
  tab.click("Husks for Pip")
  tab.click(css(`.vacancy[data-perch="13"]`))
  expect tab.is_visible("Old Bramble, on pear branch 4") and tab.is_visible(note)
  expect tab.texts(css(".hears"))[0] == "Hears nobody, and will invent a song"
  expect tab.texts(css(".desk")) == desks and stage(tab) == when
  wait(30s)

  var untouched = copy taught
  untouched.raise_brood()
  grown = saved_aviary(tab)
  expect grown.book == untouched.book
  for id in 1..=4 {
    settled = played().filter(cue => cue.spot.bird == id and cue.voice == :grown)
    expect settled.map(cue => cue.sound) == grown.book.birds[id].sounds()
  }

  expect grown.chicks[0] == Chick { perch: 2, food: :husks } and grown.perch_of(0) == 13
  branch(tab, 0)
  expect saved_aviary(tab, place: 2) == taught
}

test "the brood's size, branching and tracing stay locked" {
  tab = open_school()
  tab.click(each(teach, hurry))
  before = all_stored(tab)
  expect ["One chick more", "One chick fewer", branch_button(0)].all(it => tab.is_disabled(it))
  tab.fire_event(branch_button(0), "click")
  tab.click("Trace syllable 1 of Old Bramble")
  expect all_stored(tab) == before and tab.count(css(".trail")) == 0
}

test "the hand is free again after a bird has flown out of it" {
  set_time_limit(120s)
  tab = open_school()
  raise(tab, 1)
  tab.click(hurry)
  is_finger = each(false, true)
  if is_finger {
    tab.finger_down(picture(), 235.0, 96.0)
    tab.finger_move(picture(), 160.0, 344.0)
  } else {
    hold_pip_over_first_branch(tab)
  }

  wait_for_song(basil)
  before = saved_aviary(tab)
  if is_finger { tab.finger_up() } else { tab.pointer_up() }
  expect before.perch_of(pip) is none and saved_aviary(tab) == before
  tab.press_in("Stop here", "enter")
  tab.drag("Quince, on apple branch 3", css(`.vacancy[data-perch="22"]`))
  expect tab.is_visible("Quince, on the bird bath")
}

test "a bird's card plays nothing in a hurry" {
  tab = open_school()
  tab.click(hurry)
  for button in ["Sing", "From babble to song", css(".song .tile:first-child")] {
    expect tab.is_disabled(button)
  }
}

fn tab_to(tab: BrowserTab, target: Str, key: Str) {
  for _ in 0..20 {
    if not tab.is_focused(target) { tab.press(key) }
  }

  expect tab.is_focused(target)
}

test "the keyboard alone moves a bird during a lesson, and the move outlasts a reload" {
  set_time_limit(120s)
  tab = open_with_pip_hushed()
  tab.press_in("Show Fig", "enter")
  tab.press_in(teach, "enter")
  scores = Speaker.begin_score.calls.size
  tab_to(tab, "Pip, on apple branch 2", "shift+tab")
  tab.press("enter")
  tab_to(tab, "Perch", "tab")
  tab.press("up")
  expect tab.is_visible("Pip, on apple branch 1") and tab.texts(css(".picked b")) == ["Pip"]
  expect Speaker.begin_score.calls.size == scores
  expect stage(tab) == "Listen" and tab.count(css(".desk")) == 4 and tab.is_visible("Wake")
  tab.reload()
  expect tab.is_visible("Pip, on apple branch 1") and tab.is_visible("Show Fig")
  expect saved_aviary(tab).elder(pip)?.is_hushed == true and saved_aviary(tab).book.birds.size == 5
}

test "an elder that's hushed or woken during a lesson stays so, and the brood heard what it did" {
  tab = open_school()
  was_hushed = each(false, true)
  if was_hushed { tab.click("Hush") }
  tab.click(teach)
  tab.press_in(if was_hushed { "Wake" } else { "Hush" }, "enter")
  tab.click("Skip")
  grown = saved_aviary(tab)
  expect grown.elder(0)?.is_hushed == (not was_hushed) and name_in_halo(tab) == "Old Bramble"
  expect grown.book.birds[1..].all(bird => bird.heard.has(0) == (not was_hushed))
}

test "a lesson offers no perch to a bird that has flown" {
  tab = open_school()
  raise(tab, 2)
  tab.click("Hear Old Bramble")
  tab.click(teach)
  expect tab.texts(css(".picked")) == ["Select a bird to tend it."]
}
