import random
import test_tabs { BrowserTab, css, open_tab, wait }
import ../rules/names { name }
import ../state/speaker { Speaker }
import ../tests/helpers/fixtures { open_family }
import ../tests/helpers/keeper { branch }
import ../tests/helpers/listening { FakeSpeaker, played }
import ../tests/helpers/saves { aviary_after, key_of, open_aviary, saved_aviary }

with test_tabs, Speaker = FakeSpeaker {}

fn trace_moss(syllable: Int) -> BrowserTab {
  tab = open_family()
  tab.press_in("Moss, on apple branch 7", "enter")
  wait(1s)
  tab.click(css(".song .tile:nth-child({syllable})"))
  wait(2s)
  tab
}

test "a syllable is played back through every bird that passed it on, and forward again" {
  tab = trace_moss(2)
  expect tab.texts(css(".relay .tile")) == [
    "Moss gen. 2 · B♭6 now a whistle",
    "Pip gen. 1 · B6 −1.0 semitones",
    "Old Bramble gen. 0 · C7 invented by you",
  ]
  expect tab.is_visible(
    "You invented it as a chirp. 2 birds later, it has drifted −2.5 semitones and become a whistle."
  )
  tab.click("From the source")
  wait(2s)
  expect played()[3..].map(cue => Int(cue.sound.pitch)) == [2150, 2300, 2400, 2400, 2300, 2150]
}

test "a trail ends at the bird that invented the syllable" {
  tab = trace_moss(3)
  expect tab.texts(css(".relay b")) == ["Moss", "Hazel"]
  expect tab.is_visible(
    "Hazel invented it as a trill. 1 bird later, it has drifted +2.0 semitones."
  )
}

test "the trail is put away by its button, Escape, a lesson, or another tab's starting over" {
  tab = trace_moss(1)
  expect tab.is_visible("Moss’s up-slide")
  match each(0..4) {
    0 => tab.click("Close")
    1 => tab.press("escape")
    2 => tab.click("Raise the brood")
    else => tab.store(:local, key_of(1), none)
  }

  expect tab.count(css(".trail")) == 0
}

test "tracing leaves the aviary as it was" {
  tab = open_family()
  before = saved_aviary(tab)
  for button in ["Trace syllable 2 of Moss", "From the source", "Back in time", "Close"] {
    tab.click(button)
    wait(2s)
    expect saved_aviary(tab) == before
  }
}

// Each generation has four birds, and the youngest grown one's card is on show.
fn open_history(generations: Size, is_phone: Bool = false) -> BrowserTab {
  tab = open_aviary(aviary_after(generations), is_phone: is_phone)
  tab.press_in("Hear {name(4 * generations)}", "enter")
  wait(3s)
  tab
}

fn page_top(tab: BrowserTab) -> F64 { tab.bounding_box(css("main")).y }

test "a syllable hands the focus to its trail, which plays once and hands it back" {
  set_time_limit(120s)
  tab = open_history(10)
  is_on_card = each(true, false)
  syllable = if is_on_card {
    css(".song .tile:first-child")
  } else {
    "Trace syllable 1 of {name(40)}"
  }

  tab.focus(syllable)
  (top, already_played) = (page_top(tab), played().size)
  if is_on_card { tab.press("enter") } else { tab.click(syllable) }
  expect tab.is_focused("Back in time")
  wait(8s)
  expect played()[already_played..].map(cue => name(cue.spot.bird)) == tab.texts(css(".relay b"))
  expect page_top(tab) == top
  tab.press("tab")
  expect tab.is_focused("From the source")
  if each(true, false) { tab.press("escape") } else { tab.click("Close") }
  expect tab.is_focused(syllable) and page_top(tab) == top
}

test "closing a trail leaves the focus on Mute" {
  tab = trace_moss(1)
  tab.press_in("Mute", "escape")
  expect tab.count(css(".trail")) == 0 and tab.is_focused("Mute")
}

test "Mute can be pressed while a long trail is open, wherever the page is scrolled to" {
  set_time_limit(120s)
  tab = open_history(20)
  tab.resize(each(1366, 390), 800)
  tab.scroll_by(css("#songlines"), 0.0, -5000.0)
  tab.click(css(".song .tile:first-child"))
  expect tab.count(css(".relay .tile")) > 10
  for (button, next) in [("Mute", "Unmute"), ("Unmute", "Mute")] {
    box = tab.bounding_box(button)
    expect box.y >= 0.0 and not box.overlaps(tab.bounding_box(css(".trail")))
    tab.point_at(button, box.width / 2.0, box.height / 2.0)
    tab.pointer_down()
    tab.pointer_up()
    expect tab.is_visible(next) and tab.count(css(".trail")) == 1
    tab.scroll_by(css("#songlines"), 0.0, 600.0)
  }
}

type Singer = pip | moss
type Press = click | enter | space

type Move =
  | pick_on_card(is_first: Bool, press: Press)
  | pick_in_songlines(singer: Singer, press: Press)
  | select(singer: Singer)
  | leave_trail
  | enter_trail
  | click_heading
  | close
  | escape
  | change_in_other_tab

fn Singer.label(self) -> Text {
  if self == :pip { "Pip" } else { "Moss" }
}

fn pick(tab: BrowserTab, syllable: Str, press: Press) {
  if press == :click { tab.click(syllable) } else { tab.press_in(syllable, press.name) }
}

// Makes each move, and checks where the focus is after it.
fn follow_focus(moves: [Move]) {
  (tab, other) = (open_family(), open_tab("/"))
  tab.press_in("Hear Moss", "enter")
  var on_show = Singer.moss, focus = "Hear Moss", is_in_trail = false
  var picked = "", its_card: Singer? = none
  for move in moves {
    is_open = tab.count(css(".trail")) == 1
    match move {
      :pick_on_card(is_first, press) => {
        (picked, its_card) = (css(".song .tile:nth-child({if is_first { 1 } else { 2 }})"), on_show)
        pick(tab, picked, press)
        (focus, is_in_trail) = ("Back in time", true)
      }
      :pick_in_songlines(singer, press) => {
        (picked, its_card) = ("Trace syllable 2 of {singer.label()}", none)
        pick(tab, picked, press)
        (focus, is_in_trail) = ("Back in time", true)
      }
      :select(singer) => {
        (on_show, focus, is_in_trail) = (singer, "Hear {singer.label()}", false)
        tab.press_in(focus, "enter")
      }
      :leave_trail => {
        (focus, is_in_trail) = ("Mute", false)
        tab.focus(focus)
      }
      :enter_trail | :click_heading | :close if not is_open => continue
      :enter_trail => {
        (focus, is_in_trail) = (css("#relay-0"), true)
        tab.focus(focus)
      }
      :click_heading => {
        (focus, is_in_trail) = (css(".trail"), true)
        tab.click(css("#trail"))
      }
      :close => tab.click("Close")
      :escape => tab.press("escape")
      :change_in_other_tab => other.click(
        if saved_aviary(other).chicks[0].food == :husks {
          "Grubs for Tansy"
        } else {
          "Husks for Tansy"
        }
      )
    }

    if move is :close or (is_in_trail and move is :escape | :change_in_other_tab) {
      focus = if (its_card else on_show) == on_show { picked } else { css(".bird-card") }
      is_in_trail = false
    }

    expect tab.is_focused(focus)
  }
}

test "the focus is where it should be, whatever is done with a trail" {
  set_time_limit(180s)
  var moves: List<Move> = [:select(:pip), :select(:moss), :leave_trail, :enter_trail]
  moves += [:click_heading, :change_in_other_tab]
  for press in Press.all {
    moves += [:pick_on_card(true, press), :pick_on_card(false, press), :close, :escape]
    moves += [:pick_in_songlines(:pip, press), :pick_in_songlines(:moss, press)]
  }

  var rng = random.new(1)
  follow_focus(List.filled_by(200, _ => moves[rng.below(moves.size)]))
}

test "the card takes the focus if the syllable's own card has gone, and not if it's back" {
  var moves: List<Move> = [:pick_on_card(true, :enter), :select(:pip)]
  if each(true, false) { moves.push(:select(:moss)) }
  follow_focus(moves + [:enter_trail, each(Move.close, Move.escape, Move.change_in_other_tab)])
}

test "the card takes the focus if the songlines have turned to a page without the syllable" {
  tab = open_history(13)
  tab.click("Trace syllable 1 of {name(52)}")
  tab.click("Earlier")
  tab.click("Close")
  expect tab.is_focused(css(".bird-card"))
}

test "neither picking a second syllable nor closing the trail scrolls the page" {
  set_time_limit(120s)
  tab = open_family()
  (width, height) = each((1366, 768), (390, 800), (1366, 1400))
  tab.resize(width, height)
  tab.click("Trace syllable 1 of Moss")
  tab.scroll_by(css("#songlines"), 0.0, 3000.0)
  tab.focus(each(css(".song .tile:first-child"), "Trace syllable 1 of Pip"))
  top = page_top(tab)
  tab.press("enter")
  wait(2s)
  expect page_top(tab) == top

  // The keeper scrolls away to look at something, and isn't dragged back.
  tab.scroll_by(css("#songlines"), 0.0, -3000.0)
  tab.press("escape")
  expect page_top(tab) == 0.0
}

// Touches a button where it is, which has to be in the window with nothing over it. The masthead
// may grow as Mute becomes Unmute, so it's the songlines that mustn't move.
fn touch(tab: BrowserTab, button: Str, window_height: Int) {
  (box, top) = (tab.bounding_box(button), tab.bounding_box(css(".songlines")).y)
  expect box.y >= 0.0 and box.y + box.height <= F64(window_height)
  tab.finger_down(button, box.width / 2.0, box.height / 2.0)
  tab.finger_up()
  expect (tab.bounding_box(css(".songlines")).y - top).abs() < 1.0
}

test "in a window 260 high, a trail from the songlines can be played, muted and closed by touch" {
  set_time_limit(120s)
  tab = open_history(10, is_phone: true)
  tab.resize(568, 260)
  tab.click("Trace syllable 1 of {name(40)}")
  singers = tab.texts(css(".relay b"))
  for (button, order) in [("From the source", singers.reversed()), ("Back in time", singers)] {
    already_played = played().size
    touch(tab, button, 260)
    wait(8s)
    expect played()[already_played..].map(cue => name(cue.spot.bird)) == order
  }

  touch(tab, "Mute", 260)
  touch(tab, "Close", 260)
  expect tab.is_visible("Unmute") and tab.count(css(".trail")) == 0
}

test "in a short window, a trail from the card follows its singer without moving the page" {
  set_time_limit(120s)
  tab = open_history(10, is_phone: true)
  (width, height) = each((667, 300), (568, 260))
  tab.resize(width, height)
  tab.focus(css(".song .tile:first-child"))
  top = page_top(tab)
  tab.press("enter")
  for _ in 0..16 {
    wait(500ms)
    expect page_top(tab) == top
  }

  last = tab.bounding_box(css(".relay .tile:last-child"))
  expect tab.overflows_horizontally(css(".relay")) and last.x + last.width <= F64(width)
  touch(tab, "Close", height)
  expect tab.count(css(".trail")) == 0
}

test "in any window, wherever it's scrolled to and whatever messages show, a trail traps nobody" {
  set_time_limit(180s)
  tab = open_history(6, is_phone: true)
  (width, height) = each((320, 260), (568, 260), (1366, 260), (390, 490), (1366, 768))
  syllable = each(css(".song .tile:first-child"), "Trace syllable 1 of {name(24)}")
  tab.resize(width, height)
  tab.set_storage_full(true)
  tab.press_in("Hush", "enter")
  tab.press_in(syllable, "enter")
  for distance in [-9000.0, 700.0, 9000.0] {
    for _ in 0..2 { branch(tab, 0) }
    tab.scroll_by(css(".masthead"), 0.0, distance)
    expect tab.count(css(".toast")) >= 2 and tab.count(css(".unsaved p")) == 1
    for button in ["From the source", "Mute", "Unmute", "Back in time"] {
      touch(tab, button, height)
    }

    (top, trail) = (page_top(tab), tab.bounding_box(css(".trail")))
    expect trail.y + trail.height <= F64(height)
    wait(4s)
    expect page_top(tab) == top
  }

  touch(tab, "Close", height)
  expect tab.count(css(".trail")) == 0
}
