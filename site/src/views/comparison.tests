import test_tabs { BrowserTab, css, open_tab, wait }
import ../state/speaker { Speaker }
import ../tests/helpers/fixtures { open_family, open_school }
import ../tests/helpers/keeper { add_school, branch, on_shelf, open_shelf, raise }
import ../tests/helpers/listening { FakeSpeaker, played }
import ../tests/helpers/saves { all_stored, saved_aviary }

with test_tabs, Speaker = FakeSpeaker {}

const picker = "Generation to compare"
const mark = css(".chart > svg .shared")

fn figures(tab: BrowserTab, within: Str) -> List<Text> { tab.texts(css("{within} .figures dd")) }

fn lit(tab: BrowserTab, within: Str) -> Int {
  tab.count(css("{within} :is(.sounding, .playing, .voice)"))
}

test "a branch that fed one chick husks is compared at the last generation that both have reached" {
  set_time_limit(120s)
  tab = open_school()
  raise(tab, 4)
  after_fourth = figures(tab, ".stage")
  raise(tab, 6)
  original = saved_aviary(tab)
  branch(tab, 3)
  tab.click("Husks for Quince")
  raise(tab, 1)
  (own, other) = (saved_aviary(tab, place: 2).book.birds, original.book.birds)
  expect own[14..] == other[14..17] and own[13].song != other[13].song

  stored = all_stored(tab)
  on_shelf(tab, "Compare with School 1")
  expect tab.is_focused(css("#comparison")) and tab.value(picker) == "4"
  expect tab.texts(css(".comparison option")) == List.filled_by(5, it => "Generation {it}")
  expect figures(tab, ".other") == after_fourth and figures(tab, ".own") == figures(tab, ".stage")
  expect figures(tab, ".own") != after_fourth
  expect tab.texts(css(".other .tile")) == ["Quince", "Ivy", "Burr", "Maple"]
  expect tab.texts(css(".keys li")) == ["School 2", "School 1", "The same birds up to generation 3"]
  expect tab.attribute(mark, "d") == "M119 4V164"

  already_played = played().size
  tab.click("Hear both")
  var turns = List<Text>()
  for _ in 0..60 {
    (here, there) = (lit(tab, ".own") > 0, lit(tab, ".other") > 0)
    expect not (here and there) and (here or lit(tab, ":is(.stage, .history)") == 0)
    turn = tab.texts(css(".own .playing")).map(it => "{it} here")
      + tab.texts(css(".other .playing")).map(it => "{it} there")
    if turn.first() != turns.last() { turns.append(turn) }
    wait(80ms)
  }

  expect turns == ["Quince here", "Quince there"]
  expect played()[already_played..].map(cue => cue.sound) == own[13].sounds() + other[13].sounds()
  expect all_stored(tab) == stored and saved_aviary(tab) == original
}

// The hand-written family, and a school that has raised three broods on Waterfall.
fn compare_strangers() -> BrowserTab {
  tab = open_family()
  add_school(tab, "Waterfall")
  raise(tab, 3)
  on_shelf(tab, "Compare with School 1")
  tab
}

// In the family's generation 1, Pip averages 2100 and Hazel 1500, against Old Bramble's 2000.
test "each side has its own figures and songs, as they stood at the generation that's picked" {
  tab = compare_strangers()
  expect figures(tab, ".other") == ["−3.0", "2 of 3", "3"]
  expect tab.texts(css(".other .tile")) == ["Moss"]
  expect tab.texts(css(".own .tile")) == ["Fig", "Juniper", "Clover", "Sorrel"]
  already_played = played().size
  tab.click("Hear both")
  wait(5s)
  expect Set.of(played()[already_played..].map(cue => (Int(cue.spot.bird), cue.is_visitor)))
    == Set.of([(5, false), (3, true)])

  tab.type(picker, "Generation 1")
  expect figures(tab, ".other") == ["−2.0", "3 of 3", "3"]
  tab.click("Hear Hazel in School 1")
  wait(2s)
  expect played()[played().size - 2..].map(cue => Int(cue.sound.pitch)) == [2100, 900]
  tab.type(picker, "Generation 0")
  expect figures(tab, ".own") == ["0.0", "7 of 7", "1"]
}

// A semitone is 37.5 high and a generation 27 wide. The family drifts by 0, −2 and −3 semitones.
test "the chart has both lines on one scale, and marks no generation if their first songs differ" {
  tab = open_family()
  add_school(tab, "Waterfall")
  on_shelf(tab, "Compare with School 1")
  expect tab.texts(css(".chart .level")) == ["0.0", "−1.0", "−2.0", "−3.0", "−4.0"]
  expect tab.attribute(css(".chart > svg .dashed polyline"), "points") == "38,10 65,85 92,122.5"
  expect tab.attribute(css(".chart > svg .series:not(.dashed) polyline"), "points") == "38,10"
  expect tab.texts(css(`.keys li:has([aria-label="Dashed line"])`)) == ["School 1"]
  expect tab.count(mark) == 0 and tab.is_visible("They differ from the first song on.")
}

test "a muted comparison lights its birds, and plays nothing" {
  tab = compare_strangers()
  tab.click("Mute")
  already_played = played().size
  tab.click(each("Hear both", "Hear Moss in School 1"))
  expect lit(tab, ".comparison") > 0
  wait(5s)
  expect played().size == already_played
}

test "a comparison is put away, and falls silent, by its button, Escape or a change of school" {
  tab = compare_strangers()
  tab.click("Hear both")
  match each(0..4) {
    0 => tab.click("Stop comparing")
    1 => tab.press("escape")
    2 => on_shelf(tab, "Show School 1")
    else => on_shelf(open_tab("/"), "New school")
  }

  already_played = played().size
  wait(5s)
  expect tab.count(css(".comparison")) == 0 and played().size == already_played
}

test "a lesson goes on beside a comparison, which can't be played meanwhile" {
  tab = open_school()
  branch(tab, 0)
  tab.click("Raise the brood")
  on_shelf(tab, "Compare with School 1")
  expect tab.is_disabled("Hear both") and tab.is_disabled("Hear Old Bramble in School 1")
  stops = Speaker.begin_score.calls.size
  tab.click("Stop comparing")
  expect Speaker.begin_score.calls.size == stops and tab.is_focused(css("#shelf"))
  wait(30s)
  expect tab.is_visible("Generation 2")
}

test "opening a comparison puts away the trail that would cover it" {
  tab = open_family()
  branch(tab, 2)
  tab.click(css(".song .tile:first-child"))
  expect tab.count(css(".trail")) == 1
  on_shelf(tab, "Compare with School 1")
  expect tab.count(css(".trail")) == 0 and tab.is_focused(css("#comparison"))
}

test "only another school can be compared, and only with one that's on show" {
  tab = compare_strangers()
  buttons = css(`[aria-label^="Compare with"]`)
  open_shelf(tab)
  expect tab.count(buttons) == 1
  tab.click("New school")
  open_shelf(tab)
  expect tab.count(buttons) == 0
}
