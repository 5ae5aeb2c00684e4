// What the page tests share.
import json { Json }
import test_tabs { BrowserTab, css, open_blank_tab, open_tab, wait }
import ../rules/aviary { Aviary }
import ../rules/samples { family }
import ../rules/score { Cue }
import ../state/speaker { Speaker }

pub data FakeSpeaker {}

pub FakeSpeaker is Speaker {
  fn start_over(self) {}
  fn schedule(self, _cue: Cue) -> Bool { false }
  fn silence(self) {}
}

// Opens a school with the song that the composer starts with, and lets the old finch finish it.
pub fn open_school() -> BrowserTab {
  tab = open_tab("/")
  tab.click("Teach it to Old Bramble")
  wait(2s)
  tab
}

// Every cue that has been sent to the speaker so far.
pub fn played() -> List<Cue> { Speaker.schedule.calls.map(call => call.args.cue) }

data Stored is Json { aviary: Aviary }

// The shelf's places are counted from 1 here, as their keys are.
pub fn saved_aviary(tab: BrowserTab, place: Int = 1) -> Aviary {
  key = if place == 1 { "finch-song-school" } else { "finch-song-school-{place}" }
  text = tab.stored(:local, key) else panic("nothing is saved")
  json.try_decode<Stored>(text)?.aviary else panic("what's saved can't be read")
}

// Opens a school whose history is the hand-written family. Old Bramble has flown, Pip, Hazel and
// Moss are its elders, and Tansy is a chick on the swing.
pub fn open_family() -> BrowserTab {
  elders = `[{"id":1,"perch":2},{"id":2,"perch":10},{"id":3,"perch":6}]`
  aviary = `{"book":`
    + json.encode(family())
    + `,"elders":`
    + elders
    + `,"chicks":[{"perch":21}],"seed":1}`
  open_save(`{"aviary":` + aviary + "}")
}

pub fn open_save(text: Str, is_phone: Bool = false) -> BrowserTab {
  tab = open_blank_tab()
  if is_phone { tab.add_touch_screen() }
  tab.store(:local, "finch-song-school", text)
  tab.visit("/")
  tab
}

pub fn all_stored(tab: BrowserTab) -> List<(Text, Text?)> {
  tab.stored_keys(:local).map(key => (key, tab.stored(:local, key)))
}

pub fn raise(tab: BrowserTab, broods: Int) {
  for _ in 0..broods {
    tab.press_in("Raise the brood", "enter")
    tab.press_in("Skip", "enter")
  }
}

pub fn open_shelf(tab: BrowserTab) { tab.press_in(css("#shelf"), "enter") }

pub fn on_shelf(tab: BrowserTab, button: Str) {
  open_shelf(tab)
  tab.press_in(button, "enter")
}

pub fn add_school(tab: BrowserTab, song: Str) {
  on_shelf(tab, "New school")
  tab.press_in(song, "enter")
  tab.press_in("Teach it to Old Bramble", "enter")
}

// What the shelf says of each school.
pub fn shelved(tab: BrowserTab) -> List<Text> {
  open_shelf(tab)
  entries = tab.texts(css(".shelf .about"))
  tab.press_in("Done", "enter")
  entries
}

// The name of the school on show, or none in the composer.
pub fn on_show(tab: BrowserTab) -> Text? {
  "{try tab.texts(css("#shelf"))[0].strip_prefix("Shelf · ")}"
}

pub fn branch_button(generation: Int) -> Text { "Branch from here, generation {generation}" }

pub fn branch(tab: BrowserTab, generation: Int) { tab.press_in(branch_button(generation), "enter") }
