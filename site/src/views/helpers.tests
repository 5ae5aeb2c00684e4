// What the page tests share.
import json { Json }
import test_tabs { BrowserTab, open_blank_tab, open_tab, wait }
import ../rules/aviary { Aviary }
import ../rules/samples { family }
import ../rules/score { Cue }
import ../state/speaker { Speaker }

pub data FakeSpeaker {}

pub FakeSpeaker is Speaker {
  fn start_over(self) {}
  fn schedule(self, _cue: Cue) {}
  fn silence(self) {}
}

// Opens a school with the song that the composer starts with, and lets the old finch finish it.
pub fn open_school() -> BrowserTab {
  tab = open_tab("/")
  tab.click("Teach it to Old Bramble")
  wait(2s)
  tab
}

// Every cue that has been sent to the speaker so far.
pub fn played() -> List<Cue> { Speaker.schedule.calls.map(call => call.args.cue) }

data Stored is Json { aviary: Aviary }

pub fn saved_aviary(tab: BrowserTab) -> Aviary {
  text = tab.stored(:local, "finch-song-school") else panic("nothing is saved")
  json.try_decode<Stored>(text)?.aviary else panic("what's saved can't be read")
}

// Opens a school whose history is the hand-written family. Old Bramble has flown, Pip, Hazel and
// Moss are its elders, and Tansy is a chick on the swing.
pub fn open_family() -> BrowserTab {
  elders = `[{"id":1,"perch":2},{"id":2,"perch":10},{"id":3,"perch":6}]`
  aviary = `{"book":`
    + json.encode(family())
    + `,"elders":`
    + elders
    + `,"chicks":[{"perch":21}],"seed":1}`
  open_save(`{"aviary":` + aviary + "}")
}

pub fn open_save(text: Str) -> BrowserTab {
  tab = open_blank_tab()
  tab.store(:local, "finch-song-school", text)
  tab.visit("/")
  tab
}
