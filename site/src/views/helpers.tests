// What the page tests share.
import json { Json }
import test_tabs { BrowserTab, open_tab, wait }
import ../rules/aviary { Aviary }
import ../rules/score { Cue }
import ../state/speaker { Speaker }

pub data FakeSpeaker {}

pub FakeSpeaker is Speaker {
  fn start_over(self) {}
  fn schedule(self, _cue: Cue) {}
}

// Opens a school with the song that the composer starts with, and lets the old finch finish it.
pub fn open_school() -> BrowserTab {
  tab = open_tab("/")
  tab.click("Teach it to Old Bramble")
  wait(2s)
  tab
}

// Every cue that has been sent to the speaker so far.
pub fn played() -> List<Cue> { Speaker.schedule.calls.map(call => call.args.cue) }

data Stored is Json { aviary: Aviary }

pub fn saved_aviary(tab: BrowserTab) -> Aviary {
  text = tab.stored(:local, "finch-song-school") else panic("nothing is saved")
  json.try_decode<Stored>(text)?.aviary else panic("what's saved can't be read")
}
