// Reads what the page has saved, and opens it on a save that a test has made.
import json { Json }
import test_tabs { BrowserTab, open_blank_tab, open_tab }
import ../../rules/aviary { Aviary }
import ../../rules/tune { Preset }

// The shelf's places are counted from 1 here, as their keys are.
pub fn key_of(place: Int) -> Text {
  if place == 1 { "finch-song-school" } else { "finch-song-school-{place}" }
}

pub fn saved_text(tab: BrowserTab, place: Int = 1) -> Text? { tab.stored(:local, key_of(place)) }

data Stored is Json { aviary: Aviary }

pub fn saved_aviary(tab: BrowserTab, place: Int = 1) -> Aviary {
  text = saved_text(tab, place: place) else panic("nothing is saved")
  json.try_decode<Stored>(text)?.aviary else panic("what's saved can't be read")
}

pub fn all_stored(tab: BrowserTab) -> List<(Text, Text?)> {
  tab.stored_keys(:local).map(key => (key, tab.stored(:local, key)))
}

pub fn open_save(text: Str, is_phone: Bool = false) -> BrowserTab {
  tab = open_blank_tab()
  if is_phone { tab.add_touch_screen() }
  tab.store(:local, key_of(1), text)
  tab.visit("/")
  tab
}

// The save of a school that has this JSON for its aviary.
pub fn save_of(aviary: Str) -> Text { `{"aviary":` + aviary + "}" }

pub fn open_aviary(aviary: Aviary, is_phone: Bool = false) -> BrowserTab {
  open_save(save_of(json.encode(aviary)), is_phone: is_phone)
}

// Morning greeting, after this many broods of four. So generation g ends with bird 4g.
pub fn aviary_after(broods: Size) -> Aviary {
  var aviary = Aviary(Preset.greeting.sounds(), 1)
  for _ in 0..broods { aviary.raise_brood() }
  aviary
}

// Opens the page in another browser, which begins with all that this one has stored.
pub fn open_copy(tab: BrowserTab) -> BrowserTab {
  other = open_tab("/", browser: "elsewhere")
  for (key, text) in all_stored(tab) { other.store(:local, key, text) }
  other
}
