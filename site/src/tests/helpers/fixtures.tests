// Pages that already have a school or several, for a test to begin with.
import json
import test_tabs { BrowserTab, open_tab, wait }
import ../../rules/samples { family }
import ./keeper { add_school, branch, on_shelf, open_shelf, raise }
import ./saves { open_save, save_of }

// Opens a school with the song that the composer starts with, and lets the old finch finish it.
pub fn open_school() -> BrowserTab {
  tab = open_tab("/")
  tab.click("Teach it to Old Bramble")
  wait(2s)
  tab
}

// Opens a school whose history is the hand-written family. Old Bramble has flown, Pip, Hazel and
// Moss are its elders, and Tansy is a chick on the swing.
pub fn open_family() -> BrowserTab {
  elders = `[{"id":1,"perch":2},{"id":2,"perch":10},{"id":3,"perch":6}]`
  aviary = `{"book":`
    + json.encode(family())
    + `,"elders":`
    + elders
    + `,"chicks":[{"perch":21}],"seed":1}`
  open_save(save_of(aviary))
}

// School 1 is the hand-written family, and School 2, which is on show, sings Waterfall.
pub fn open_two() -> BrowserTab {
  tab = open_family()
  add_school(tab, "Waterfall")
  wait(3s)
  tab
}

// The shelf is open, and School 3 is on show.
pub fn open_three() -> BrowserTab {
  tab = open_school()
  for _ in 0..2 { add_school(tab, "Question") }
  open_shelf(tab)
  tab
}

// School 1 has a brood that isn't saved, and School 2 is on show.
pub fn open_with_brood_waiting() -> BrowserTab {
  tab = open_school()
  branch(tab, 0)
  on_shelf(tab, "Show School 1")
  tab.set_storage_full(true)
  raise(tab, 1)
  on_shelf(tab, "Show School 2")
  tab
}
