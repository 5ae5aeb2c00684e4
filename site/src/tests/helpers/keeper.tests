// What the keeper does on the page, and reads from it.
import colors
import test_tabs { BrowserTab, css, role }
import ./saves { all_stored }

pub fn raise(tab: BrowserTab, broods: Int) {
  for _ in 0..broods {
    tab.press_in("Raise the brood", "enter")
    tab.press_in("Skip", "enter")
  }
}

pub fn open_shelf(tab: BrowserTab) { tab.press_in(css("#shelf"), "enter") }

pub fn on_shelf(tab: BrowserTab, button: Str) {
  open_shelf(tab)
  tab.press_in(button, "enter")
}

pub fn add_school(tab: BrowserTab, song: Str) {
  on_shelf(tab, "New school")
  tab.press_in(song, "enter")
  tab.press_in("Teach it to Old Bramble", "enter")
}

// What the shelf says of each school.
pub fn shelved(tab: BrowserTab) -> List<Text> {
  open_shelf(tab)
  entries = tab.texts(css(".shelf .about"))
  tab.press_in("Done", "enter")
  entries
}

// The name of the school on show, or none in the composer.
pub fn on_show(tab: BrowserTab) -> Text? {
  "{try tab.texts(css("#shelf"))[0].strip_prefix("Shelf · ")}"
}

pub fn branch_button(generation: Int) -> Text { "Branch from here, generation {generation}" }

pub fn branch(tab: BrowserTab, generation: Int) { tab.press_in(branch_button(generation), "enter") }

pub fn release(tab: BrowserTab) {
  tab.press_in("Start over", "enter")
  tab.press_in("Release them", "enter")
}

// The note and length of each syllable in the composer.
pub fn notes(tab: BrowserTab) -> List<Text> { tab.texts(css(".note p")) }

// The picture of the aviary, to point at.
pub fn picture() -> Text { role(:group, "The aviary") }

// The selected bird has its name on the card, except during a lesson, and a halo in the picture,
// unless it has flown.
pub fn name_on_card(tab: BrowserTab) -> Text { tab.texts(css(".bird-card h2")).join(", ") }

pub fn name_in_halo(tab: BrowserTab) -> Text {
  tab.texts(css(".resident.selected .name")).join(", ")
}

pub fn brood_heading(tab: BrowserTab) -> Text { tab.texts(css("#brood")).join(", ") }

// Which stage the lesson is at, or "" if there's no lesson.
pub fn stage(tab: BrowserTab) -> Text { tab.texts(css(`[aria-current="step"]`)).join(", ") }

// The shelf has to be open.
pub fn rename(tab: BrowserTab, name: Str, typed: Str) {
  tab.press_in("Rename {name}", "enter")
  expect tab.is_focused("New name for {name}")
  tab.type("New name for {name}", typed)
  tab.press("enter")
}

// Tries for a branch and a new school, which both have to be refused and to change nothing.
pub fn expect_no_more_schools(tab: BrowserTab, reason: Str) {
  before = (all_stored(tab), shelved(tab), on_show(tab))
  branch(tab, 0)
  expect tab.has_text(css(".toast"), reason)
  on_shelf(tab, "New school")
  expect tab.texts(css(`.shelf [role="alert"]`)) == [reason]
  tab.click("Done")
  expect (all_stored(tab), shelved(tab), on_show(tab)) == before
}

// The birds that have a card in the songlines.
pub fn in_songlines(tab: BrowserTab) -> List<Text> { tab.texts(css(".singer text")) }

pub fn foods(tab: BrowserTab) -> List<Text> { tab.texts(css(`.food [aria-pressed="true"]`)) }

// Whether an attribute has this color, however the two are written.
pub fn is_color(attribute: Text?, expected: Str) -> Bool {
  colors.parse(attribute else "") is some(color) and color == colors.parse(expected)
}
