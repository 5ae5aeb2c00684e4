// Where the focus goes as a lesson ends. The views take these ids and marks from here.
import browser

pub const raise_button: HtmlName = "raise"
pub const bird_card: HtmlName = "bird-card"

// What an element's `data-focus` says of it. A `bird` stands for one, or has its food. A `tending`
// control is the selected bird's perch or Hush, and has the same id in a lesson as on the card.
pub type Mark = bird | tending

// A key that was meant for a bird mustn't begin another lesson. The lesson's perch and Hush give
// way to the card's, unless their bird has just flown and another is selected.
pub fn after_lesson(is_same_bird: Bool) {
  if focused(:tending) is some(control) {
    Window.focus(if is_same_bird { control.id } else { bird_card })
  } else if focused(:bird) is none {
    Window.focus(raise_button)
  }
}

fn focused(mark: Mark) -> Element? { document.active_element?.closest("[data-focus={mark.name}]") }
