// Releases the birds of the school on show, which the page calls “Start over”.
import widgets/dialog
import widgets/toasts
import ../rules/bird { founder }
import ./draft
import ./school
import ./selection
import ./shelf

pub action ask_first() {
  skip if running

  detail = "Their songs and their history will be lost. Any other school is kept. "
    + "This one’s first song replaces the one in the composer."
  if await dialog.confirm(
    "Release all the birds of {school.plaque.name}?",
    detail: detail,
    accept: "Release them",
    is_destructive: true,
  ) {
    release()
  }
}

// A question that's still open was about the aviary as it used to be.
pub fn withdraw_question() { ask_first.stop() }

// The old finch's song goes back on the desk, to be tried again or changed.
pub fn release() {
  aviary = school.current else return
  school.drop_everything()
  if shelf.release(shelf.shown, shelf.at(shelf.shown)) {
    selection.follow(:school_is_replaced)
    draft.load(aviary.book.birds[founder].sounds())
  } else if school.current is not none {
    toasts.show("Another tab has changed the aviary, so no bird was released.")
  }
}
