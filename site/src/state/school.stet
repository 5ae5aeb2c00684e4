// The school that's on show: how it's changed, and what has to stop when it's replaced.
import ../rules/aviary { Aviary, Change }
import ../rules/progress { Progress }
import ./comparing
import ./hand
import ./lesson
import ./notebook
import ./releasing
import ./selection
import ./shelf
import ./tracing

live on_show = shelf.at(shelf.shown)

// There's no aviary while a first song is being composed.
pub live current = @on_show.aviary
pub live plaque = @on_show.plaque

pub fn arrange(change: Change) {
  if lesson.is_running and change is :add_chick | :remove_chick { return }
  if change is :move(id, _) | :hush(id, _) { selection.select_quietly(id) }
  shelf.change(shelf.shown, @plaque.id, :arrange(change))
}

pub fn raise_brood() { grow_up(:raise_brood) }

pub fn graduate(taught: Aviary) { grow_up(:graduate(taught, @current else return)) }

fn grow_up(progress: Progress) {
  hand.put_back()
  if @current is none { return }
  selection.follow(:brood_is_growing_up)
  seen_before = copy notebook.seen
  shelf.change(shelf.shown, @plaque.id, progress)
  notebook.announce_all_but(seen_before)
}

// Another place on the shelf has come on show, whichever tab chose it.
pub fn follow_new_place() {
  releasing.withdraw_question()
  drop_everything()
  selection.follow(:school_is_replaced)
}

// Another tab has changed or released the school on show.
pub fn follow_other_tab() {
  releasing.withdraw_question()
  drop_everything()
  if @current is none { selection.follow(:school_is_replaced) }
}

// When the aviary is replaced, here or by another tab, the birds that were in use may be gone.
pub fn drop_everything() {
  lesson.interrupt()
  hand.let_go()
  tracing.close()
  comparing.close()
}
