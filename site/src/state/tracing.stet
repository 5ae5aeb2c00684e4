// The syllable that's being followed back through the birds who passed it on.
import browser
import ../rules/bird { Spot }
import ../rules/recital
import ./focus
import ./lesson
import ./player
import ./school

// The trail is shown along the edge of the window that leaves what was clicked uncovered.
pub type Edge = top | bottom

// From the syllable that was chosen, back to where it was invented.
pub var trail = List<Spot>()
pub var edge = Edge.top

// The id of the control that calls `follow` with these, where the focus goes back to.
pub fn control_id(spot: Spot, edge: Edge) -> HtmlName {
  "trace-{edge.name}-{spot.bird}-{spot.slot}"
}

pub fn follow(spot: Spot, edge: Edge) {
  if lesson.is_running { return }
  aviary = school.current else return
  (@trail, @edge) = (aviary.book.lineage(spot), edge)
  play(@trail)
  focus_first_of(["back-in-time"])
}

pub fn play(spots: List<Spot>) {
  player.play(recital.relay(school.current else return, spots))
}

pub fn close() {
  if @trail.is_empty() { return }
  if document.active_element?.closest(".trail") is not none {
    focus_first_of([control_id(@trail[0], @edge), focus.bird_card])
  }

  @trail = []
  player.stop()
}

// Unlike `Window.focus`, this never scrolls the page.
action focus_first_of(ids: List<HtmlName>) {
  restart if running

  await next_draw()
  target = ids.filter_map(id => document.get_element_by_id(id)).first() else return
  target.focus(prevent_scroll: true)
}
