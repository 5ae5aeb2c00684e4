// The syllable that's being followed back through the birds who passed it on.
import ../rules/bird { Spot }
import ../rules/recital
import ./lesson
import ./player
import ./school

// The trail is shown along the edge of the window that leaves what was clicked uncovered.
pub type Edge = top | bottom

// From the syllable that was chosen, back to where it was invented.
pub var trail = List<Spot>()
pub var edge = Edge.top

pub fn follow(spot: Spot, edge: Edge) {
  if lesson.is_running { return }
  aviary = school.current else return
  (@trail, @edge) = (aviary.book.lineage(spot), edge)
  play(@trail)
}

pub fn play(spots: List<Spot>) {
  player.play(recital.relay(school.current else return, spots))
}

pub fn close() {
  if @trail.is_empty() { return }
  @trail = []
  player.stop()
}
