// The school that the one on show is being compared with.
import ../rules/progress { School }
import ../rules/schools { Place }
import ../rules/score { Cue }
import ./lesson
import ./player
import ./school
import ./shelf
import ./tracing

pub var place: Place? = none
var picked: Size? = none

live compared: School? = shelf.at(try @place)
pub live other = @compared?.aviary
pub live other_name = @compared?.plaque.name else ""

// The last generation that both schools have reached.
pub live latest: Size =
  min(school.current?.book.latest_generation() else 0, @other?.book.latest_generation() else 0)

pub live generation: Size = min(@picked else @latest, @latest)

pub fn open(other: Place) {
  claim never uses Storage.set

  // A trail would lie over the comparison.
  tracing.close()
  close()
  @place = other
}

pub fn close() {
  if @place is none { return }
  (@place, @picked) = (none, none)
  stop()
}

pub fn pick(generation: Size) {
  claim never uses Storage.set

  @picked = generation
  stop()
}

pub fn play(score: List<Cue>) {
  claim never uses Storage.set

  if not lesson.is_running { player.play(score) }
}

// During a lesson, what's playing is the lesson's.
fn stop() {
  if not lesson.is_running { player.stop() }
}
