// Raises the brood, either a stage at a time or in a hurry.
//
// The stages only show what `graduate` is going to do, and the brood grows up in one step at the
// end. So a lesson that's cut short by a reload leaves them chicks.
import ../rules/aviary { Aviary }
import ../rules/recital { Stage }
import ../rules/score { Cue, duration }
import ./focus
import ./hand
import ./player
import ./school
import ./selection
import ./tracing

pub const hurried_generations = 10

const shortest_scene = 1200ms
const pause = 300ms

// `taught` is the aviary as the lesson began, which is what its chicks learn from.
pub type Activity = idle | teaching(taught: Aviary, stage: Stage) | hurrying

pub var activity = Activity.idle
pub live is_teaching = @activity is :teaching(_, _)
pub live is_hurrying = @activity is :hurrying

// The birds can be tended meanwhile, but the brood keeps its size, and nothing else is played.
pub live is_running = @activity is not :idle

pub action teach() {
  skip if running

  if @is_running { return }
  taught = school.current else return
  clear_the_room()
  for stage in Stage.all {
    @activity = :teaching(taught, stage)
    await perform(recital.lesson(taught, stage, school.current else break))
  }

  graduate(taught)
}

pub fn skip_to_end() {
  :teaching(taught, _) = @activity else return
  teach.stop()
  player.stop()
  graduate(taught)
}

pub action hurry() {
  skip if running

  if @is_running { return }
  clear_the_room()
  @activity = :hurrying
  for _ in 0..hurried_generations {
    first = school.current?.book.birds.size else break
    school.raise_brood()
    aviary = school.current else break

    // No brood was raised if another tab has put a different school in this one's place.
    if first >= aviary.book.birds.size { break }
    await perform(recital.song(aviary, first))
  }

  @activity = :idle
}

pub fn interrupt() {
  teach.stop()
  hurry.stop()
  player.stop()
  @activity = :idle
}

fn clear_the_room() {
  hand.let_go()
  tracing.close()
  selection.follow(:lesson_begins)
}

fn graduate(taught: Aviary) {
  @activity = :idle
  tended = selection.bird
  school.graduate(taught)
  focus.after_lesson(is_same_bird: selection.bird == tended)
}

fn perform(score: List<Cue>) {
  await player.play_for(score, max(Duration.from_ms(duration(score)), shortest_scene) + pause)
}
