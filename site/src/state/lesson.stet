// Raises the brood, either a stage at a time or in a hurry.
//
// The stages only show what `graduate` is going to do, and the brood grows up in one step at the
// end. So a lesson that's cut short by a reload leaves them chicks.
import browser
import ../rules/aviary { Aviary }
import ../rules/recital { Stage }
import ../rules/score { Cue, duration }
import ./hand
import ./player
import ./school
import ./tracing

pub const hurried_generations = 10

const shortest_scene = 1200ms
const pause = 300ms

pub var stage: Stage? = none
pub var is_hurrying = false

// The aviary as the lesson began, which is what its chicks learn from.
pub var taught: Aviary? = none

// The birds can be tended meanwhile, but the brood keeps its size, and nothing else is played.
pub live is_running = @stage is not none or @is_hurrying

pub action teach() {
  skip if running

  if @is_running { return }
  clear_the_room()
  @taught = school.current
  for next in Stage.all {
    @stage = next
    await perform(recital.lesson(@taught else break, next, school.current else break))
  }

  graduate()
}

pub fn skip_to_end() {
  if @stage is none { return }
  teach.stop()
  player.stop()
  graduate()
}

pub action hurry() {
  skip if running

  if @is_running { return }
  clear_the_room()
  @is_hurrying = true
  for _ in 0..hurried_generations {
    first = school.current?.book.birds.size else break
    school.raise_brood()
    aviary = school.current else break

    // No brood was raised if another tab has put a different school in this one's place.
    if first >= aviary.book.birds.size { break }
    await perform(recital.song(aviary, first))
  }

  @is_hurrying = false
}

pub fn interrupt() {
  teach.stop()
  hurry.stop()
  player.stop()
  (@stage, @taught, @is_hurrying) = (none, none, false)
}

fn clear_the_room() {
  hand.let_go()
  tracing.close()
  school.follow_the_broods()
}

fn graduate() {
  @stage = none
  tended = school.selected
  school.graduate(@taught.take() else return)

  // A key that was meant for a bird mustn't begin another lesson. The lesson's perch and Hush give
  // way to the card's, unless their bird has just flown.
  if document.active_element?.closest(".tending > *") is some(control) {
    Window.focus(if school.selected == tended { control.id } else { "bird-card" })
  } else if document.active_element?.closest(".resident, .singer, .pupil") is none {
    Window.focus("raise")
  }
}

fn perform(score: List<Cue>) {
  await player.play_for(score, max(Duration.from_ms(duration(score)), shortest_scene) + pause)
}
