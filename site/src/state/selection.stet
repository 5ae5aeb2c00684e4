// The bird that's selected in the school on show.
import ../rules/bird { BirdId, founder }
import ../rules/recital
import ./lesson
import ./player
import ./school
import ./shelf

var chosen = first_of_newest()

// Whether the keeper has chosen that bird since the lesson or hurry began.
var is_picked = false

// A chick that's chosen may since have been taken out of the brood.
pub live bird: BirdId = match school.current {
  some(aviary) => min(@chosen, aviary.chick_id(aviary.chicks.size - 1))
  none => founder
}

pub type Event = keeper_picks(BirdId) | lesson_begins | brood_is_growing_up | school_is_replaced

// This is the whole rule. Nothing else changes the selection.
pub fn follow(event: Event) {
  match event {
    :keeper_picks(id) => (@chosen, @is_picked) = (id, true)
    :lesson_begins => @is_picked = false

    // The brood's first bird gets to show its new song, unless the keeper's own is staying.
    :brood_is_growing_up => {
      aviary = school.current else return
      if @is_picked and aviary.will_stay(@chosen) { return }
      (@chosen, @is_picked) = (aviary.chick_id(0), false)
    }
    :school_is_replaced => @chosen = first_of_newest()
  }
}

// This asks the shelf, because `school` may not have started yet when the page loads.
fn first_of_newest() -> BirdId {
  aviary = shelf.at(shelf.shown).aviary else return founder
  aviary.book.brood(aviary.book.latest_generation())[0]
}

// A grown bird sings when it's selected. During a lesson or a hurry, a bird is selected only to be
// tended, so it has to be in the aviary.
pub fn select(id: BirdId) {
  aviary = school.current else return
  if lesson.is_running and aviary.perch_of(id) is none { return }
  select_quietly(id)
  if not lesson.is_running and id < aviary.book.birds.size { player.play(recital.song(aviary, id)) }
}

pub fn select_quietly(id: BirdId) { follow(:keeper_picks(id)) }
