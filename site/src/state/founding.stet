// Puts a new school on the shelf, from the composer's song or as a branch of the one on show.
import ../rules/aviary { Aviary }
import ../rules/bird { founder }
import ../rules/progress { School }
import ../rules/schools { Fork, Place, free_place, new_plaque }
import ../rules/tune { Preset }
import ./draft
import ./lesson
import ./school
import ./selection
import ./shelf

// Why there can't be another school.
pub table Refusal | reason: Str {
  shelf_is_full   | "The shelf holds six schools at most. Release one with “Start over” first."
  no_room         | "This browser has no room for another school."
  no_storage      | "This browser allows no storage, so it can’t keep another school."
}

// On an empty shelf, a school opens even if it can't be saved.
fn check_room(fresh: School) {
  if shelf.cubbies.all(cubby => cubby == :empty) or shelf.has_room_for(fresh) { return }
  fail if shelf.is_blocked { Refusal.no_storage } else { Refusal.no_room }
}

// Goes to the composer, at an empty place on the shelf.
pub fn compose() {
  shelf.catch_up()
  place = free_place(shelf.cubbies) else fail Refusal.shelf_is_full
  check_room(School { aviary: Aviary(Preset.greeting.sounds(), 0) })
  shelf.show(place)
}

pub fn open() {
  if draft.sounds.is_empty() { return }
  shelf.catch_up()
  found(shelf.shown, Aviary(draft.sounds, lucky_number()), none)
  selection.select(founder)
}

// Makes a new school from the one on show as it was at a generation, and shows it.
pub fn branch(generation: Size) {
  if lesson.is_running { return }
  source = school.current else return
  has_perches = source.has_perches_of(generation)
  fork = Fork { parent: school.plaque.id, parent_name: school.plaque.name, generation, has_perches }
  aviary = source.as_of(generation)
  shelf.catch_up()
  place = free_place(shelf.cubbies) else fail Refusal.shelf_is_full
  found(place, aviary, fork)
}

fn lucky_number() -> u32 { u32(Random.below(1_000_000_000)) }

fn found(place: Place, take aviary: Aviary, fork: Fork?) {
  fresh = School { aviary, plaque: new_plaque(shelf.plaques, lucky_number(), fork: fork) }
  check_room(fresh)
  shelf.change(place, fresh.plaque.id, :open(fresh))
  shelf.show(place)
}
