// The school that's on show.
import browser
import widgets/dialog
import widgets/toasts
import ../rules/aviary { Aviary, Change }
import ../rules/bird { founder }
import ../rules/field_notes { sightings }
import ../rules/progress { Progress, Saved }
import ../rules/schools { Fork, Place, free_place, new_plaque }
import ../rules/tune { Preset }
import ./comparing
import ./draft
import ./hand
import ./lesson
import ./selection
import ./shelf
import ./tracing

live saved = shelf.at(shelf.shown)

// There's no aviary while a first song is being composed.
pub live current = @saved.aviary
pub live plaque = @saved.plaque
pub live seen = @current.map(aviary => sightings(aviary.book)) else []

// Why there can't be another school.
pub table Refusal | reason: Str {
  shelf_is_full   | "The shelf holds six schools at most. Release one with “Start over” first."
  no_room         | "This browser has no room for another school."
  no_storage      | "This browser allows no storage, so it can’t keep another school."
}

// On an empty shelf, a school opens even if it can't be saved.
fn check_room(fresh: Saved) {
  if shelf.cubbies.all(cubby => cubby == :empty) or shelf.has_room_for(fresh) { return }
  fail if shelf.is_blocked { Refusal.no_storage } else { Refusal.no_room }
}

// Goes to the composer, at an empty place on the shelf.
pub fn compose() {
  shelf.catch_up()
  place = free_place(shelf.cubbies) else fail Refusal.shelf_is_full
  check_room(Saved { aviary: Aviary(Preset.greeting.sounds(), 0) })
  shelf.show(place)
}

pub fn open() {
  if draft.sounds.is_empty() { return }
  shelf.catch_up()
  found(shelf.shown, Aviary(draft.sounds, lucky_number()), none)
  selection.select(founder)
}

// Makes a new school from this one as it was at a generation, and shows it.
pub fn branch(generation: Size) {
  if lesson.is_running { return }
  source = @current else return
  has_perches = source.has_perches_of(generation)
  fork = Fork { parent: @plaque.id, parent_name: @plaque.name, generation, has_perches }
  aviary = source.as_of(generation)
  shelf.catch_up()
  place = free_place(shelf.cubbies) else fail Refusal.shelf_is_full
  found(place, aviary, fork)
}

fn lucky_number() -> u32 { u32(Random.below(1_000_000_000)) }

fn found(place: Place, take aviary: Aviary, fork: Fork?) {
  fresh = Saved { aviary, plaque: new_plaque(shelf.plaques, lucky_number(), fork: fork) }
  check_room(fresh)
  shelf.save(place, fresh.plaque.id, :open(fresh))
  shelf.show(place)
}

pub fn download_save(place: Place) {
  text = Storage.get(:local, shelf.key_of(place)) else return
  Files.download(File([text], "{shelf.key_of(place)}.json"))
}

pub action ask_to_start_over() {
  skip if running

  detail = "Their songs and their history will be lost. Any other school is kept. "
    + "This one’s first song replaces the one in the composer."
  if await dialog.confirm(
    "Release all the birds of {@plaque.name}?",
    detail: detail,
    accept: "Release them",
    is_destructive: true,
  ) {
    start_over()
  }
}

// The old finch's song goes back on the desk, to be tried again or changed.
pub fn start_over() {
  aviary = @current else return
  drop_everything()
  if shelf.erase(shelf.shown, @saved) {
    selection.follow(:school_is_replaced)
    draft.load(aviary.book.birds[founder].sounds())
  } else if @current is not none {
    toasts.show("Another tab has changed the aviary, so no bird was released.")
  }
}

pub fn arrange(change: Change) {
  if lesson.is_running and change is :add_chick | :remove_chick { return }
  if change is :move(id, _) | :hush(id, _) { selection.select_quietly(id) }
  shelf.save(shelf.shown, @plaque.id, :arrange(change))
}

pub fn raise_brood() { grow_up(:raise_brood) }

pub fn graduate(taught: Aviary) { grow_up(:graduate(taught, @current else return)) }

fn grow_up(progress: Progress) {
  hand.put_back()
  if @current is none { return }
  selection.follow(:brood_is_growing_up)
  seen_before = copy @seen
  shelf.save(shelf.shown, @plaque.id, progress)
  for sighting in @seen {
    if not seen_before.has(sighting) {
      toasts.show("New field note: {sighting.title}", kind: :success)
    }
  }
}

// Another school has come on show.
pub fn arrive() {
  follow_other_tab()
  selection.follow(:school_is_replaced)
}

// A question that's still open was about the aviary as it used to be.
pub fn follow_other_tab() {
  ask_to_start_over.stop()
  drop_everything()
  if @current is none { selection.follow(:school_is_replaced) }
}

// When the aviary is replaced, here or by another tab, the birds that were in use may be gone.
fn drop_everything() {
  lesson.interrupt()
  hand.let_go()
  tracing.close()
  comparing.close()
}
