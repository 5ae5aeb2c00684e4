// The aviary, which is kept in the browser, and the bird that's selected in it.
import browser
import json { Json }
import storage
import widgets/dialog
import widgets/toasts
import ../rules/aviary { Aviary, Change }
import ../rules/bird { BirdId, founder }
import ../rules/field_notes { sightings }
import ../rules/progress { Progress, advance, release }
import ../rules/recital
import ./draft
import ./hand
import ./lesson
import ./player
import ./tracing

// There's no aviary while the first song is being composed.
data Saved is Json { aviary: Aviary? = none }

const storage_key = "finch-song-school"

live saved = storage.slot(storage_key, Saved {}, on.outside_change: follow_other_tab())

pub live current = @saved.value.aviary
pub live is_unreadable = @saved.is_unreadable
pub live seen = @current.map(aviary => sightings(aviary.book)) else []

var chosen: BirdId = founder

// A chick that's chosen may since have been taken out of the brood.
pub live selected: BirdId = match @current {
  some(aviary) => min(@chosen, aviary.chick_id(aviary.chicks.size - 1))
  none => founder
}

pub fn open() {
  if draft.sounds.is_empty() { return }
  save(:open(Aviary(draft.sounds, u32(Random.below(1_000_000_000)))))
  select(founder)
}

pub fn download_save() {
  text = Storage.get(:local, storage_key) else return
  Files.download(File([text], "{storage_key}.json"))
}

pub action ask_to_start_over() {
  skip if running

  detail = "Their songs and their history will be lost. Your first song goes back to the composer."
  if await dialog.confirm(
    "Release all the birds?",
    detail: detail,
    accept: "Release them",
    is_destructive: true,
  ) {
    start_over()
  }
}

// The old finch's song goes back on the desk, to be tried again or changed.
pub fn start_over() {
  aviary = @current else return
  drop_everything()
  if erase(aviary) {
    draft.load(aviary.book.birds[founder].sounds())
  } else if @current is not none {
    toasts.show("Another tab has changed the aviary, so no bird was released.")
  }
}

// A grown bird sings when it's selected.
pub fn select(id: BirdId) {
  if lesson.is_running { return }
  aviary = @current else return
  @chosen = id
  if id < aviary.book.birds.size { player.play(recital.song(aviary, id)) }
}

pub fn select_quietly(id: BirdId) { @chosen = id }

pub fn arrange(change: Change) {
  if lesson.is_running { return }
  save(:arrange(change))
}

pub fn raise_brood() { grow_up(:raise_brood) }

pub fn graduate() { grow_up(:graduate(@current else return)) }

// The first of the brood is selected, so that its new song is on show.
fn grow_up(progress: Progress) {
  @chosen = @current?.book.birds.size else return
  seen_before = copy @seen
  save(progress)
  for sighting in @seen {
    if not seen_before.has(sighting) {
      toasts.show("New field note: {sighting.title}", kind: :success)
    }
  }
}

// app.stet claims that only these two functions can write the saved aviary. Keep each to one
// call, since what they may change is proved of `advance` and `release`.
fn save(progress: Progress) { @saved.change(it => advance(edit it.aviary, progress)) }

fn erase(shown: Aviary) -> Bool { @saved.change(it => release(edit it.aviary, shown)) }

// A question that's still open was about the aviary as it used to be.
fn follow_other_tab() {
  ask_to_start_over.stop()
  drop_everything()
}

// When the aviary is replaced, here or by another tab, the birds that were in use may be gone.
fn drop_everything() {
  lesson.interrupt()
  hand.let_go()
  tracing.close()
}
