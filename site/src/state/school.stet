// The aviary, which is kept in the browser, and the bird that's selected in it.
import json { Json }
import storage
import ../rules/aviary { Aviary }
import ../rules/bird { BirdId, founder }
import ./draft
import ./player

// There's no aviary while the first song is being composed.
data Saved is Json { aviary: Aviary? = none }

live saved = storage.slot("finch-song-school", Saved {})

pub live current = @saved.value.aviary
pub var selected: BirdId = founder

pub fn open() {
  if draft.sounds.is_empty() { return }
  @saved.set(Saved { aviary: Aviary(draft.sounds, u32(Random.below(1_000_000_000))) })
  @selected = founder
  draft.play()
}

// The old finch's song goes back on the desk, to be tried again or changed.
pub fn start_over() {
  aviary = @current else return
  player.stop()
  draft.load(aviary.book.birds[founder].sounds())
  @saved.set(Saved {})
}
