// The schools that are kept in the browser, and which of them is on show.
//
// Each has a key of its own. So saving one never writes another, and one that can't be read costs
// no other.
import browser
import json
import storage
import widgets/toasts
import ../rules/keeping { Keeping }
import ../rules/progress { Progress, School }
import ../rules/schools { Cubby, Place, checked_name, max_schools }
import ./draft
import ./school

// Every school's key has to begin with this, since that's how `other_schools` hears all six places.
const key_prefix = "finch-song-school"
const shown_key = "finch-song-shown"
const trial_key = "finch-song-trial"

// A `storage.slot` won't do here. Once its save has failed, it no longer follows other tabs.
var keepings = List.filled_by(max_schools, place => Keeping(Storage.get(:local, key_of(place))))
live other_schools = storage.watch(key_prefix, on.outside_change: catch_up())

pub var is_blocked = not has_storage()

pub live cubbies = List.filled_by(max_schools, place => cubby_at(place))
pub live plaques = @cubbies.filter_map(it => it.plaque())

// While this place has no school, the composer is on show.
pub var shown = saved_place()
live other_tabs = storage.watch(shown_key, on.outside_change: turn_to(saved_place()))

// The first place has the key under which earlier releases kept their one aviary.
fn key_of(place: Place) -> Text {
  if place == 0 { key_prefix } else { "{key_prefix}-{place + 1}" }
}

fn cubby_at(place: Place) -> Cubby {
  kept = at(place)
  aviary = kept.aviary else return if @keepings[place].is_unreadable { :unreadable } else { :empty }
  :school(kept.plaque, aviary.book.latest_generation())
}

// The school as this tab shows it, saved or not.
pub fn at(place: Place) -> School { @keepings[place].school() }

pub fn is_unsaved(place: Place) -> Bool { @keepings[place].unsaved is not none }

// A tab that was frozen may not have heard which places and names have been taken. If there's room
// now, what was waiting gets it before any new school.
pub fn catch_up() {
  for place in 0..max_schools { read_again(place) }
  save_waiting()
}

// What another tab has saved wins over what this one couldn't.
fn read_again(place: Place) {
  text = Storage.get(:local, key_of(place))
  if text == @keepings[place].text { return }
  fresh = Keeping(text)
  if @keepings[place].unsaved is some(dropped) and dropped != fresh.school() {
    // This tab is likely to be in the background, so the message waits to be dismissed.
    toasts.show(
      "Another tab changed {dropped.plaque.name}, so this tab’s unsaved changes were dropped.",
      kind: :warning,
      duration: 0s,
    )
  }

  @keepings[place] = fresh
  if place == @shown { school.follow_other_tab() }
}

// Only these two functions change a school. The change shows at once, and is saved if there's room.
// Keep each to one change, since what they may do is proved of `advance` and `release`.
pub fn change(place: Place, meant: Size, progress: Progress) {
  read_again(place)
  @keepings[place].advance(meant, progress)
  save_waiting()
}

pub fn release(place: Place, seen: School) -> Bool {
  read_again(place)
  is_released = @keepings[place].release(seen)
  save_waiting()
  is_released
}

// Saves all that fits. The school on show goes first, since it may have just given up its room.
pub fn save_waiting() {
  for offset in 0..max_schools {
    place: Place = (@shown + offset) % max_schools
    if is_unsaved(place) {
      read_again(place)
      write(place)
    }
  }

  draft.save_waiting()
}

fn write(place: Place) {
  keeping = @keepings[place]
  unsaved = keeping.unsaved else return
  if keeping.is_unreadable and not set_aside(place, keeping.text) { return }
  text = if unsaved.aviary is none { none } else { json.encode(unsaved) }
  if Storage.set(:local, key_of(place), text) { @keepings[place].mark_saved(text) }
}

// Copies a save that can't be read to ".unread", or ".unread.2" and so on, if it isn't there yet.
fn set_aside(place: Place, text: Text?) -> Bool {
  var key = "{key_of(place)}.unread", count = 1
  while Storage.get(:local, key) is some(earlier) and earlier != text {
    count += 1
    key = "{key_of(place)}.unread.{count}"
  }

  Storage.set(:local, key, text)
}

// Offers a place's save as a file, whether or not it can be read.
pub fn download(place: Place) {
  text = Storage.get(:local, key_of(place)) else return
  Files.download(File([text], "{key_of(place)}.json"))
}

pub fn rename(place: Place, id: Size, typed: Str) {
  catch_up()
  change(place, id, :rename(checked_name(typed, @plaques.filter(other => other.id != id))))
}

// A new school is tried under another key first, so that one which is refused changes nothing. The
// padding leaves room for its own key and for `shown_key`.
pub fn has_room_for(fresh: School) -> Bool {
  claim before Storage.set(_, key, _) { key == "finch-song-trial" }

  fits = Storage.set(:local, trial_key, json.encode(fresh) + " ".repeat(64))
  _ = Storage.set(:local, trial_key, none)
  fits
}

// Even a full browser lets a key be removed.
fn has_storage() -> Bool {
  claim before Storage.set(_, key, _) { key == "finch-song-trial" }

  Storage.set(:local, trial_key, none)
}

// With no room, this tab still changes school, since releasing one is the way to make room.
pub fn show(place: Place) {
  remember(place)
  turn_to(place)
  save_waiting()
}

fn remember(place: Place) {
  claim before Storage.set(_, key, _) { key == "finch-song-shown" }

  if not Storage.set(:local, shown_key, "{place}") and saved_place() != place {
    toasts.show("Which school is on show couldn’t be saved on this device.", kind: :warning)
  }
}

fn turn_to(place: Place) {
  if place == @shown { return }
  @shown = place
  school.follow_new_place()
}

fn saved_place() -> Place {
  text = Storage.get(:local, shown_key) else return 0
  Place.of(text.to_int() else 0) else 0
}
