// The schools that are kept in the browser, and which of them is on show.
//
// Each has a key of its own. So saving one never writes another, and one that can't be read costs
// no other.
import json
import storage
import widgets/toasts
import ../rules/progress { Progress, Saved, advance, release }
import ../rules/schools { Cubby, Place, checked_name, max_schools }
import ./school

// Earlier releases kept their one aviary under this key.
const first_key = "finch-song-school"
const shown_key = "finch-song-shown"
const trial_key = "finch-song-trial"

// Slots can't be put in a list, so they're spelled out here and below.
live first = storage.slot(first_key, Saved {}, on.outside_change: hear_of(0))
live second = storage.slot(key_of(1), Saved {}, on.outside_change: hear_of(1))
live third = storage.slot(key_of(2), Saved {}, on.outside_change: hear_of(2))
live fourth = storage.slot(key_of(3), Saved {}, on.outside_change: hear_of(3))
live fifth = storage.slot(key_of(4), Saved {}, on.outside_change: hear_of(4))
live sixth = storage.slot(key_of(5), Saved {}, on.outside_change: hear_of(5))

live unreadable = [
  @first.is_unreadable, @second.is_unreadable, @third.is_unreadable, @fourth.is_unreadable,
  @fifth.is_unreadable, @sixth.is_unreadable,
]

pub live cubbies = List.filled_by(max_schools, place => cubby_at(place))
pub live plaques = @cubbies.filter_map(it => it.plaque())

// While this place has no school, the composer is on show.
pub var shown = saved_place()
live other_tabs = storage.watch(shown_key, on.outside_change: turn_to(saved_place()))

pub fn key_of(place: Place) -> Text {
  if place == 0 { first_key } else { "{first_key}-{place + 1}" }
}

fn cubby_at(place: Place) -> Cubby {
  saved = at(place)
  aviary = saved.aviary else return if @unreadable[place] { :unreadable } else { :empty }
  :school(saved.plaque, aviary.book.latest_generation())
}

pub fn at(place: Place) -> Saved {
  match place {
    0 => @first.value
    1 => @second.value
    2 => @third.value
    3 => @fourth.value
    4 => @fifth.value
    5 => @sixth.value
  }
}

// A tab that was frozen may not have heard which places and names have been taken.
pub fn catch_up() {
  @first.read_again()
  @second.read_again()
  @third.read_again()
  @fourth.read_again()
  @fifth.read_again()
  @sixth.read_again()
}

fn change<R: Owned>(place: Place, make_change: pure fn(edit Saved) -> R) -> R {
  match place {
    0 => @first.change(make_change)
    1 => @second.change(make_change)
    2 => @third.change(make_change)
    3 => @fourth.change(make_change)
    4 => @fifth.change(make_change)
    5 => @sixth.change(make_change)
  }
}

// app.stet claims that only these two functions can write a saved school. Keep each to one call,
// since what they may change is proved of `advance` and `release`.
pub fn save(place: Place, meant: Size, progress: Progress) {
  change(place, it => advance(edit it, meant, progress))
}

pub fn erase(place: Place, seen: Saved) -> Bool { change(place, it => release(edit it, seen)) }

pub fn rename(place: Place, id: Size, typed: Str) {
  catch_up()
  save(place, id, :rename(checked_name(typed, @plaques.filter(other => other.id != id))))
}

// A slot keeps a change that it couldn't save, so a new school is tried under another key first.
// The padding leaves room for its own key and for `shown_key`.
pub fn has_room_for(fresh: Saved) -> Bool {
  claim before Storage.set(_, key, _) { key == "finch-song-trial" }

  fits = Storage.set(:local, trial_key, json.encode(fresh) + " ".repeat(64))
  _ = Storage.set(:local, trial_key, none)
  fits
}

// With no room, this tab still changes school, since releasing one is the way to make room.
pub fn show(place: Place) {
  remember(place)
  turn_to(place)
}

fn remember(place: Place) {
  claim before Storage.set(_, key, _) { key == "finch-song-shown" }

  if not Storage.set(:local, shown_key, "{place}") {
    toasts.show("Which school is on show couldn’t be saved on this device.", kind: :warning)
  }
}

fn turn_to(place: Place) {
  if place == @shown { return }
  @shown = place
  school.arrive()
}

fn hear_of(place: Place) {
  if place == @shown { school.follow_other_tab() }
}

fn saved_place() -> Place {
  text = Storage.get(:local, shown_key) else return 0
  Place.of(text.to_int() else 0) else 0
}
