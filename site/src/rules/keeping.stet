// What a tab knows of one place on the shelf: what's saved there, and what's waiting to be.
import json
import ./aviary { leads_to }
import ./progress { Progress, School, advance, release }
import ./songbook { keeps_grown_birds }

// `text` is what the browser held when this tab last read or wrote the place.
pub type Keeping {
  pub readonly text: Text?,
  pub readonly is_unreadable: Bool,
  stored: School,
  pub readonly unsaved: School? = none,
}
  // A school isn't called unsaved when it's just as it's stored.
  claim @unsaved != @stored

pub fn Keeping.new(text: Text?) -> Keeping {
  claim result.text == text and result.unsaved is none

  found = if text is some(written) { json.try_decode<School>(written) } else { School {} }
  Keeping { text, is_unreadable: found is none, stored: found else School {} }
}

// The school as this tab shows it.
pub fn Keeping.school(self) -> read School {
  if @unsaved is some(changed) { changed } else { @stored }
}

pub fn Keeping.advance(edit self, meant: Size, progress: Progress) {
  claim keeps_track(old self, self)
  claim if (old self).school().aviary is some(was) {
    @school().aviary is some(now) and keeps_grown_birds(was.book, now.book) and leads_to(was, now)
  }

  var changed: School = @school()
  advance(edit changed, meant, progress)
  @hold(changed)
}

pub fn Keeping.release(edit self, shown: School) -> Bool {
  claim keeps_track(old self, self)
  claim result == ((old self).school() == shown)
  claim if result { @school().aviary is none } else { @school() == (old self).school() }

  var changed: School = @school()
  is_released = release(edit changed, shown)
  @hold(changed)
  is_released
}

// A change doesn't count as saved just because it was made.
fn keeps_track(before: Keeping, after: Keeping) -> Bool {
  after.text == before.text
    and after.stored == before.stored
    and (after.unsaved is none) == (after.school() == before.stored)
}

// `changed` is kept even if it equals `stored`, because equal isn't identical: `==` ignores the
// order of a bird's tutors. The claim that `advance` keeps every grown bird is known only of
// `changed`.
fn Keeping.hold(edit self, take changed: School) {
  if changed == @stored { (@stored, @unsaved) = (changed, none) } else { @unsaved = changed }
}

// The browser now holds the school as this `text`.
pub fn Keeping.mark_saved(edit self, take text: Text?) {
  claim @school() == (old self).school() and @unsaved is none

  if @unsaved.take() is some(changed) { @stored = changed }
  (@text, @is_unreadable) = (text, false)
}
