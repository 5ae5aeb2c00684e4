// What's on the shelf, and where a new school goes and what it's called.
import json { Json }
import unicode

pub const max_schools = 6
pub const longest_name = 30

// Each school is saved by itself, in one of the shelf's places.
pub type Place = Int where 0 <= it < max_schools

// What the shelf knows a school by. An earlier release's save has none, and gets these defaults.
pub data Plaque is Json { id: Size = 0, name: Text = "School 1", fork: Fork? = none }

// Where a school branched from. The parent's name at the time is for when it has left the shelf.
pub data Fork is Json { parent: Size, parent_name: Text, generation: Size, has_perches: Bool }

pub type Cubby = empty | unreadable | school(plaque: Plaque, generation: Size)

pub fn Cubby.plaque(self) -> Plaque? {
  if self is :school(plaque, _) { plaque } else { none }
}

// A school that can't be read keeps its place.
pub fn free_place(shelf: [Cubby]) -> Place? {
  require shelf.size == max_schools
  claim (result is none) == not shelf.has(:empty)
  claim if result is some(place) { shelf[place] == :empty }

  for place, cubby in shelf {
    if cubby == :empty { return place }
  }

  none
}

fn is_taken(name: Str, others: [Plaque]) -> Bool {
  others.any(other => unicode.name_key(other.name) == unicode.name_key(name))
}

// The id starts from a `random` number, so that it's unlikely to be that of a school which has
// gone.
pub fn new_plaque(others: [Plaque], random: u32, fork: Fork? = none) -> Plaque {
  claim not is_taken(result.name, others) and result.fork == fork
  claim result.name == numbered(lowest_free_number(others))

  // A school that gets a released one's name doesn't get its branches too.
  claim every other in others { other.id != result.id and other.fork?.parent != result.id }

  var id: Size = random
  while others.any(other => other.id == id or other.fork?.parent == id) { id += 1 }
  Plaque { id, name: numbered(lowest_free_number(others)), fork }
}

fn numbered(number: Int) -> Text { "School {number}" }

fn lowest_free_number(others: [Plaque]) -> Int {
  claim result >= 1 and not is_taken(numbered(result), others)
  claim every lower in 1..result { is_taken(numbered(lower), others) }

  var number = 1
  while is_taken(numbered(number), others) { number += 1 }
  number
}

pub type NameProblem = blank | too_long | taken

// The name that a school gets when this is typed.
pub fn checked_name(typed: Str, others: [Plaque]) -> Text {
  spec trimmed = unicode.trim(typed)
  claim succeeds
    == (trimmed != ""
      and unicode.grapheme_count(trimmed) <= longest_name
      and not is_taken(trimmed, others))
  claim if succeeds { result == trimmed }

  name = unicode.trim(typed)
  if name.is_empty() { fail NameProblem.blank }
  if unicode.grapheme_count(name) > longest_name { fail NameProblem.too_long }
  if is_taken(name, others) { fail NameProblem.taken }
  name
}
