// Phrases that several views use.
import ../rules/bird { Hearing, Spot, Syllable, borrowed_from, clearest_first, founder }
import ../rules/names { name }
import ../rules/schools { Fork, Plaque }
import ../rules/songbook { Songbook }
import ../rules/sound { Shape }

// Where a song came from, as in "4 from Pip, 1 from Moss, 1 invented".
pub fn recipe(song: [Syllable], heard: Hearing) -> Text {
  lenders = clearest_first(heard).filter(tutor => borrowed_from(song, tutor) > 0)
  var parts = lenders.map(tutor => "{borrowed_from(song, tutor)} from {name(tutor)}")
  invented = song.count(syllable => syllable.origin == :invented)
  if invented > 0 { parts.push("{invented} invented") }
  parts.join(", ")
}

pub fn provenance(book: Songbook, spot: Spot) -> Text {
  match book.syllable(spot).origin {
    :learned(source) => "from {name(source.bird)}"
    :invented if spot.bird == founder => "invented by you"
    :invented => "✦ invented"
  }
}

// A change of pitch in semitones, with its sign, as in "−2.5".
pub fn semitones(cents: Int) -> Text {
  tenths = (cents.abs() + 5) / 10
  sign = if tenths == 0 { "" } else if cents < 0 { "−" } else { "+" }
  "{sign}{tenths / 10}.{tenths % 10}"
}

// What one bird did to a syllable in learning it.
pub fn slip(book: Songbook, spot: Spot) -> Text {
  syllable = book.syllable(spot)
  :learned(source) = syllable.origin else return provenance(book, spot)
  (before, after) = (book.syllable(source).sound, syllable.sound)
  if after.shape != before.shape { return "now {a_shape(after.shape)}" }
  "{semitones(after.pitch - before.pitch)} semitones"
}

// All that has happened to a syllable along its trail, which ends where it was invented.
pub fn journey(book: Songbook, trail: [Spot]) -> Text {
  copies = trail.size - 1
  (first, last) = (book.syllable(trail[copies]).sound, book.syllable(trail[0]).sound)
  inventor = if trail[copies].bird == founder { "You" } else { name(trail[copies].bird) }
  if copies == 0 { return "{inventor} invented it, so its trail begins here." }
  reshaped = if last.shape == first.shape { "" } else { " and become {a_shape(last.shape)}" }
  "{inventor} invented it as {a_shape(first.shape)}. {copies.with_noun("bird", "birds")} later, "
    + "it has drifted {semitones(last.pitch - first.pitch)} semitones{reshaped}."
}

fn a_shape(shape: Shape) -> Text {
  if shape == :rise { "an {shape.label}" } else { "a {shape.label}" }
}

// Where a school came from, as in "Branched from School 1 at generation 3."
pub fn branching(fork: Fork, shelved: [Plaque]) -> Text {
  parent =
    shelved.first_where(it => it.id == fork.parent)?.name else "{fork.parent_name} (no longer here)"
  "Branched from {parent} at generation {fork.generation}."
}
