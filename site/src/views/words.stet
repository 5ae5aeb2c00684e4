// Phrases that several views use.
import ../rules/bird { Hearing, Spot, Syllable, borrowed_from, clearest_first, founder }
import ../rules/names { name }
import ../rules/songbook { Songbook }

// Where a song came from, as in "4 from Pip, 1 from Moss, 1 invented".
pub fn recipe(song: [Syllable], heard: Hearing) -> Text {
  lenders = clearest_first(heard).filter(tutor => borrowed_from(song, tutor) > 0)
  var parts = lenders.map(tutor => "{borrowed_from(song, tutor)} from {name(tutor)}")
  invented = song.count(syllable => syllable.origin == :invented)
  if invented > 0 { parts.push("{invented} invented") }
  parts.join(", ")
}

pub fn provenance(book: Songbook, spot: Spot) -> Text {
  match book.syllable(spot).origin {
    :learned(source) => "from {name(source.bird)}"
    :invented if spot.bird == founder => "invented by you"
    :invented => "✦ invented"
  }
}
