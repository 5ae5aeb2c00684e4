// Phrases that several views use.
import ../rules/bird { Hearing, Syllable, borrowed_from, clearest_first }
import ../rules/names { name }

// Where a song came from, as in "4 from Pip, 1 from Moss, 1 invented".
pub fn recipe(song: [Syllable], heard: Hearing) -> Text {
  lenders = clearest_first(heard).filter(tutor => borrowed_from(song, tutor) > 0)
  var parts = lenders.map(tutor => "{borrowed_from(song, tutor)} from {name(tutor)}")
  invented = song.count(syllable => syllable.origin == :invented)
  if invented > 0 { parts.push("{invented} invented") }
  parts.join(", ")
}
