// The song that's being composed. It belongs to no bird yet, so its order can still change.
import json { Json }
import ./bird { max_syllables }
import ./sound { Length, Shape, Sound, semitone }

// A note is composed in whole semitones above C5, and its length in steps of this many ms.
pub const lowest_note = 3
pub const highest_note = 33
pub const length_step = 10

// The id lets a note keep its place on the page while it's moved.
pub data Note is Json { key id: Size, sound: Sound }

pub type Tune = List<Note>
  where it.size <= max_syllables and Set.of(it.map(note => note.id)).size == it.size

pub table Preset | label: Str {
  greeting       | "Morning greeting"
  waterfall      | "Waterfall"
  question       | "Question"
}

pub fn Preset.sounds(self) -> List<Sound> {
  match self {
    :greeting => [
      at(:chirp, 28, 90), at(:chirp, 24, 90), at(:rise, 21, 200), at(:trill, 28, 300),
      at(:whistle, 31, 160), at(:fall, 22, 260),
    ]
    :waterfall => [
      at(:trill, 33, 320), at(:fall, 31, 120), at(:fall, 28, 120), at(:fall, 26, 120),
      at(:fall, 23, 140), at(:fall, 19, 160), at(:rise, 24, 300),
    ]
    :question => [
      at(:whistle, 26, 280), at(:whistle, 23, 160), at(:chirp, 19, 80), at(:rise, 28, 320),
    ]
  }
}

fn at(shape: Shape, semitones: Int, length: Length) -> Sound {
  Sound { shape, pitch: semitones * semitone, length }
}

pub fn notes_of(sounds: [Sound]) -> List<Note> {
  List.filled_by(sounds.size, id => Note { id, sound: sounds[id] })
}

// Adds a note at the pitch of the last one, unless the song is full.
pub fn append(edit notes: List<Note>, shape: Shape) {
  pitch = notes.last()?.sound.pitch else (24 * semitone)
  for id in 0..max_syllables {
    if notes.any(note => note.id == id) { continue }
    notes.push(Note { id, sound: Sound { shape, pitch, length: shape.usual_length } })
    return
  }
}

test "a song fills up at eight notes, each with its own id" {
  var notes = notes_of(Preset.question.sounds())
  _ = notes.remove(1)
  for _ in 0..10 { append(edit notes, :chirp) }
  expect notes.map(note => note.id) == [0, 2, 3, 1, 4, 5, 6, 7]
  expect notes[7].sound == Sound { shape: :chirp, pitch: 2800, length: 90 }
}
