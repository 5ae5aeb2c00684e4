// A small family that's written by hand, so that tests can work out their answers on paper.
import ./bird { Bird, BirdId, Clarity, Hearing, Spot, Syllable }
import ./songbook { Songbook }
import ./sound { Pitch, Shape, Sound }

pub fn note(shape: Shape, pitch: Pitch) -> Sound { Sound { shape, pitch, length: 200 } }

pub fn hearing(tutors: [(BirdId, Clarity)]) -> Hearing { Map.of(tutors, tutor => tutor) }

pub fn copied(sound: Sound, bird: BirdId, slot: Size) -> Syllable {
  Syllable { sound, origin: :learned(Spot { bird, slot }) }
}

// Birds 1 and 2 learn from the old finch, and bird 3 from both of them. The old finch's down-slide
// dies out, and bird 2 invents a trill.
pub fn family() -> Songbook {
  var book = Songbook([note(:chirp, 2400), note(:rise, 2000), note(:fall, 1600)])
  book.enroll(Bird {
    generation: 1,
    food: :millet,
    heard: hearing([(0, 90)]),
    song: [copied(note(:rise, 1900), 0, 1), copied(note(:chirp, 2300), 0, 0)],
  })

  book.enroll(Bird {
    generation: 1,
    food: :husks,
    heard: hearing([(0, 40)]),
    song: [
      copied(note(:chirp, 2100), 0, 0),
      Syllable { sound: note(:trill, 900), origin: :invented },
    ],
  })

  book.enroll(Bird {
    generation: 2,
    food: :husks,
    heard: hearing([(1, 80), (2, 60)]),
    song: [
      copied(note(:rise, 1850), 1, 0),
      copied(note(:whistle, 2150), 1, 1),
      copied(note(:trill, 1100), 2, 1),
    ],
  })

  book
}
