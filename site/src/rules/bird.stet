// A grown finch, with its song and the record of how it came by it.
import json { Json }
import ./sound { Sound }

pub const max_syllables = 8
pub const max_chicks = 5

// Birds are numbered in the order that they hatch, and the old finch comes first.
pub type BirdId = Size
pub const founder: BirdId = 0

// Stamina is how many bouts of practice a chick can manage, and how many syllables it can carry
// without strain.
pub table Food | label: Str | stamina: Size {
  husks        | "Husks"    | 4
  millet       | "Millet"   | 6
  grubs        | "Grubs"    | 9
}

pub Food is Json

// For each tutor that a chick can hear, how clearly it does, as a percentage.
pub type Clarity = Int where 1 <= it <= 100
pub type Hearing = Map<BirdId, Clarity>

// One syllable of one bird's song.
pub data Spot is Json { bird: BirdId, slot: Size }

// A syllable has exactly one source or is marked as invented, since nothing else can be written.
pub type Origin = invented | learned(Spot)
pub Origin is Json

pub data Syllable is Json { sound: Sound, origin: Origin }

pub data Bird is Json { generation: Size, food: Food, heard: Hearing, song: List<Syllable> }

pub fn Syllable.is_from(self, tutor: BirdId) -> Bool {
  @origin is :learned(source) and source.bird == tutor
}

pub fn borrowed_from(song: [Syllable], tutor: BirdId) -> Int {
  song.count(syllable => syllable.is_from(tutor))
}

pub fn Bird.sounds(self) -> List<Sound> { @song.map(syllable => syllable.sound) }

pub fn clearest_first(heard: Hearing) -> List<BirdId> {
  heard.keys().sorted_by(tutor => -heard[tutor])
}
