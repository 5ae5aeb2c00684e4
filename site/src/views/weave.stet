// Lays out the songlines: a row for each generation, a card for each bird, and a thread from each
// syllable up to its source.
import ../rules/bird { BirdId, Spot, max_syllables }
import ../rules/songbook { Songbook }

pub const width = 860.0
pub const card_height = 80.0

// A thread whose source is on an earlier page runs up through this much room above the first row.
pub const headroom = 16.0

const gutter = 28.0
const row_height = 116.0
const widest_card = 300.0
const card_gap = 12.0

pub data Card { key bird: BirdId, middle: F64, top: F64, width: F64, syllables: Size }

pub fn Card.cell(self) -> F64 { (@width - 8.0) / F64(max(@syllables, max_syllables - 2)) }

pub fn Card.x(self, slot: Size) -> F64 {
  @middle + (F64(slot) - F64(@syllables - 1) / 2.0) * @cell()
}

pub data Thread { key spot: Spot, path: Text, skips_a_row: Bool }

pub fn row_top(row: Int) -> F64 { F64(row) * row_height + 2.0 }

pub fn cards(book: Songbook, first: Int, last: Int) -> List<Card> {
  var placed = List<Card>()
  for generation in first..=last {
    brood = book.brood(generation)
    for i, bird in brood {
      room = (width - gutter) / F64(brood.size)
      placed.push(Card {
        bird,
        middle: gutter + room * (F64(i) + 0.5),
        top: row_top(generation - first),
        width: min(room - card_gap, widest_card),
        syllables: book.birds[bird].song.size,
      })
    }
  }

  placed
}

pub fn threads(book: Songbook, placed: [Card]) -> List<Thread> {
  claim every card in placed {
    every slot, syllable in book.birds[card.bird].song {
      syllable.origin == :invented or result.any(it => it.spot == Spot { bird: card.bird, slot })
    }
  }

  var found = List<Thread>()
  for card in placed {
    for slot, syllable in book.birds[card.bird].song {
      :learned(source) = syllable.origin else continue
      path = match placed.first_where(other => other.bird == source.bird) {
        some(tutor) => curve(tutor.x(source.slot), tutor.top + card_height, card.x(slot), card.top)
        none => "M{card.x(slot).round()} {-headroom}V{card.top}"
      }

      skips_a_row = book.birds[card.bird].generation - book.birds[source.bird].generation > 1
      found.push(Thread { spot: Spot { bird: card.bird, slot }, path, skips_a_row })
    }
  }

  found
}

fn curve(from_x: F64, from_y: F64, to_x: F64, to_y: F64) -> Text {
  (start, end, waist) = (from_x.round(), to_x.round(), from_y + (row_height - card_height) / 2.0)
  "M{start} {from_y}C{start} {waist} {end} {waist} {end} {2.0 * waist - from_y}V{to_y}"
}
