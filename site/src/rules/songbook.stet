// The record of every bird that has grown up. The brief's three rules are claims on this type.
import json { Json }
import ./bird {
  Bird, BirdId, Hearing, Spot, Syllable, borrowed_from, clearest_first, founder, max_chicks,
  max_syllables,
}
import ./sound { Sound }

// Other files can't write `birds`, and `enroll` is the only function here that does.
pub type Songbook { pub readonly birds: List<Bird> }
  claim @birds.size >= 1
  claim every bird in @birds { 1 <= bird.song.size <= max_syllables }
  claim every id, bird in @birds { hatches_in_turn(id, bird.generation, @birds) }
  claim every id, bird in @birds {
    every tutor, _ in bird.heard { tutor < id }
  }
  // allow(slow-guard): The inner loop is over the tutors of one bird, who are ten at most.
  claim every bird in @birds { heard_only_elders(bird, @birds) }
  // allow(slow-guard): The inner loop is over one song, which has eight syllables at most.
  claim every bird in @birds { borrows_only_what_it_heard(bird.song, bird.heard, @birds) }
  // allow(slow-guard): The inner loop is over one song here too.
  claim every bird in @birds { sounds_like_its_sources(bird.song, @birds) }
  claim every bird in @birds { favors_clearer_tutors(bird.song, bird.heard) }
  claim every bird in @birds { favors_by_a_margin(bird.song, bird.heard) }
  claim every bird in @birds { learns_if_it_can(bird.song, bird.heard) }
  claim every method { keeps_grown_birds(old self, self) }

pub Songbook is Json

// The old finch is alone in generation 0. The broods follow one by one, with five birds at most.
fn hatches_in_turn(id: BirdId, generation: Size, birds: [Bird]) -> Bool {
  if id == founder { return generation == 0 }
  previous = birds.get(id - 1)?.generation else return false
  previous <= generation <= previous + 1 and birds[max(id - max_chicks, 0)].generation < generation
}

// No tutor had flown by then, or was still a chick itself.
fn heard_only_elders(bird: Bird, birds: [Bird]) -> Bool {
  bird.heard.all(
    (id, _) => birds.get(id) is some(tutor) and is_elder_to(tutor.generation, bird.generation)
  )
}

// A grown bird is in the aviary for the two broods after its own, and for no other.
pub fn is_elder_to(generation: Size, brood: Int) -> Bool { generation < brood <= generation + 2 }

// Each borrowed syllable names a tutor that the chick heard, and a syllable that this tutor sings.
pub fn borrows_only_what_it_heard(song: [Syllable], heard: Hearing, birds: [Bird]) -> Bool {
  song.all(syllable => match syllable.origin {
    :invented => true
    :learned(source) => heard.has(source.bird) and is_sung(source, birds)
  })
}

// The name on a borrowed syllable isn't just a label: it sounds like the syllable that it names.
pub fn sounds_like_its_sources(song: [Syllable], birds: [Bird]) -> Bool {
  song.all(syllable => match syllable.origin {
    :invented => true
    :learned(source) => is_sung(source, birds)
      and syllable.sound.resembles(birds[source.bird].song[source.slot].sound)
  })
}

// A tutor never gives more syllables than one that was heard more clearly.
pub fn favors_clearer_tutors(song: [Syllable], heard: Hearing) -> Bool {
  heard.all((tutor, clarity) => heard.all((other, other_clarity) => {
    clarity <= other_clarity or borrowed_from(song, tutor) >= borrowed_from(song, other)
  }))
}

// If a tutor gives anything, then one that was over 12 points clearer gives at least one syllable
// more, one that was over 24 points clearer gives at least two more, and so on.
pub fn favors_by_a_margin(song: [Syllable], heard: Hearing) -> Bool {
  heard.all((tutor, clarity) => {
    given = borrowed_from(song, tutor)
    given == 0 or heard.all((other, other_clarity) => {
      other_clarity - clarity <= 12 * (borrowed_from(song, other) - given + 1)
    })
  })
}

// So a tutor that's barely heard is drowned out by one that's close by.
pub proof fn a_faint_tutor_is_drowned_out(
  book: Songbook,
  id: BirdId,
  clear: BirdId,
  faint: BirdId,
) {
  require id < book.birds.size
  require (book.birds[id].heard.get(clear) else 0) >= 90
  require (book.birds[id].heard.get(faint) else 0) <= 5
  claim borrowed_from(book.birds[id].song, faint) == 0

  counts_overlap(book.birds[id].song, it => it.is_from(clear), it => it.is_from(faint))
}

// The rules above can't be met by ignoring the tutors and inventing everything.
pub fn learns_if_it_can(song: [Syllable], heard: Hearing) -> Bool {
  heard.size == 0 or song.any(syllable => syllable.origin != :invented)
}

// Every bird that had matured is still in the book, with the same syllables in the same order.
pub spec fn keeps_grown_birds(was: Songbook, now: Songbook) -> Bool {
  was.birds.size <= now.birds.size
    and every id, bird in was.birds { identical(now.birds[id], bird) }
}

fn is_sung(spot: Spot, birds: [Bird]) -> Bool {
  spot.bird < birds.size and spot.slot < birds[spot.bird].song.size
}

// Begins a book with the old finch. It had no tutor, so all its syllables are marked as invented.
pub fn Songbook.new(tune: [Sound]) -> Songbook {
  require 1 <= tune.size <= max_syllables
  claim result.birds.size == 1
  claim result.birds[0].song == tune.map(sound => Syllable { sound, origin: :invented })

  song = tune.map(sound => Syllable { sound, origin: :invented })
  Songbook { birds: [Bird { generation: 0, food: :millet, heard: Map(), song }] }
}

// Adds a bird that has just matured. No bird that matured before it changes at all.
pub fn Songbook.enroll(edit self, take bird: Bird) {
  proved require 1 <= bird.song.size <= max_syllables
  proved require hatches_in_turn(@birds.size, bird.generation, @birds)
  proved require heard_only_elders(bird, @birds)
  proved require borrows_only_what_it_heard(bird.song, bird.heard, @birds)
  proved require sounds_like_its_sources(bird.song, @birds)
  proved require favors_clearer_tutors(bird.song, bird.heard)
  proved require favors_by_a_margin(bird.song, bird.heard)
  proved require learns_if_it_can(bird.song, bird.heard)
  claim identical(@birds, old @birds + [bird])

  @birds.push(bird)
}

// The book as it was when this generation was the newest.
pub fn Songbook.up_to(self, generation: Size) -> Songbook {
  require generation <= @latest_generation()
  claim keeps_grown_birds(result, self)
  claim result.latest_generation() == generation
  claim every id, bird in @birds { (id < result.birds.size) == (bird.generation <= generation) }

  end = @birds.find_where(bird => bird.generation > generation) else @birds.size
  Songbook { birds: @birds[..end] }
}

pub fn Songbook.has(self, spot: Spot) -> Bool { is_sung(spot, @birds) }

pub fn Songbook.syllable(self, spot: Spot) -> Syllable { @birds[spot.bird].song[spot.slot] }

// Follows a syllable back through every bird that passed it on, to the one that invented it.
pub fn Songbook.lineage(self, start: Spot) -> List<Spot> {
  require @has(start)
  claim result.size >= 1 and result[0] == start
  claim every spot in result { @has(spot) }
  claim every i in 1..result.size { @syllable(result[i - 1]).origin == :learned(result[i]) }
  claim @syllable(result[result.size - 1]).origin == :invented
  claim terminates

  var spots: List<Spot> = [start], spot = start
  while @syllable(spot).origin is :learned(source) {
    invariant spots.size >= 1 and spots[spots.size - 1] == spot
    decreases spot.bird

    spots.push(source)
    spot = source
  }

  spots
}

// Where a syllable was invented. Syllables that have the same root are one family.
pub fn Songbook.root(self, spot: Spot) -> Spot {
  spots = @lineage(spot)
  spots[spots.size - 1]
}

pub fn Songbook.roots(self, bird: BirdId) -> List<Spot> {
  List.filled_by(@birds[bird].song.size, slot => @root(Spot { bird, slot }))
}

// The line that leads down to a bird, in which each was the clearest tutor of the next.
pub fn Songbook.line_of_tutors(self, heir: BirdId) -> List<BirdId> {
  var line: List<BirdId> = [heir]
  while clearest_first(@birds[line[0]].heard).first() is some(tutor) { line.insert(0, tutor) }
  line
}

pub fn Songbook.latest_generation(self) -> Size { @birds[@birds.size - 1].generation }

pub proof fn generations_are_in_order(book: Songbook, older: BirdId, younger: BirdId) {
  require older <= younger < book.birds.size
  claim 0 <= book.birds[younger].generation - book.birds[older].generation <= younger - older

  if older < younger { generations_are_in_order(book, older, younger - 1) }
}

// Each generation's birds, from the old finch on.
pub fn Songbook.broods(self) -> List<List<BirdId>> {
  var broods = Map<Size, List<BirdId>>()
  for id, bird in @birds { broods.get_or_insert(bird.generation, []).push(id) }
  broods.values()
}

pub fn Songbook.brood(self, generation: Int) -> List<BirdId> {
  var ids = List<BirdId>()
  for id, bird in @birds {
    if bird.generation == generation { ids.push(id) }
  }

  ids
}
