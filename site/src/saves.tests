// Saves that the page didn't write itself: one from an earlier release, and some edited by hand.
import json { Json }
import test_tabs { BrowserTab, css }
import ./rules/aviary { Chick, Elder }
import ./rules/bird { Bird, BirdId, Spot, Syllable, founder }
import ./rules/perches { all_perches }
import ./rules/samples { hearing }
import ./state/speaker { Speaker }
import ./tests/helpers/keeper { raise }
import ./tests/helpers/listening { FakeSpeaker }
import ./tests/helpers/saves {
  all_stored, aviary_after, key_of, open_save, save_of, saved_aviary, saved_text,
}

with test_tabs, Speaker = FakeSpeaker {}

const first_release: Str = embed "first_release.json"

test "an aviary that the first release saved opens, and carries on" {
  tab = open_save(first_release)
  grown = saved_aviary(tab).book.birds
  expect tab.is_visible("Generation 4") and grown.size == 7
  raise(tab, 1)
  expect tab.is_visible("Generation 5") and saved_aviary(tab).book.birds[..7] == grown
}

// An aviary's fields without its claims, so that a test can break them.
data Book is Json { birds: List<Bird> }
data Forgery is Json { book: Book, elders: List<Elder>, chicks: List<Chick>, seed: u32 }

fn after_broods(count: Size) -> Forgery {
  json.try_decode<Forgery>(json.encode(aviary_after(count))) else panic("it has an aviary's fields")
}

fn Forgery.open(self) -> BrowserTab { open_save(save_of(json.encode(self))) }

fn Forgery.is_accepted(self) -> Bool {
  tab = @open()
  has_birds = tab.count(css(".resident")) > 0
  expect tab.is_visible("Teach it to Old Bramble") != has_birds
  expect tab.is_visible("Download it") != has_birds
  has_birds
}

// The pupil heard only this tutor, and sings just what it does.
fn Forgery.retutor(edit self, pupil: BirdId, tutor: BirdId) {
  sounds = @book.birds[tutor].sounds()
  @book.birds[pupil].heard = hearing([(tutor, 90)])
  @book.birds[pupil].song = List.filled_by(sounds.size, slot => {
    Syllable { sound: sounds[slot], origin: :learned(Spot { bird: tutor, slot }) }
  })
}

// Adds an elder who heard nobody, on a free perch.
fn Forgery.add_hermit(edit self, generation: Size) {
  taken = @elders.map(elder => elder.perch) + @chicks.map(chick => chick.perch)
  perch = all_perches().first_where(it => not taken.has(it)) else panic("a perch is free")
  @elders.push(Elder { id: @book.birds.size, perch })
  @book.birds.push(Bird { ..@book.birds[founder], generation })
}

test "a bird of generation 10 can have learned only from generations 8 and 9" {
  var save = after_broods(10)
  (tutor, was_there) = each((0, false), (28, false), (29, true), (36, true), (37, false))
  save.retutor(40, tutor)
  expect save.is_accepted() == was_there
}

// With eighteen, the old finch and four chicks, every perch is taken.
test "a grown brood has at most five birds" {
  var save = after_broods(1)
  (size, is_possible) = each((5, true), (6, false), (18, false))
  for _ in 4..size { save.add_hermit(1) }
  expect save.is_accepted() == is_possible
}

test "generations can't be skipped or go backward" {
  var save = after_broods(1)
  (generation, is_next) = each((0, false), (2, true), (3, false), (1_000_000_000_000, false))
  save.elders.retain(elder => generation == 0 or (generation == 2 and elder.id != founder))
  save.add_hermit(generation)
  expect save.is_accepted() == is_next
}

test "the old finch is alone in generation 0" {
  var save = after_broods(0)
  if each(true, false) { save.add_hermit(0) } else { save.book.birds[founder].generation = 1 }
  expect not save.is_accepted()
}

test "an elder can't come back, leave early or share a perch" {
  var save = after_broods(2)
  expect save.is_accepted()
  match each(0..3) {
    0 => save.elders.push(Elder { id: founder, perch: 22 })
    1 => _ = save.elders.pop()
    else => save.elders[0].perch = save.chicks[0].perch
  }

  expect not save.is_accepted()
}

test "a refused save is left alone, and is set aside when a new school opens" {
  var save = after_broods(1)
  save.retutor(4, 3)
  tab = save.open()
  refused = saved_text(tab) else ""
  expect refused.contains(json.encode(save))
  tab.click("Teach it to Old Bramble")
  expect tab.stored(:local, "finch-song-school.unread") == refused
}

test "each refused save is set aside once, and replaces no other" {
  tab = open_save("first")
  for text in ["first", "second", "first", "third"] {
    tab.store(:local, key_of(1), text)
    tab.press_in("Teach it to Old Bramble", "enter")
  }

  copies = all_stored(tab).filter(((key, _)) => key.starts_with("finch-song-school.unread"))
  expect copies.map(((_, text)) => text else "") == ["first", "second", "third"]
}

test "the page says that a save was refused, and offers it as a file" {
  tab = open_save(first_release[..500])
  expect tab.has_text(css("main"), "Your saved aviary couldn’t be read.")
  tab.click("Download it")
  expect tab.downloads()[0].text() == first_release[..500]
}
