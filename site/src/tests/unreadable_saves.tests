// Which damaged or edited saves are refused, and what becomes of them.
import json { Json }
import test_tabs { BrowserTab, css, role }
import ../rules/bird { Bird, BirdId, Spot, Syllable, founder }
import ../rules/perches { all_perches }
import ../rules/perching { Chick, Elder }
import ../rules/samples { hearing }
import ../state/speaker { Speaker }
import ./helpers/fixtures { open_school, open_two }
import ./helpers/keeper { add_school, on_shelf, on_show, raise, shelved }
import ./helpers/listening { FakeSpeaker }
import ./helpers/saves { all_stored, aviary_after, key_of, open_save, save_of, saved_text }

with test_tabs, Speaker = FakeSpeaker {}

const first_release: Str = embed "first_release.json"

// An aviary's fields without its claims, so that a test can break them.
data Book is Json { birds: List<Bird> }
data Forgery is Json { book: Book, elders: List<Elder>, chicks: List<Chick>, seed: u32 }

fn after_broods(count: Size) -> Forgery {
  json.try_decode<Forgery>(json.encode(aviary_after(count))) else panic("it has an aviary's fields")
}

fn Forgery.open(self) -> BrowserTab { open_save(save_of(json.encode(self))) }

fn Forgery.is_accepted(self) -> Bool {
  tab = @open()
  has_birds = tab.count(css(".resident")) > 0
  expect tab.is_visible("Teach it to Old Bramble") != has_birds
  expect tab.is_visible("Download it") != has_birds
  has_birds
}

// The pupil heard only this tutor, and sings just what it does.
fn Forgery.retutor(edit self, pupil: BirdId, tutor: BirdId) {
  sounds = @book.birds[tutor].sounds()
  @book.birds[pupil].heard = hearing([(tutor, 90)])
  @book.birds[pupil].song = List.filled_by(sounds.size, slot => {
    Syllable { sound: sounds[slot], origin: :learned(Spot { bird: tutor, slot }) }
  })
}

// Adds an elder who heard nobody, on a free perch.
fn Forgery.add_hermit(edit self, generation: Size) {
  taken = @elders.map(elder => elder.perch) + @chicks.map(chick => chick.perch)
  perch = all_perches().first_where(it => not taken.has(it)) else panic("a perch is free")
  @elders.push(Elder { id: @book.birds.size, perch })
  @book.birds.push(Bird { ..@book.birds[founder], generation })
}

test "a bird of generation 10 can have learned only from generations 8 and 9" {
  var save = after_broods(10)
  (tutor, was_there) = each((0, false), (28, false), (29, true), (36, true), (37, false))
  save.retutor(40, tutor)
  expect save.is_accepted() == was_there
}

// With eighteen, the old finch and four chicks, every perch is taken.
test "a grown brood has at most five birds" {
  var save = after_broods(1)
  (size, is_possible) = each((5, true), (6, false), (18, false))
  for _ in 4..size { save.add_hermit(1) }
  expect save.is_accepted() == is_possible
}

test "generations can't be skipped or go backward" {
  var save = after_broods(1)
  (generation, is_next) = each((0, false), (2, true), (3, false), (1_000_000_000_000, false))
  save.elders.retain(elder => generation == 0 or (generation == 2 and elder.id != founder))
  save.add_hermit(generation)
  expect save.is_accepted() == is_next
}

test "the old finch is alone in generation 0" {
  var save = after_broods(0)
  if each(true, false) { save.add_hermit(0) } else { save.book.birds[founder].generation = 1 }
  expect not save.is_accepted()
}

test "an elder can't come back, leave early or share a perch" {
  var save = after_broods(2)
  expect save.is_accepted()
  match each(0..3) {
    0 => save.elders.push(Elder { id: founder, perch: 22 })
    1 => _ = save.elders.pop()
    else => save.elders[0].perch = save.chicks[0].perch
  }

  expect not save.is_accepted()
}

test "a refused save is left alone, and is set aside when a new school opens" {
  var save = after_broods(1)
  save.retutor(4, 3)
  tab = save.open()
  refused = saved_text(tab) else ""
  expect refused.contains(json.encode(save))
  tab.click("Teach it to Old Bramble")
  expect tab.stored(:local, "finch-song-school.unread") == refused
}

test "each refused save is set aside once, and replaces no other" {
  tab = open_save("first")
  for text in ["first", "second", "first", "third"] {
    tab.store(:local, key_of(1), text)
    tab.press_in("Teach it to Old Bramble", "enter")
  }

  copies = all_stored(tab).filter(((key, _)) => key.starts_with("finch-song-school.unread"))
  expect copies.map(((_, text)) => text else "") == ["first", "second", "third"]
}

test "the page says that a save was refused, and offers it as a file" {
  tab = open_save(first_release[..500])
  expect tab.has_text(css("main"), "Your saved aviary couldn’t be read.")
  tab.click("Download it")
  expect tab.downloads()[0].text() == first_release[..500]
}

test "a save that's damaged gives way to the composer" {
  tab = open_school()
  tab.store(:local, key_of(1), save_of(`{"book":{"birds":[]}}`))
  tab.reload()
  expect tab.is_enabled("Teach it to Old Bramble")
}

test "a school that can't be read gets the notice, keeps its place, and costs no other" {
  tab = open_two()
  (key, other) = each(("finch-song-school", "School 2"), ("finch-song-school-2", "School 1"))
  damaged = "{(tab.stored(:local, key) else "")[..200]}"
  tab.store(:local, key, damaged)
  tab.reload()
  expect tab.has_text(role(:alert), "Your saved aviary couldn’t be read.")
  tab.click("Download it")
  expect tab.downloads()[0].text() == damaged
  add_school(tab, "Question")
  on_shelf(tab, "Show {other}")
  raise(tab, 1)
  expect tab.stored(:local, key) == damaged and shelved(tab).size == 3

  on_shelf(tab, "Show Unreadable school")
  tab.click("Teach it to Old Bramble")
  expect tab.stored(:local, "{key}.unread") == damaged and not tab.is_visible("Download it")
  expect on_show(tab) == "School 3"
}

test "the first school is on show if which one was can't be read" {
  tab = open_two()
  tab.store(:local, "finch-song-shown", each("6", "-1", "two"))
  tab.reload()
  expect on_show(tab) == "School 1"
}
