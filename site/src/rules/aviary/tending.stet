// Moving, feeding and hushing the birds, and changing the brood's size.
part of aviary

// All that the keeper can do between one brood and the next.
pub type Change =
  | move(id: BirdId, to: Perch)
  | feed(id: BirdId, food: Food)
  | hush(id: BirdId, is_hushed: Bool)
  | add_chick
  | remove_chick

// Does nothing if the change doesn't apply, as when its bird has flown.
pub fn Aviary.arrange(edit self, change: Change) {
  claim identical(@book, old @book)
  claim never panics
  claim @elders.size == old @elders.size
  claim @chicks.size == match change {
    :add_chick => min((old @chicks.size) + 1, max_chicks)
    :remove_chick => max((old @chicks.size) - 1, 1)
    else => old @chicks.size
  }

  // The bird that's named is moved, fed or hushed. No other is, except to trade perches with it.
  claim every i, was in old @elders {
    is_hushed = if change is :hush(id, asked) and id == was.id { asked } else { was.is_hushed }
    @elders[i]
      == Elder { ..was, perch: perch_after(change, was.id, was.perch, old self), is_hushed }
  }

  claim every i, chick in @chicks {
    if (old @chicks).get(i) is some(was) {
      own_id = @book.birds.size + i
      food = if change is :feed(id, asked) and id == own_id { asked } else { was.food }
      chick == Chick { perch: perch_after(change, own_id, was.perch, old self), food }
    }
  }

  match change {
    :move(id, to) => @swap_perches(@perch_of(id) else return, to)
    :feed(id, food) => if @chick(id) is not none { @chicks[id - @book.birds.size].food = food }
    :hush(id, is_hushed) => {
      index = @elders.find_where(elder => elder.id == id) else return
      @elders[index].is_hushed = is_hushed
    }
    :add_chick => if @chicks.size < max_chicks {
      proof elders_are_few(self)
      @chicks.push(Chick { perch: @perching().free_perch_near(swing) })
    }
    :remove_chick => if @chicks.size > 1 { @chicks.truncate(@chicks.size - 1) }
  }
}

spec fn perch_after(change: Change, bird: Int, perch: Perch, was: Aviary) -> Perch {
  :move(moved, to) = change else return perch
  if bird == moved { return to }
  if perch == to { was.perch_of(moved) else perch } else { perch }
}

fn Aviary.swap_perches(edit self, a: Perch, b: Perch) {
  for edit elder in @elders { elder.perch = swapped(elder.perch, a, b) }
  for edit chick in @chicks { chick.perch = swapped(chick.perch, a, b) }
}

fn swapped(perch: Perch, a: Perch, b: Perch) -> Perch {
  if perch == a { b } else if perch == b { a } else { perch }
}
