// What the tests of the aviary's parts share. Each part's own are beside it.
import ./samples { note }

fn new_aviary(seed: u32) -> Aviary {
  Aviary([note(:chirp, 2600), note(:rise, 2200), note(:trill, 2400), note(:fall, 2000)], seed)
}

type Step = move(u8, Perch) | feed(u8, Food) | hush(u8, Bool) | add | remove | raise

fn take_step(edit aviary: Aviary, step: Step) {
  ids = aviary.residents()
  match step {
    :move(who, to) => aviary.arrange(:move(ids[Int(who) % ids.size], to))
    :feed(who, food) => aviary.arrange(:feed(ids[Int(who) % ids.size], food))
    :hush(who, is_hushed) => aviary.arrange(:hush(ids[Int(who) % ids.size], is_hushed))
    :add => aviary.arrange(:add_chick)
    :remove => aviary.arrange(:remove_chick)
    :raise => aviary.raise_brood()
  }
}
