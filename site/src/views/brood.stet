// The class register: what each chick eats, and whom it can hear.
import icons { Icon }
import ../rules/aviary { Aviary }
import ../rules/bird { BirdId, Food, Hearing, clearest_first, max_chicks }
import ../rules/names { name }
import ../rules/perching { Chick }
import ../state/focus
import ../state/lesson
import ../state/school
import ../state/selection
import ./almanac { Figures }

pub view Brood(aviary: Aviary) {
  <section class="panel" aria-labelledby="brood">
    <header>
      <h2 id="brood" tabindex="-1">"Generation {aviary.book.latest_generation() + 1}"</h2>
      <BroodSize size={aviary.chicks.size}/>
    </header>
    <Hint/>
    <ul>
      for i, chick in aviary.chicks key i {
        <Pupil id={aviary.chick_id(i)} chick={chick} heard={aviary.hearing(chick.perch)}/>
      }
    </ul>
    <Figures aviary={aviary}/>
    <Bells/>
  </section>
}

// Both hints take up room all the time, so that the food doesn't move as a lesson ends.
view Hint() {
  <div class="hint">
    <p class.unseen={lesson.is_teaching}>
      "Drag birds between perches to choose who hears whom. A chick that’s fed less tires sooner, and settles flat."
    </p>
    <p class.unseen={not lesson.is_teaching}>
      <b>"What you change now counts from the next brood."</b>
      " These chicks finish their lesson with the tutors and food that they began with."
    </p>
  </div>
}

view Bells() {
  // On a phone, the birds are off the screen while these buttons are on it.
  <footer on.click={Window.scroll_into_view("scene")}>
    <button
      class="primary"
      id={focus.raise_button}
      disabled={lesson.is_running}
      on.click={lesson.teach()}
    >
      <Icon name={icons.music}/>"Raise the brood"
    </button>
    <button
      disabled={lesson.is_teaching}
      on.click={if lesson.is_hurrying { lesson.interrupt() } else { lesson.hurry() }}
    >
      if lesson.is_hurrying {
        <Icon name={icons.circle_stop}/>"Stop here"
      } else {
        <Icon name={icons.fast_forward}/>"Hurry through {lesson.hurried_generations} generations"
      }
    </button>
  </footer>
}

view BroodSize(size: Int) {
  <fieldset class="size" disabled={lesson.is_running} aria-label="Size of the brood">
    <button
      class="small icon"
      aria-label="One chick fewer"
      disabled={size == 1}
      on.click={school.arrange(:remove_chick)}
    >
      <Icon name={icons.minus}/>
    </button>
    <span>{size.with_noun("chick", "chicks")}</span>
    <button
      class="small icon"
      aria-label="One chick more"
      disabled={size == max_chicks}
      on.click={school.arrange(:add_chick)}
    >
      <Icon name={icons.plus}/>
    </button>
  </fieldset>
}

view Pupil(id: BirdId, chick: Chick, heard: Hearing) {
  <li class="pupil" data-focus={focus.Mark.bird.name} class.selected={selection.bird == id}>
    <button class="plain who" aria-label="Show {name(id)}" on.click={selection.select(id)}>
      <b>{name(id)}</b>
      <small>"stamina {chick.food.stamina}"</small>
    </button>
    <fieldset class="food" aria-label="Food for {name(id)}">
      for food in Food.all {
        <button
          class="small"
          aria-label="{food.label} for {name(id)}"
          aria-pressed={chick.food == food}
          on.click={school.arrange(:feed(id, food))}
        >
          {food.label}
        </button>
      }
    </fieldset>
    <p class="hears" class.alone={heard.size == 0}>{describe(heard)}</p>
  </li>
}

const most_named = 3

fn describe(heard: Hearing) -> Text {
  tutors = clearest_first(heard).map(tutor => "{name(tutor)} {heard[tutor]}%")
  if tutors.is_empty() { return "Hears nobody, and will invent a song" }
  if tutors.size <= most_named { return "Hears " + tutors.join(", ") }
  named = tutors[..most_named - 1]
  "Hears " + named.join(", ") + " and {tutors.size - named.size} more"
}
