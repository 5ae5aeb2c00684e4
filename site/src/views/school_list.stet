// The shelf, where the keeper changes school or begins another.
import icons { Icon }
import widgets/dialog
import ../rules/schools { Cubby, NameProblem, Place, Plaque, longest_name, max_schools }
import ../state/comparing
import ../state/founding { Refusal }
import ../state/school
import ../state/shelf
import ./words { branching }

pub view ShelfButton() {
  var is_open = false

  <button class="small ghost opener" id="shelf" aria-haspopup="dialog" on.click={@is_open = true}>
    <Icon name={icons.library}/>
    <span>
      if school.current is none { "Shelf" } else { "Shelf · {school.plaque.name}" }
    </span>
  </button>
  if @is_open { <Shelf on.close={@is_open = false}/> }
}

view Shelf(on.close) {
  var refusal: Refusal? = none
  live count = shelf.cubbies.count(cubby => cubby != :empty)

  fn compose() {
    founding.compose() catch reason {
      @refusal = reason
      return
    }

    on.close()
  }

  fn show(place: Place) {
    shelf.show(place)
    on.close()
  }

  fn compare(place: Place) {
    comparing.open(place)
    on.close()
    Window.focus("comparison")
  }

  <dialog.Dialog class="shelf" aria-labelledby="shelf-title" on.close={on.close()}>
    <header>
      <h2 id="shelf-title">"The shelf"</h2>
      <small>"{@count} of {max_schools} schools"</small>
    </header>
    if @count == 0 {
      <p>"No school yet. Teach a song to Old Bramble, and it will be kept here."</p>
    }
    <ul tabindex="-1">
      for place, cubby in shelf.cubbies key place {
        if cubby == :empty { continue }
        <li aria-current={place == shelf.shown}>
          <Entry
            key={cubby.plaque()}
            place={place}
            cubby={cubby}
            on.show={show(place)}
            on.compare={compare(place)}
          />
        </li>
      }
    </ul>
    if @refusal is some(refusal) { <p class="danger" role="alert">{refusal.reason}</p> }
    <footer>
      <button on.click={on.close()}>"Done"</button>
      <button class="primary" on.click={compose()}><Icon name={icons.plus}/>"New school"</button>
    </footer>
  </dialog.Dialog>
}

view Entry(place: Place, cubby: Cubby, on.show, on.compare) {
  var is_renaming = false

  fn stop_renaming() {
    @is_renaming = false
    Window.focus("rename-{place}")
  }

  name = cubby.plaque()?.name else "Unreadable school"

  if @is_renaming and cubby.plaque() is some(plaque) {
    <Renamer place={place} plaque={plaque} on.done={stop_renaming()}/>
    return
  }
  <div class="about">
    <b>{name}</b>
    <small>
      if cubby is :school(_, generation) {
        "Newest generation: {generation}"
      } else {
        "Show it to put a new school in its place."
      }
    </small>
    if cubby.plaque()?.fork is some(fork) {
      <small>
        {branching(fork, shelf.plaques)}
        if not fork.has_perches { " The perches weren’t kept." }
      </small>
    }
    if shelf.is_unsaved(place) {
      <small class="danger">"Unsaved: a reload would lose changes."</small>
    }
  </div>
  <div class="row">
    if place == shelf.shown {
      <span class="badge primary">"On show"</span>
    } else {
      <button class="small" aria-label="Show {name}" on.click={on.show()}>"Show"</button>
      if cubby is :school(_, _) and school.current is not none {
        <button class="small" aria-label="Compare with {name}" on.click={on.compare()}>
          "Compare"
        </button>
      }
    }
    if cubby is :school(_, _) {
      <button
        class="small"
        id="rename-{place}"
        aria-label="Rename {name}"
        on.click={@is_renaming = true}
      >
        "Rename"
      </button>
    }
  </div>
}

fn explain(problem: NameProblem) -> Text {
  match problem {
    :blank => "A name needs at least one character that isn’t a space."
    :too_long => "A name can have {longest_name} characters at most."
    :taken => "Another school has that name. Capitals don’t count as a difference."
  }
}

view Renamer(place: Place, plaque: Plaque, on.done) {
  var typed = plaque.name
  var problem: NameProblem? = none

  fn rename() {
    shelf.rename(place, plaque.id, @typed) catch reason {
      @problem = reason
      return
    }

    on.done()
  }

  <form on.submit={rename()} on.keydown.escape.prevent={on.done()}>
    <input
      autofocus
      aria-label="New name for {plaque.name}"
      aria-invalid={@problem is not none}
      value={edit @typed}
    />
    <button class="small primary">"Save"</button>
    <button class="small" type="button" on.click={on.done()}>"Cancel"</button>
    if @problem is some(problem) { <p class="danger" role="alert">{explain(problem)}</p> }
  </form>
}
