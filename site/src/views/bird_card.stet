// The slate for the selected bird: a grown one's song, or what a chick can hear.
import icons { Icon }
import ../rules/aviary { Aviary }
import ../rules/bird { Bird, BirdId, Hearing, Spot, clearest_first, founder }
import ../rules/names { name }
import ../rules/perches { Perch, all_perches, perch_name }
import ../rules/recital
import ../rules/songbook { Songbook }
import ../rules/sound { note_name }
import ../rules/survey { drift }
import ../state/focus
import ../state/lesson
import ../state/player
import ../state/school
import ../state/selection
import ../state/tracing
import ./sideways { Sideways }
import ./sonogram { Lane, Sonogram }
import ./strokes { tints }
import ./words { provenance, semitones }

pub view BirdCard(aviary: Aviary, id: BirdId) {
  <fieldset
    class="slate bird-card"
    id={focus.bird_card}
    tabindex="-1"
    aria-label="The selected bird"
  >
    <header>
      <h2>{name(id)}</h2>
      <div class="row">
        <Tending aviary={aviary} id={id}/>
        if id < aviary.book.birds.size { <SongButtons aviary={aviary} id={id}/> }
      </div>
    </header>
    if aviary.chick(id) is some(chick) {
      <Tutors book={aviary.book} heard={aviary.hearing(chick.perch)}/>
    } else if aviary.book.birds.get(id) is some(bird) {
      <p class="story">"{story(aviary, id, bird)} Pick a syllable to trace it back."</p>
      <div class="song">
        for slot in 0..bird.song.size {
          <SyllableTile book={aviary.book} spot={Spot { bird: id, slot }}/>
        }
      </div>
    }
  </fieldset>
}

fn story(aviary: Aviary, id: BirdId, bird: Bird) -> Text {
  past = if id == founder {
    "The first singer."
  } else {
    "Generation {bird.generation}, raised on {bird.food.name} within earshot of {bird.heard.size.with_noun("tutor", "tutors")}."
      + " Drifted {semitones(drift(aviary.book, [id]))} semitones."
  }

  elder = aviary.elder(id) else return "{past} Has since flown."
  if elder.is_hushed { "{past} Hushed, so no chick will hear this." } else { past }
}

// A bird's perch, and an elder's Hush. A hurry mustn't hand these to another bird while they're in
// use, so going to them selects theirs, and each bird has its own.
pub view Tending(aviary: Aviary, id: BirdId) {
  perch = aviary.perch_of(id) else return

  <div class="tending" key={id} on.focusin={selection.select_quietly(id)}>
    <PerchPicker aviary={aviary} id={id} perch={perch}/>
    if aviary.elder(id) is some(elder) {
      <button
        class="small"
        id="hush"
        data-focus={focus.Mark.tending.name}
        on.click={school.arrange(:hush(id, not elder.is_hushed))}
      >
        <Icon name={icons.moon}/>
        if elder.is_hushed { "Wake" } else { "Hush" }
      </button>
    }
  </div>
}

view SongButtons(aviary: Aviary, id: BirdId) {
  if id != founder {
    <button
      class="small"
      disabled={lesson.is_running}
      on.click={player.play(recital.growing_up(aviary, id))}
    >
      <Icon name={icons.egg}/>"From babble to song"
    </button>
  }
  <button class="small play" disabled={lesson.is_running} on.click={selection.select(id)}>
    <Icon name={icons.play}/>"Sing"
  </button>
}

// This does what dragging does, for someone who's using the keyboard. It leaves out the perches
// that are taken, since arrowing past one would turn its bird off it.
view PerchPicker(aviary: Aviary, id: BirdId, perch: Perch) {
  <select
    id="perch"
    data-focus={focus.Mark.tending.name}
    aria-label="Perch"
    value={Int(perch)}
    on.change={school.arrange(:move(id, Perch.of(value) else return))}
  >
    for choice in all_perches().filter(other => other == perch or aviary.is_free(other)) {
      <option value={choice}>"On {perch_name(choice)}"</option>
    }
  </select>
}

view SyllableTile(book: Songbook, spot: Spot) {
  sound = book.syllable(spot).sound

  <button
    class="plain tile"
    id={tracing.control_id(spot, :top)}
    disabled={lesson.is_running}
    on.click={tracing.follow(spot, :top)}
  >
    <Lane book={book} spot={spot} height={144.0}/>
    <b>{note_name(sound.pitch)}</b>
    <small>{provenance(book, spot)}</small>
  </button>
}

view Tutors(book: Songbook, heard: Hearing) {
  <p class="story">
    if heard.size == 0 {
      "No song reaches this perch. Move the chick nearer to an elder, or let it make up its own."
    } else {
      "A chick with no song yet. It can hear these, and will favor the clearest."
    }
  </p>
  <Sideways class="tutors">
    for tutor in clearest_first(heard) {
      <button class="plain tile" on.click={selection.select(tutor)}>
        <b>{name(tutor)}</b>
        <Sonogram
          bird={tutor}
          sounds={book.birds[tutor].sounds()}
          tints={tints(book, tutor)}
          height={150.0}
        />
        <small>"{heard[tutor]}% clear"</small>
        <span class="meter" style.width="{heard[tutor]}%"></span>
      </button>
    }
  </Sideways>
}
