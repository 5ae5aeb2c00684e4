// The figures that say how far the song has drifted and split.
import icons { Icon }
import ../rules/aviary { Aviary }
import ../rules/bird { founder }
import ../rules/field_notes { Sighting }
import ../rules/names { name }
import ../rules/survey { dialects, drift, survivors }
import ../state/lesson
import ../state/notebook
import ../state/selection
import ./pitch_chart { PitchChart }
import ./sonogram { Sonogram }
import ./strokes { tints }
import ./words { semitones }

pub view Figures(aviary: Aviary) {
  book = aviary.book

  <dl class="figures">
    <div>
      <dt>"semitones of drift"</dt>
      <dd>{semitones(drift(book, book.brood(book.latest_generation())))}</dd>
    </div>
    <div>
      <dt>"first syllables left"</dt>
      <dd>"{survivors(book, aviary.elder_ids())} of {book.birds[founder].song.size}"</dd>
    </div>
    <div>
      count = dialects(book, aviary.elder_ids()).size
      <dt>
        if count == 1 { "dialect" } else { "dialects" }
      </dt>
      <dd>"{count}"</dd>
    </div>
  </dl>
}

pub view Almanac(aviary: Aviary) {
  <section class="panel almanac" aria-labelledby="almanac">
    <h2 id="almanac">"Almanac"</h2>
    <h3>"Semitones from the first song"</h3>
    <PitchChart book={aviary.book}/>
    <h3>"Dialects sung today"</h3>
    <Dialects aviary={aviary}/>
    <FieldNotes/>
  </section>
}

// Each dialect is shown by its youngest singer.
view Dialects(aviary: Aviary) {
  for i, singers in dialects(aviary.book, aviary.elder_ids()) key i {
    youngest = singers[singers.size - 1]
    <button
      class="plain tile dialect"
      disabled={lesson.is_running}
      on.click={selection.select(youngest)}
    >
      <Sonogram
        bird={youngest}
        sounds={aviary.book.birds[youngest].sounds()}
        tints={tints(aviary.book, youngest)}
        height={90.0}
      />
      <span>{singers.reversed().map(name).join(", ")}</span>
    </button>
  }
}

view FieldNotes() {
  <h3>"Field notes · {notebook.seen.size} of {Sighting.all.size} seen"</h3>
  <ul class="sightings">
    for sighting in Sighting.all {
      is_seen = notebook.seen.has(sighting)
      <li class.seen={is_seen}>
        <span role="img" aria-label={if is_seen { "Seen" } else { "Not yet seen" }}>
          <Icon name={if is_seen { icons.check } else { icons.feather }}/>
        </span>
        <b>{sighting.title}</b>
        <small>{sighting.detail}</small>
      </li>
    }
  </ul>
}
