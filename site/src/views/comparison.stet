// The school on show beside another, at a generation that both have reached.
import icons { Icon }
import ../rules/aviary { Aviary }
import ../rules/bird { BirdId }
import ../rules/names { name }
import ../rules/recital
import ../state/comparing
import ../state/lesson
import ../state/player
import ../state/school
import ./almanac { Figures }
import ./pitch_chart { DriftChart }
import ./sonogram { Sonogram }
import ./strokes { tints }

fn close() {
  comparing.close()
  Window.focus("shelf")
}

pub view Comparison(own: Aviary, other: Aviary) {
  <section class="panel comparison" aria-labelledby="comparison" on.keydown.escape={close()}>
    <header>
      <h2 id="comparison" tabindex="-1">"{school.plaque.name} and {comparing.other_name}"</h2>
      <div class="row">
        <select
          aria-label="Generation to compare"
          value={Int(comparing.generation)}
          on.change={comparing.pick(Size.of(value) else return)}
        >
          for generation in 0..=comparing.latest {
            <option value={generation}>"Generation {generation}"</option>
          }
        </select>
        <button
          class="small primary"
          disabled={lesson.is_running}
          on.click={comparing.play(recital.both(own, other, comparing.generation))}
        >
          <Icon name={icons.play}/>"Hear both"
        </button>
        <button class="small" on.click={close()}><Icon name={icons.x}/>"Stop comparing"</button>
      </div>
    </header>
    <div class="sides">
      <div class="chart">
        <h3>"Semitones from each first song"</h3>
        <DriftChart
          own={own.book}
          own_name={school.plaque.name}
          other={other.book}
          other_name={comparing.other_name}
          picked={comparing.generation}
        />
      </div>
      <Side aviary={own} title={school.plaque.name}/>
      <Side aviary={other} title={comparing.other_name} is_visitor/>
    </div>
  </section>
}

view Side(aviary: Aviary, title: Str, is_visitor: Bool = false) {
  live then = aviary.as_of(comparing.generation)

  <div class="side {if is_visitor { "other" } else { "own" }}" role="group" aria-label={title}>
    <h3>{title}</h3>
    <Figures aviary={@then}/>
    <div class="songs">
      for id in aviary.book.brood(comparing.generation) {
        <Song aviary={aviary} id={id} title={title} is_visitor={is_visitor}/>
      }
    </div>
  </div>
}

view Song(aviary: Aviary, id: BirdId, title: Str, is_visitor: Bool) {
  live is_singing = player.cue_of(id, is_visitor: is_visitor) is not none

  fn sing() {
    comparing.play(
      if is_visitor { recital.visitor_song(aviary, id) } else { recital.song(aviary, id) }
    )
  }

  <button
    class="plain tile"
    class.playing={@is_singing}
    aria-label="Hear {name(id)} in {title}"
    disabled={lesson.is_running}
    on.click={sing()}
  >
    <b>{name(id)}</b>
    <Sonogram
      bird={id}
      sounds={aviary.book.birds[id].sounds()}
      tints={tints(aviary.book, id)}
      height={90.0}
      is_visitor={is_visitor}
    />
  </button>
}
