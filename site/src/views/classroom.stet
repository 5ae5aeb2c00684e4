// The slate during a lesson, where each chick's attempts close in on what it remembers.
import icons { Icon }
import ../rules/aviary { Aviary }
import ../rules/bird { BirdId, Hearing, Spot }
import ../rules/names { name }
import ../rules/recital { Stage }
import ../rules/sound { Sound }
import ../state/lesson
import ../state/selection
import ./bird_card { Tending }
import ./sonogram { Sonogram }
import ./strokes { tint_of }
import ./words { recipe }

table caption(stage: Stage) -> Str {
  :listening  => "Each chick memorizes pieces of what it can hear, or makes something up."
  :babbling   => "They babble, low and hoarse. The faint marks are what they remember."
  :practicing => "Each bout of practice brings a syllable closer, until their stamina runs out."
  :settling   => "Wherever each has got to is its song for life."
}

// The desks show what was `taught`, whatever has been done in the `aviary` since.
pub view Classroom(aviary: Aviary, taught: Aviary, stage: Stage) {
  <section class="slate classroom" aria-label="Lesson">
    <header>
      <ol class="stages">
        for step in Stage.all {
          <li aria-current={if step == stage { "step" } else { "false" }}>
            {step.label}
          </li>
        }
      </ol>
      <div class="row picked" role="group" aria-label="The selected bird">
        if aviary.perch_of(selection.bird) is none {
          <p>"Select a bird to tend it."</p>
        } else {
          <b>{name(selection.bird)}</b>
          <Tending aviary={aviary} id={selection.bird}/>
        }
      </div>
      <button class="small" autofocus on.click={lesson.skip_to_end()}>
        <Icon name={icons.skip_forward}/>"Skip"
      </button>
    </header>
    <p role="status">{caption(stage)}</p>
    <div class="desks">
      for i, chick in taught.chicks key i {
        <Desk
          aviary={taught}
          id={taught.chick_id(i)}
          heard={taught.hearing(chick.perch)}
          stage={stage}
        />
      }
    </div>
  </section>
}

view Desk(aviary: Aviary, id: BirdId, heard: Hearing, stage: Stage) {
  live studies = aviary.studies(id)
  live tints = List.filled_by(@studies.size, slot => match @studies[slot].memory.origin {
    :invented => tint_of(Spot { bird: id, slot })
    :learned(source) => tint_of(aviary.book.root(source))
  })

  live attempts: List<Sound> = if stage == :listening {
    []
  } else {
    @studies.map(study => stage.sound(study))
  }

  <div class="desk tile">
    <b>{name(id)}</b>
    <Sonogram
      bird={id}
      sounds={@attempts}
      tints={@tints}
      height={150.0}
      ghosts={@studies.map(study => study.memory.sound)}
    />
    <small>{recipe(@studies.map(study => study.memory), heard)}</small>
  </div>
}
