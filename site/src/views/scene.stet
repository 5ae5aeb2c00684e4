// The picture of the aviary.
import page
import ../rules/aviary { Aviary }
import ../rules/bird { BirdId, Spot, founder }
import ../rules/names { name }
import ../rules/perches {
  Perch, all_perches, aviary_height, aviary_width, perch_name, position, swing,
}
import ../state/draft
import ../state/focus
import ../state/hand
import ../state/player
import ../state/school
import ../state/selection
import ./earshot { Earshot }
import ./finch { Chick, Finch }
import ./scenery { Scenery }
import ./sideways { Sideways }
import ./strokes { Scale, tint_of, tints }

const bubble = Scale { per_millisecond: 0.09, height: 110.0 }

// The old finch by itself, trying out the song as it's composed.
pub view Rehearsal() {
  point = position(swing)
  bars = List.filled_by(draft.notes.size, slot => tint_of(Spot { bird: founder, slot }))

  <svg
    class="rehearsal"
    viewBox="0 0 {aviary_width} {aviary_height}"
    role="img"
    aria-label="{name(founder)} on a swing between two trees"
  >
    <Scenery/>
    <g transform="translate({point.x} {point.y}) scale(1.7)">
      <Finch bars={bars} is_old is_singing={player.cue_of(founder) is not none}/>
      <text class="name" y="19">{name(founder)}</text>
      <Voice id={founder}/>
    </g>
  </svg>
}

pub view Scene(aviary: Aviary) {
  task center_on_phone {
    if Window.matches_media("(max-width: 700px)") { await center_scene() }
  }

  <Sideways class="scene" id="scene" fits_wide_window>
    <svg viewBox="0 0 {aviary_width} {aviary_height}" role="group" aria-label="The aviary">
      <Scenery/>
      <Earshot aviary={aviary}/>
      // A bird that has flown can be selected, but not moved.
      if aviary.perch_of(selection.bird) is not none {
        for perch in all_perches() {
          if aviary.is_free(perch) or hand.target == perch { <Vacancy perch={perch}/> }
        }
      }
      for id in aviary.residents() {
        <Resident
          aviary={aviary}
          id={id}
          perch={aviary.perch_of(id) else panic("a resident has a perch")}
        />
      }
    </svg>
  </Sideways>
}

// On a narrow screen only part of the aviary shows, so begin with the swing in the middle.
fn center_scene() {
  await next_draw()
  frame = page.rect("#scene") else return
  picture = page.rect("#scene > svg") else return
  Window.scroll("scene", ((picture.width - frame.width) / 2.0).to_int_clamped(0, aviary_width), 0)
}

view Vacancy(perch: Perch) {
  point = position(perch)

  <g
    class="vacancy"
    role="presentation"
    class.target={hand.target == perch}
    data-perch={perch}
    transform="translate({point.x} {point.y - 14})"
    on.click={school.arrange(:move(selection.bird, perch))}
  >
    <title>"Move {name(selection.bird)} to {perch_name(perch)}"</title>
    <circle r="28" fill="transparent"/>
    <circle class="mark" r="8"/>
  </g>
}

view Resident(aviary: Aviary, id: BirdId, perch: Perch) {
  is_held = hand.held == id
  point = if is_held { hand.feet else position(perch) } else { position(perch) }

  <g
    class="resident"
    data-focus={focus.Mark.bird.name}
    class.held={is_held}
    class.selected={selection.bird == id}
    style.translate="{point.x}px {point.y}px"
    role="button"
    tabindex="0"
    aria-label="{name(id)}, on {perch_name(perch)}"
    on.pointerdown={hand.reach_for(id, event)}
    on.touchmove={event.prevent_default()}
    on.click={selection.select(id)}
    on.keydown.enter={selection.select(id)}
    on.keydown.space.prevent={selection.select(id)}
  >
    <Figure aviary={aviary} id={id} faces_left={point.x > aviary_width / 2}/>
  </g>
}

view Figure(aviary: Aviary, id: BirdId, faces_left: Bool) {
  live is_singing = player.cue_of(id) is not none
  live is_hushed = aviary.elder(id)?.is_hushed else false

  <circle class="halo" cy="-22" r="38"/>
  <g class="figure" class.left={faces_left} class.hushed={@is_hushed}>
    if aviary.chick(id) is some(chick) {
      <Chick plumpness={chick.food.stamina} is_singing={@is_singing}/>
    } else if aviary.book.birds.get(id) is some(bird) {
      is_old = id == founder or bird.generation < aviary.book.latest_generation()
      <Finch bars={tints(aviary.book, id)} is_old={is_old} is_singing={@is_singing}/>
    }
  </g>
  <text class="name" y="26">{name(id)}</text>
  if @is_hushed { <text class="snore" y="-58">"z z z"</text> }
  <Voice id={id}/>
}

// The syllable that a bird is singing floats up from it.
view Voice(id: BirdId) {
  cue = player.cue_of(id) else return

  <g class="voice" key={(cue.at, cue.sound.pitch)}>
    <circle cy="-32" r="60"/>
    <g transform="translate(0 -112)">
      <path class="stroke" d={bubble.centered_stroke(cue.sound, 0.0)}/>
    </g>
  </g>
}
