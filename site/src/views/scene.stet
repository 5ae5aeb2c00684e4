// The picture of the aviary.
import ../rules/aviary { Aviary }
import ../rules/bird { BirdId, Spot, founder }
import ../rules/names { name }
import ../rules/perches { aviary_height, aviary_width, position, swing }
import ../state/draft
import ../state/player
import ./finch { Chick, Finch }
import ./scenery { Scenery }
import ./strokes { Scale, tint_of, tints }

const bubble = Scale { per_millisecond: 0.09, height: 110.0 }

// The old finch by itself, trying out the song as it's composed.
pub view Rehearsal() {
  point = position(swing)
  bars = List.filled_by(draft.notes.size, slot => tint_of(Spot { bird: founder, slot }))

  <svg
    class="rehearsal"
    viewBox="0 0 {aviary_width} {aviary_height}"
    role="img"
    aria-label="{name(founder)} on a swing between two trees"
    on.click={draft.play()}
  >
    <Scenery/>
    <g transform="translate({point.x} {point.y}) scale(1.7)">
      <Finch bars={bars} is_old is_singing={player.cue_of(founder) is not none}/>
      <text class="name" y="19">{name(founder)}</text>
      <Voice id={founder}/>
    </g>
  </svg>
}

pub view Scene(aviary: Aviary) {
  <div class="scene" id="scene">
    <svg viewBox="0 0 {aviary_width} {aviary_height}" role="group" aria-label="The aviary">
      <Scenery/>
      for id in aviary.residents() {
        point = position(aviary.perch_of(id) else continue)
        <g class="resident" style.translate="{point.x}px {point.y}px">
          <Resident aviary={aviary} id={id} faces_left={point.x > aviary_width / 2}/>
        </g>
      }
    </svg>
  </div>
}

view Resident(aviary: Aviary, id: BirdId, faces_left: Bool) {
  live is_singing = player.cue_of(id) is not none

  <circle class="halo" cy="-22" r="38"/>
  <g class="figure" class.left={faces_left}>
    if aviary.chick(id) is some(chick) {
      <Chick plumpness={chick.food.stamina} is_singing={@is_singing}/>
    } else if aviary.book.birds.get(id) is some(bird) {
      is_old = id == founder or bird.generation < aviary.book.latest_generation()
      <Finch bars={tints(aviary.book, id)} is_old={is_old} is_singing={@is_singing}/>
    }
  </g>
  <text class="name" y="26">{name(id)}</text>
  <Voice id={id}/>
}

// The syllable that a bird is singing floats up from it.
view Voice(id: BirdId) {
  cue = player.cue_of(id) else return

  <g class="voice" key={(cue.at, cue.sound.pitch)}>
    <circle cy="-32" r="60"/>
    <g transform="translate(0 -112)">
      <path class="stroke" d={bubble.centered_stroke(cue.sound, 0.0)}/>
    </g>
  </g>
}
