// A whole song, drawn small.
import colors { Color }
import ../rules/bird { BirdId, Spot }
import ../rules/songbook { Songbook }
import ../rules/sound { Sound, longest_length }
import ../state/player
import ./strokes { Scale, lane_scale, lane_width, tint_of }

const width = 220.0

// `ghosts` are drawn faintly behind the syllables, as what they're aiming for.
pub view Sonogram(
  bird: BirdId,
  sounds: List<Sound>,
  tints: List<Color>,
  height: F64,
  ghosts: List<Sound> = [],
  is_visitor: Bool = false,
) {
  cell = width / F64(max(tints.size, 5))
  scale = Scale { per_millisecond: cell / F64(longest_length), height }

  <svg class="sonogram" viewBox="0 0 {width} {scale.bottom()}" aria-hidden="true">
    for slot, tint in tints key slot {
      middle = cell * (F64(slot) + 0.5)
      <g style.color="{tint}">
        if ghosts.get(slot) is some(ghost) {
          <path class="stroke faint" d={scale.centered_stroke(ghost, middle)}/>
        }
        if sounds.get(slot) is some(sound) {
          <path
            class="stroke sung"
            class.sounding={player.is_sounding(Spot { bird, slot }, is_visitor: is_visitor)}
            d={scale.centered_stroke(sound, middle)}
          />
        }
      </g>
    }
  </svg>
}

// One syllable, drawn large, over the faint shape of the one that it was copied from.
pub view Lane(book: Songbook, spot: Spot, height: F64) {
  live tint = tint_of(book.root(spot))

  scale = lane_scale(height)
  syllable = book.syllable(spot)

  <svg
    class="sonogram"
    viewBox="0 0 {lane_width} {scale.bottom()}"
    height={height}
    aria-hidden="true"
    style.color="{@tint}"
  >
    <path class="octaves" d="M0 {height / 3.0}H{lane_width}M0 {height * 2.0 / 3.0}H{lane_width}"/>
    if syllable.origin is :learned(source) {
      <path class="stroke faint" d={scale.lane_stroke(book.syllable(source).sound)}/>
    }
    <path
      class="stroke sung"
      class.sounding={player.is_sounding(spot)}
      d={scale.lane_stroke(syllable.sound)}
    />
  </svg>
}
