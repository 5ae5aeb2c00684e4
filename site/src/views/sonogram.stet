// A whole song, drawn small.
import ../rules/bird { BirdId, Spot }
import ../rules/songbook { Songbook }
import ../rules/sound { Sound, longest_length }
import ../state/player
import ./strokes { Scale, Tint, tint_of }

const width = 220.0

// `ghosts` are drawn faintly behind the syllables, as what they're aiming for.
pub view Sonogram(
  bird: BirdId,
  sounds: List<Sound>,
  tints: List<Tint>,
  height: F64,
  ghosts: List<Sound> = [],
  is_visitor: Bool = false,
) {
  cell = width / F64(max(tints.size, 5))
  scale = Scale { per_millisecond: cell / F64(longest_length), height }

  <svg class="sonogram" viewBox="0 0 {width} {scale.bottom()}" aria-hidden="true">
    for slot, tint in tints key slot {
      middle = cell * (F64(slot) + 0.5)
      <g style.color="hsl({tint.hue} 85% {tint.lightness}%)">
        if ghosts.get(slot) is some(ghost) {
          <path class="stroke faint" d={scale.centered_stroke(ghost, middle)}/>
        }
        if sounds.get(slot) is some(sound) {
          <path
            class="stroke sung"
            class.sounding={player.is_sounding(Spot { bird, slot }, is_visitor: is_visitor)}
            d={scale.centered_stroke(sound, middle)}
          />
        }
      </g>
    }
  </svg>
}

// One syllable, drawn large, over the faint shape of the one that it was copied from.
pub view Lane(book: Songbook, spot: Spot, height: F64) {
  live tint = tint_of(book.root(spot))

  scale = Scale { per_millisecond: 0.19, height }
  syllable = book.syllable(spot)

  <svg
    class="sonogram"
    viewBox="0 0 80 {scale.bottom()}"
    height={height}
    aria-hidden="true"
    style.color="hsl({@tint.hue} 85% {@tint.lightness}%)"
  >
    <path class="octaves" d="M0 {height / 3.0}H80M0 {height * 2.0 / 3.0}H80"/>
    if syllable.origin is :learned(source) {
      <path class="stroke faint" d={scale.centered_stroke(book.syllable(source).sound, 40.0)}/>
    }
    <path
      class="stroke sung"
      class.sounding={player.is_sounding(spot)}
      d={scale.centered_stroke(syllable.sound, 40.0)}
    />
  </svg>
}
