// How a syllable looks in every view. It's drawn as a sonogram shows it, with time running across
// and pitch running up, in the color of its root.
import colors { Color }
import ../rules/bird { BirdId, Spot, founder }
import ../rules/songbook { Songbook }
import ../rules/sound { Shape, Sound, highest_pitch }

// Every stroke has the same number of points, so that a browser can morph one into another.
const segments = 32

pub data Scale { per_millisecond: F64, height: F64 }

pub fn Scale.width(self, milliseconds: Int) -> F64 { F64(milliseconds) * @per_millisecond }

pub fn Scale.y(self, cents: F64) -> F64 { @height * (1.0 - cents / F64(highest_pitch)) }

// A slide on the lowest note dips below `height`, so a picture has to reach down to here.
pub fn Scale.bottom(self) -> F64 { @y(-450.0) }

// The SVG path of a syllable that begins at `left`.
pub fn Scale.stroke(self, sound: Sound, left: F64) -> Text {
  points = List.filled_by(segments + 1, i => {
    progress = F64(i) / F64(segments)
    x = left + progress * @width(sound.length)
    y = @y(F64(sound.pitch) + sound.shape.bend(progress))
    "{x.to_fixed(1)} {y.to_fixed(1)}"
  })

  "M" + points.join("L")
}

pub fn Scale.centered_stroke(self, sound: Sound, middle: F64) -> Text {
  @stroke(sound, middle - @width(sound.length) / 2.0)
}

// A lane shows one syllable, large, in the composer, on a bird's card and in a trail.
pub const lane_width = 80.0

pub fn lane_scale(height: F64) -> Scale { Scale { per_millisecond: 0.19, height } }

pub fn Scale.lane_stroke(self, sound: Sound) -> Text { @centered_stroke(sound, lane_width / 2.0) }

// A style takes a Color and not text, so these are all worked out as the page is built.
const founder_tints = [44, 10, 160, 202, 322, 88, 262, 28].map(hue => shade(hue, 64))
const later_tints = List.filled_by(360, hue => shade(hue, 86))

fn shade(hue: Int, lightness: Int) -> Color {
  colors.parse("hsl({hue} 85% {lightness}%)") else panic("that's a color")
}

// A syllable keeps the color of its root. The old finch's are vivid, and later inventions are pale.
pub fn tint_of(root: Spot) -> Color {
  if root.bird == founder { return founder_tints[root.slot] }
  later_tints[(root.bird * 137 + root.slot * 83) % 360]
}

pub fn tints(book: Songbook, bird: BirdId) -> List<Color> { book.roots(bird).map(tint_of) }

test "an up-slide is drawn from three semitones below its pitch to three above" {
  scale = Scale { per_millisecond: 0.5, height: 360.0 }
  path = scale.stroke(Sound { shape: :rise, pitch: 2400, length: 200 }, 10.0)
  expect path.starts_with("M10.0 150.0L") and path.ends_with("L110.0 90.0")
}

test "every shape fits above the bottom, even on the lowest note" {
  scale = Scale { per_millisecond: 0.5, height: 360.0 }
  for shape in Shape.all {
    for i in 0..=segments {
      expect scale.y(shape.bend(F64(i) / F64(segments))) < scale.bottom()
    }
  }
}
