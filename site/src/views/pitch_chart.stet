// The aviary's pitch over time, with a dot for each bird and a line through each generation's mean.
import ../rules/bird { Food }
import ../rules/names { name }
import ../rules/songbook { Songbook }
import ../rules/sound { semitone }
import ../rules/survey { drift, last_shared_generation }
import ./words { semitones }

const left = 38.0
const right = 308.0
const top = 10.0
const bottom = 160.0

// `low`, `high` and `step` are in cents.
data Axes { generations: Int, low: Int, high: Int, step: Int }

fn axes_for(drifts: [Int], latest_generation: Int) -> Axes {
  (low, high) = (min(drifts.min() else 0, -4 * semitone), max(drifts.max() else 0, 0))
  step = (high - low).ceil_div(5 * semitone) * semitone
  Axes {
    generations: max(latest_generation, 10),
    low: low.floor_div(step) * step,
    high: high.ceil_div(step) * step,
    step,
  }
}

fn Axes.x(self, generation: Int) -> F64 {
  (left + (right - left) * F64(generation) / F64(@generations)).round_to(1)
}

fn Axes.y(self, cents: Int) -> F64 {
  (top + (bottom - top) * F64(@high - cents) / F64(@high - @low)).round_to(1)
}

fn Axes.line(self, drifts: [Int]) -> Text {
  List.filled_by(drifts.size, generation => "{@x(generation)},{@y(drifts[generation])}").join(" ")
}

fn drift_by_generation(book: Songbook) -> List<Int> {
  book.broods().map(brood => drift(book, brood))
}

view Grid(axes: Axes) {
  for line in 0..=(axes.high - axes.low) / axes.step {
    cents = axes.high - line * axes.step
    <path class="grid" d="M{left} {axes.y(cents)}H{right}"/>
    <text class="level" x={left - 7.0} y={axes.y(cents) + 4.0}>{semitones(cents)}</text>
  }
  <text x={left} y="178">"0"</text>
  <text x={(left + right) / 2.0} y="178">"generation"</text>
  <text x={right} y="178">"{axes.generations}"</text>
}

pub view PitchChart(book: Songbook) {
  live drifts = List.filled_by(book.birds.size, id => drift(book, [id]))
  live axes = axes_for(@drifts, book.latest_generation())
  live means = @axes.line(drift_by_generation(book))

  <svg viewBox="0 0 316 182" role="img" aria-label="A chart of each bird’s pitch, by generation">
    <Grid axes={@axes}/>
    for id, bird in book.birds key id {
      <circle
        class="fed-{bird.food.name}"
        cx={@axes.x(bird.generation)}
        cy={@axes.y(@drifts[id])}
        r="3.2"
      >
        <title>"{name(id)}: {semitones(@drifts[id])}"</title>
      </circle>
    }
    <polyline class="mean" points={@means}/>
  </svg>
  <p class="legend">
    for food in Food.all {
      <span><i class="fed-{food.name}">"● "</i>{food.label}</span>
    }
    <span>"— Average"</span>
  </p>
}

// Two schools' drift on one scale. One line is solid with a dot at the generation that's picked,
// and the other is dashed with a square there, so that neither needs its color.
pub view DriftChart(own: Songbook, own_name: Str, other: Songbook, other_name: Str, picked: Size) {
  live own_drifts = drift_by_generation(own)
  live other_drifts = drift_by_generation(other)
  live axes = axes_for(@own_drifts + @other_drifts, max(@own_drifts.size, @other_drifts.size) - 1)
  live shared = last_shared_generation(own, other)

  <svg viewBox="0 0 316 182" role="img" aria-label="A chart of both schools’ drift, by generation">
    <Grid axes={@axes}/>
    if @shared is some(generation) {
      <path class="shared" d="M{@axes.x(generation)} {top - 6.0}V{bottom + 4.0}"/>
    }
    <Series axes={@axes} drifts={@own_drifts} picked={picked}/>
    <Series axes={@axes} drifts={@other_drifts} picked={picked} is_dashed/>
  </svg>
  <ul class="legend keys">
    <Key name={own_name}/>
    <Key name={other_name} is_dashed/>
    <li>
      if @shared is some(generation) {
        <svg viewBox="0 0 44 14" aria-hidden="true"><path class="shared" d="M22 0V14"/></svg>
        "The same birds up to generation {generation}"
      } else {
        "They differ from the first song on."
      }
    </li>
  </ul>
}

view Series(axes: Axes, drifts: List<Int>, picked: Size, is_dashed: Bool = false) {
  <g class="series" class.dashed={is_dashed}>
    <polyline points={axes.line(drifts)}/>
    if drifts.get(picked) is some(cents) {
      <Marker x={axes.x(picked)} y={axes.y(cents)} is_square={is_dashed}/>
    }
  </g>
}

view Key(name: Str, is_dashed: Bool = false) {
  <li>
    <svg
      viewBox="0 0 44 14"
      role="img"
      aria-label={if is_dashed { "Dashed line" } else { "Solid line" }}
    >
      <g class="series" class.dashed={is_dashed}>
        <polyline points="0,7 44,7"/>
        <Marker x={22.0} y={7.0} is_square={is_dashed}/>
      </g>
    </svg>
    {name}
  </li>
}

view Marker(x: F64, y: F64, is_square: Bool) {
  if is_square {
    <rect x={x - 4.5} y={y - 4.5} width="9" height="9"/>
  } else {
    <circle cx={x} cy={y} r="3.2"/>
  }
}
