// The aviary's pitch over time, with a dot for each bird and a line through each generation's mean.
import ../rules/bird { Food }
import ../rules/names { name }
import ../rules/songbook { Songbook }
import ../rules/sound { semitone }
import ../rules/survey { drift }
import ./words { semitones }

const left = 38.0
const right = 308.0
const top = 10.0
const bottom = 160.0

// `low`, `high` and `step` are in cents.
data Axes { generations: Int, low: Int, high: Int, step: Int }

fn axes_for(drifts: [Int], latest_generation: Int) -> Axes {
  (low, high) = (min(drifts.min() else 0, -4 * semitone), max(drifts.max() else 0, 0))
  step = (high - low).ceil_div(5 * semitone) * semitone
  Axes {
    generations: max(latest_generation, 10),
    low: low.floor_div(step) * step,
    high: high.ceil_div(step) * step,
    step,
  }
}

fn Axes.x(self, generation: Int) -> F64 {
  (left + (right - left) * F64(generation) / F64(@generations)).round_to(1)
}

fn Axes.y(self, cents: Int) -> F64 {
  (top + (bottom - top) * F64(@high - cents) / F64(@high - @low)).round_to(1)
}

pub view PitchChart(book: Songbook) {
  live drifts = List.filled_by(book.birds.size, id => drift(book, [id]))
  live axes = axes_for(@drifts, book.latest_generation())
  live means = book.broods()
    .map(brood => "{@axes.x(book.birds[brood[0]].generation)},{@axes.y(drift(book, brood))}")

  <svg viewBox="0 0 316 182" role="img" aria-label="A chart of each bird’s pitch, by generation">
    for line in 0..=(@axes.high - @axes.low) / @axes.step {
      cents = @axes.high - line * @axes.step
      <path class="grid" d="M{left} {@axes.y(cents)}H{right}"/>
      <text class="level" x={left - 7.0} y={@axes.y(cents) + 4.0}>{semitones(cents)}</text>
    }
    <text x={left} y="178">"0"</text>
    <text x={(left + right) / 2.0} y="178">"generation"</text>
    <text x={right} y="178">"{@axes.generations}"</text>
    for id, bird in book.birds key id {
      <circle
        class="fed-{bird.food.name}"
        cx={@axes.x(bird.generation)}
        cy={@axes.y(@drifts[id])}
        r="3.2"
      >
        <title>"{name(id)}: {semitones(@drifts[id])}"</title>
      </circle>
    }
    <polyline class="mean" points={@means.join(" ")}/>
  </svg>
  <p class="legend">
    for food in Food.all {
      <span><i class="fed-{food.name}">"● "</i>{food.label}</span>
    }
    <span>"— Average"</span>
  </p>
}
