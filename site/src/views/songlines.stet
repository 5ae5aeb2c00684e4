// Every song that has been sung here, with the threads that tie each syllable to its source.
import icons { Icon }
import widgets/toasts
import ../rules/bird { Spot }
import ../rules/names { name }
import ../rules/songbook { Songbook }
import ../rules/sound { longest_length }
import ../state/focus
import ../state/founding
import ../state/lesson
import ../state/player
import ../state/selection
import ../state/tracing
import ./sideways { Sideways }
import ./strokes { Scale, tint_of }
import ./weave { Card, Thread, card_height, row_top }
import ./words { provenance }

// A page has this many generations after its first, which it shares with the page before.
const page_span = 12

// A card's syllables begin this far down, so that a slide on the highest note clears its name.
const name_height = 26.0

// A slide on the lowest note hangs this far below its card.
const lowest_dip = 8.0

// The generations' numbers and buttons reach this far to the left of the weave.
const margin = 42.0

pub view Songlines(book: Songbook, children: view()) {
  var pages_back = 0
  live first = max(0, book.latest_generation() - (@pages_back + 1) * page_span)
  live last = min(@first + page_span, book.latest_generation())

  <section class="slate songlines" aria-labelledby="songlines">
    <header>
      <div>
        <h2 id="songlines">"Songlines"</h2>
        <p>
          "A row for each generation. Threads lead to a syllable’s source, dotted if that’s two rows up. ✦ marks an invention. Pick any syllable to trace it."
        </p>
      </div>
      <div class="row">
        children()
        if book.latest_generation() > page_span {
          <button class="small" disabled={@first == 0} on.click={@pages_back += 1}>
            <Icon name={icons.chevron_up}/>"Earlier"
          </button>
          <button class="small" disabled={@pages_back == 0} on.click={@pages_back -= 1}>
            <Icon name={icons.chevron_down}/>"Later"
          </button>
        }
      </div>
    </header>
    <Sideways class="cloth" fits_wide_window>
      <Cloth book={book} first={@first} last={@last}/>
    </Sideways>
    if book.latest_generation() == 0 {
      <p class="waiting">"Raise a brood, and its songs will appear under this one."</p>
    }
  </section>
}

view Cloth(book: Songbook, first: Int, last: Int) {
  live cards = weave.cards(book, first, last)
  live threads = weave.threads(book, @cards)

  top = if first == 0 { 0.0 } else { -weave.headroom }
  bottom = row_top(last - first) + card_height + lowest_dip

  <svg
    viewBox="{-margin} {top} {margin + weave.width} {bottom - top}"
    role="group"
    aria-label="Songs by generation"
    class.tracing={not tracing.trail.is_empty()}
  >
    for generation in first..=last {
      <g transform="translate({-margin} {row_top(generation - first)})">
        <text class="generation" x="35" y="26">"{generation}"</text>
        <BranchButton generation={generation}/>
      </g>
    }
    for thread in @threads { <Strand book={book} thread={thread}/> }
    for card in @cards { <SongCard book={book} card={card}/> }
  </svg>
}

fn branch(generation: Size) {
  if lesson.is_running { return }
  founding.branch(generation) catch refusal { return toasts.show(refusal.reason, kind: :error) }
  Window.focus("brood")
  Window.scroll("html", 0, 0)
}

view BranchButton(generation: Size) {
  <g
    class="branch"
    role="button"
    tabindex="0"
    aria-label="Branch from here, generation {generation}"
    aria-disabled={lesson.is_running}
    on.click={branch(generation)}
    on.keydown.enter.prevent={branch(generation)}
    on.keydown.space.prevent={branch(generation)}
  >
    <rect x="2" y="36" width="66" height="38" rx="8"/>
    <text x="35" y="52">"Branch "<tspan x="35" dy="14">"from here"</tspan></text>
  </g>
}

view Strand(book: Songbook, thread: Thread) {
  live tint = tint_of(book.root(thread.spot))

  <path
    class="thread"
    class.skipping={thread.skips_a_row}
    class.traced={tracing.trail.has(thread.spot)}
    d={thread.path}
    stroke="{@tint}"
  />
}

view SongCard(book: Songbook, card: Card) {
  left = card.middle - card.width / 2.0

  <g transform="translate(0 {card.top})">
    <g
      class="singer"
      data-focus={focus.Mark.bird.name}
      class.selected={selection.bird == card.bird}
      role="button"
      tabindex="0"
      aria-label="Hear {name(card.bird)}"
      on.click={selection.select(card.bird)}
      on.keydown.enter={selection.select(card.bird)}
      on.keydown.space.prevent={selection.select(card.bird)}
    >
      <rect x={left} width={card.width} height={card_height} rx="9"/>
      <text x={left + 8.0} y="15">{name(card.bird)}</text>
    </g>
    for slot in 0..card.syllables {
      <Knot book={book} card={card} spot={Spot { bird: card.bird, slot }}/>
    }
  </g>
}

// There are too many of these to tab through. The keyboard reaches them on the selected bird's
// card.
view Knot(book: Songbook, card: Card, spot: Spot) {
  live tint = tint_of(book.root(spot))

  (syllable, x) = (book.syllable(spot), card.x(spot.slot))
  scale = Scale {
    per_millisecond: card.cell() / F64(longest_length),
    height: card_height - name_height,
  }

  <g
    class="knot"
    class.traced={tracing.trail.has(spot)}
    id={tracing.control_id(spot, :bottom)}
    role="button"
    aria-label="Trace syllable {spot.slot + 1} of {name(spot.bird)}"
    transform="translate({x} {name_height})"
    style.color="{@tint}"
    tabindex="-1"
    on.click={tracing.follow(spot, :bottom)}
    on.keydown.enter.prevent={tracing.follow(spot, :bottom)}
    on.keydown.space.prevent={tracing.follow(spot, :bottom)}
  >
    <title>"{syllable.sound.shape.label}, {provenance(book, spot)}"</title>
    <rect x={card.cell() / -2.0} y="-6" width={card.cell()} height={scale.height + 4.0} rx="5"/>
    <path
      class="stroke"
      class.sounding={player.is_sounding(spot)}
      d={scale.centered_stroke(syllable.sound, 0.0)}
    />
    if syllable.origin == :invented { <text class="star" y={scale.height - 4.0}>"✦"</text> }
  </g>
}
