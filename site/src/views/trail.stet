// One syllable, as it was sung by each bird that passed it on.
import icons { Icon }
import ../rules/bird { Spot }
import ../rules/names { name }
import ../rules/songbook { Songbook }
import ../rules/sound { note_name }
import ../state/player
import ../state/tracing
import ./sideways { Sideways }
import ./sonogram { Lane }
import ./words { journey, slip }

pub view Trail(book: Songbook, trail: List<Spot>) {
  live playing = trail.find_where(spot => player.is_sounding(spot))

  task keep_singer_in_view {
    restart on @playing

    Window.scroll_into_view("relay-{@playing else return}")
  }

  // Another tab may have just replaced the book.
  if trail.is_empty() or not trail.all(spot => book.has(spot)) { return }
  <section class="slate trail at-{tracing.edge.name}" aria-labelledby="trail" tabindex="-1">
    <header>
      <div>
        <h2 id="trail">"{name(trail[0].bird)}’s {book.syllable(trail[0]).sound.shape.label}"</h2>
        <p role="status">{journey(book, trail)}</p>
      </div>
      <div class="row">
        <button class="small play" id="back-in-time" on.click={tracing.play(trail)}>
          <Icon name={icons.rewind}/>"Back in time"
        </button>
        <button class="small" on.click={tracing.play(trail.reversed())}>
          <Icon name={icons.fast_forward}/>"From the source"
        </button>
        <button class="small icon" aria-label="Close" on.click={tracing.close()}>
          <Icon name={icons.x}/>
        </button>
      </div>
    </header>
    <Sideways class="relay">
      for i, spot in trail key i {
        <button
          class="plain tile"
          id="relay-{i}"
          class.playing={@playing == i}
          on.click={tracing.play([spot])}
        >
          <b>{name(spot.bird)}</b>
          <small>
            "gen. {book.birds[spot.bird].generation} · {note_name(book.syllable(spot).sound.pitch)}"
          </small>
          <Lane book={book} spot={spot} height={110.0}/>
          <small>{slip(book, spot)}</small>
        </button>
      }
    </Sideways>
  </section>
}
