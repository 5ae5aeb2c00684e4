// One syllable, as it was sung by each bird that passed it on.
import browser
import icons { Icon }
import ../rules/bird { Spot }
import ../rules/names { name }
import ../rules/songbook { Songbook }
import ../rules/sound { note_name }
import ../state/player
import ../state/tracing
import ./sideways { Sideways }
import ./sonogram { Lane }
import ./words { journey, slip }

// `Window.scroll_into_view` would scroll the page too, if that brought more of the tile into view.
fn scroll_sideways_to(tile: Element) {
  relay = tile.parent_element else return
  (frame, box) = (relay.get_bounding_client_rect(), tile.get_bounding_client_rect())
  relay.scroll_left += min(box.left - frame.left, 0.0) + max(box.right - frame.right, 0.0)
}

// Room at the page's end, to scroll the last generation clear of a trail. If it's in view when the
// trail closes, it stays until it isn't, or else the page would jump.
pub view Clearance() {
  var is_scrolled_to = false

  fn watch(room: HTMLElement) {
    window.on_scroll(_ => {
      @is_scrolled_to =
        window.scroll_y > 0.0 and room.get_bounding_client_rect().top < F64(window.inner_height)
    })
  }

  if tracing.trail.is_empty() and not @is_scrolled_to { return }
  <div class="clearance" on.mount={watch(element)}></div>
}

pub view Trail(book: Songbook, trail: List<Spot>) {
  live playing = trail.find_where(spot => player.is_sounding(spot))

  task keep_singer_in_view {
    restart on @playing

    singer = @playing else return
    await next_draw()
    scroll_sideways_to(document.get_element_by_id("relay-{singer}") else return)
  }

  // Another tab may have just replaced the book.
  if trail.is_empty() or not trail.all(spot => book.has(spot)) { return }
  <section class="slate trail at-{tracing.edge.name}" aria-labelledby="trail" tabindex="-1">
    <header>
      <div>
        <h2 id="trail">"{name(trail[0].bird)}’s {book.syllable(trail[0]).sound.shape.label}"</h2>
        <p role="status">{journey(book, trail)}</p>
      </div>
      <div class="row">
        <button class="small play" id="back-in-time" on.click={tracing.play(trail)}>
          <Icon name={icons.rewind}/>"Back in time"
        </button>
        <button class="small" on.click={tracing.play(trail.reversed())}>
          <Icon name={icons.fast_forward}/>"From the source"
        </button>
        <button class="small icon" aria-label="Close" on.click={tracing.close()}>
          <Icon name={icons.x}/>
        </button>
      </div>
    </header>
    <Sideways class="relay">
      for i, spot in trail key i {
        <button
          class="plain tile"
          id="relay-{i}"
          class.playing={@playing == i}
          on.click={tracing.play([spot])}
        >
          <b>{name(spot.bird)}</b>
          <small>
            "gen. {book.birds[spot.bird].generation} · {note_name(book.syllable(spot).sound.pitch)}"
          </small>
          <Lane book={book} spot={spot} height={110.0}/>
          <small>{slip(book, spot)}</small>
        </button>
      }
    </Sideways>
  </section>
}
