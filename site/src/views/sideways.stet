// A box that scrolls sideways, with a sign on each side that has more to see.
import browser
import icons { Icon }

// A box that's scrolled to its end may be a fraction of a pixel short.
const slack = 1.0

const wide_window = "(min-width: 1200px)"

// A box that always `fits_wide_window` isn't measured until the window is narrower. That keeps most
// page tests in the simulated browser, which is several times as fast as Chromium.
pub view Sideways(children: view(), fits_wide_window: Bool = false, ...div) {
  var has_more_left = false
  var has_more_right = false

  fn measure(box: HTMLElement) {
    @has_more_left = box.scroll_left > slack
    @has_more_right = F64(box.scroll_width - box.client_width) - box.scroll_left > slack
  }

  fn watch(box: HTMLElement) {
    while fits_wide_window and Window.matches_media(wide_window) {
      await Window.wait_for(["resize"])
    }

    box.on_scroll(_ => measure(box))
    ResizeObserver(_ => measure(box)).observe(box)
    MutationObserver(_ => measure(box)).observe(box, child_list: true)
  }

  <div class="sideways">
    <div on.mount={await watch(element)} ...>children()</div>
    if @has_more_left {
      <div class="more left" aria-hidden="true">
        <span><Icon name={icons.arrow_left}/>"more"</span>
      </div>
    }
    if @has_more_right {
      <div class="more right" aria-hidden="true">
        <span><Icon name={icons.arrow_right}/>"more"</span>
      </div>
    }
  </div>
}
