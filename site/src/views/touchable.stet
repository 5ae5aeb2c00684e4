// Tells whether a finger on a composer's card is tuning its syllable, stretching it or scrolling.
//
// This works only with the two rules in touchable.css. The first stops the card's sliders from
// following a finger by themselves, and the second gives their thumbs back to a mouse.
import browser
import ../rules/sound { Pitch, Sound, longest_length, semitone, shortest_length }
import ../rules/tune { highest_note, length_step, lowest_note }
import ./strokes { Scale, lane_width }

// These are in pixels. A finger has to move by `slop` before it's clear which way it's going.
const reach = 22.0
const slop = 8.0
const thumb_width = 16.0

// The children have to include the `sound`'s ".stroke" inside a ".lane", drawn to the scale `lane`,
// and a slider ".length". `on.tune` gives semitones, and `on.stretch` milliseconds.
pub view Touchable(
  sound: Sound,
  lane: Scale,
  children: view(),
  on.tune: Int,
  on.stretch: Int,
  ...div,
) {
  var grip = Grip.loose
  var is_moused = false

  fn touch(event: BasicEvent) {
    @grip = finger_of(event)?.first_grip() else :loose
    if @grip == :tuning { drag(event) }
  }

  fn drag(event: BasicEvent) {
    finger = finger_of(event) else return
    @grip = @grip.moved_to(finger)
    match @grip {
      :loose | :on_length(_, _) => {}
      :tuning => {
        event.prevent_default()
        semitones = finger.semitones(sound.pitch, lane)
        if semitones != sound.pitch / semitone { on.tune(semitones) }
      }
      :stretching => {
        event.prevent_default()
        milliseconds = finger.milliseconds()
        if milliseconds != sound.length { on.stretch(milliseconds) }
      }
    }
  }

  <div
    class="touchable"
    class.moused={@is_moused}
    on.pointerover={@is_moused = not event.touch}
    on.touchstart={touch(event)}
    on.touchmove={drag(event)}
    ...
  >
    children()
  </div>
}

// A loose finger is left to the browser, which scrolls with it or takes it for a tap. One that came
// down on the length slider, at x and y, may yet turn out to be either loose or stretching.
type Grip = loose | tuning | on_length(x: F64, y: F64) | stretching

fn Finger.first_grip(self) -> Grip {
  if @target.closest("button") is not none { return :loose }

  // The syllable comes first, since the browser gives the slider any touch that's near it.
  if @height_above_syllable().abs() <= reach { return :tuning }
  if @target.matches(".length") { :on_length(@x, @y) } else { :loose }
}

fn Grip.moved_to(self, finger: Finger) -> Grip {
  :on_length(x, y) = self else return self
  (across, down) = ((finger.x - x).abs(), (finger.y - y).abs())
  if max(across, down) < slop { return self }
  if across > down { :stretching } else { :loose }
}

data Finger { x: F64, y: F64, target: Element }

// There's none once the browser has begun to scroll.
fn finger_of(event: BasicEvent) -> Finger? {
  touching = try (try browser.event_of(event.handle)).as<TouchEvent>()
  if not touching.cancelable { return none }
  touch = try touching.changed_touches.first()
  Finger { x: touch.client_x, y: touch.client_y, target: try touch.target.as<Element>() }
}

fn Finger.box_of(self, part: Str) -> DOMRect {
  found = @target.closest(".touchable")?.query_selector(part) else panic("a card has that part")
  found.get_bounding_client_rect()
}

fn Finger.height_above_syllable(self) -> F64 {
  stroke = @box_of(".lane .stroke")
  stroke.y + stroke.height / 2.0 - @y
}

// The note that puts the syllable's middle under the finger. A narrow card shrinks its drawing.
fn Finger.semitones(self, now: Pitch, lane: Scale) -> Int {
  per_semitone =
    (lane.y(0.0) - lane.y(F64(semitone))) * min(@box_of(".lane").width / lane_width, 1.0)
  (F64(now / semitone) + @height_above_syllable() / per_semitone).round()
    .to_int_clamped(lowest_note, highest_note)
}

fn Finger.milliseconds(self) -> Int {
  slider = @box_of(".length")
  steps = (longest_length - shortest_length) / length_step
  share = (@x - slider.x - thumb_width / 2.0) / (slider.width - thumb_width)
  shortest_length + length_step * (share * F64(steps)).round().to_int_clamped(0, steps)
}
