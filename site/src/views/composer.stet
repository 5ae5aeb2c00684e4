// Where the old finch's song is composed, with a card for each syllable.
import browser
import icons { Icon }
import extra/sortable { Sortable }
import ../rules/bird { Spot, founder, max_syllables }
import ../rules/sound {
  Length, Pitch, Shape, Sound, longest_length, note_name, semitone, shortest_length,
}
import ../rules/tune { Note }
import ../state/draft
import ../state/player
import ./strokes { Scale, lane_scale, lane_width, tint_of }

const lane = lane_scale(150.0)
const icon = Scale { per_millisecond: 0.09, height: 72.0 }

// The sliders' limits and steps. Pitches are in semitones here.
const lowest_note = 3
const highest_note = 33
const length_step = 10

// These are in pixels. A finger has to move by `slop` before it's clear which way it's going.
const reach = 22.0
const slop = 8.0
const thumb_width = 16.0

pub view Composer() {
  <section class="slate composer" aria-label="Composer" tabindex="-1">
    <header>
      <div class="row" role="group" aria-label="Add a syllable">
        for shape in Shape.all { <AddButton shape={shape}/> }
      </div>
      <div class="row">
        <p>"{draft.notes.size} of {max_syllables} syllables"</p>
        <button class="small play" disabled={draft.notes.is_empty()} on.click={draft.play()}>
          <Icon name={icons.play}/>"Listen"
        </button>
      </div>
    </header>
    if draft.notes.is_empty() {
      <p class="silence">"Not a peep yet. Add a chirp or a slide from the row above."</p>
    } else {
      <Sortable
        items={draft.notes}
        id={note => note.id}
        name={note => "{note.sound.shape.label} at {note_name(note.sound.pitch)}"}
        label="Syllables"
        flow={:across}
        by_handle_only
        class="notes"
        on.move={draft.reorder(value)}
      >
        view row(note) { <NoteCard note={note}/> }
      </Sortable>
    }
  </section>
}

view AddButton(shape: Shape) {
  sample = Sound { shape, pitch: 1800, length: shape.usual_length }

  <button
    class="small"
    aria-label="Add {shape.label}"
    disabled={draft.notes.size >= max_syllables}
    on.click={draft.add(shape)}
  >
    <svg viewBox="0 26 32 20" aria-hidden="true">
      <path class="stroke" d={icon.centered_stroke(sample, 16.0)}/>
    </svg>
    "+ {shape.label}"
  </button>
}

// What a finger is doing on a card. One that's on the length slider may yet turn out to be
// scrolling.
type Grip = tuning | on_length(x: F64, y: F64) | stretching

data Finger { x: F64, y: F64, target: Element }

// There's none once the browser has begun to scroll.
fn finger_of(event: BasicEvent) -> Finger? {
  touching = try (try browser.event_of(event.handle)).as<TouchEvent>()
  if not touching.cancelable { return none }
  touch = try touching.changed_touches.first()
  Finger { x: touch.client_x, y: touch.client_y, target: try touch.target.as<Element>() }
}

fn Finger.box_of(self, part: Str) -> DOMRect {
  found = @target.closest(".note")?.query_selector(part) else panic("a card has that part")
  found.get_bounding_client_rect()
}

fn Finger.height_above_syllable(self) -> F64 {
  stroke = @box_of(".lane .stroke")
  stroke.y + stroke.height / 2.0 - @y
}

// The note that puts the syllable's middle under the finger. A narrow card shrinks its drawing.
fn Finger.semitones(self, now: Pitch) -> Int {
  per_semitone =
    (lane.y(0.0) - lane.y(F64(semitone))) * min(@box_of(".lane").width / lane_width, 1.0)
  (F64(now / semitone) + @height_above_syllable() / per_semitone).round()
    .to_int_clamped(lowest_note, highest_note)
}

fn Finger.milliseconds(self) -> Int {
  slider = @box_of(".length")
  steps = (longest_length - shortest_length) / length_step
  share = (@x - slider.x - thumb_width / 2.0) / (slider.width - thumb_width)
  shortest_length + length_step * (share * F64(steps)).round().to_int_clamped(0, steps)
}

view NoteCard(note: Note) {
  var grip: Grip? = none
  var is_moused = false
  live slot = draft.notes.find_where(other => other.id == note.id)

  fn set_pitch(semitones: Int) {
    pitch = Pitch.of(semitones * semitone) else return
    draft.change(note.id, Sound { ..note.sound, pitch })
  }

  fn set_length(milliseconds: Int) {
    length = Length.of(milliseconds) else return
    draft.change(note.id, Sound { ..note.sound, length })
  }

  fn touch(event: BasicEvent) {
    @grip = none
    finger = finger_of(event) else return
    if finger.target.closest("button") is not none { return }

    // The syllable comes first, since the browser gives the slider any touch that's near it.
    if finger.height_above_syllable().abs() <= reach {
      @grip = :tuning
      drag(event)
    } else if finger.target.matches(".length") {
      @grip = :on_length(finger.x, finger.y)
    }
  }

  fn drag(event: BasicEvent) {
    finger = finger_of(event) else return
    if @grip is some(:on_length(x, y)) {
      (across, down) = ((finger.x - x).abs(), (finger.y - y).abs())
      if max(across, down) < slop { return }
      @grip = if across > down { :stretching } else { none }
    }

    if @grip is none { return }
    event.prevent_default()
    if @grip == :tuning {
      semitones = finger.semitones(note.sound.pitch)
      if semitones != note.sound.pitch / semitone { set_pitch(semitones) }
    } else if finger.milliseconds() != note.sound.length {
      set_length(finger.milliseconds())
    }
  }

  spot = Spot { bird: founder, slot: @slot else return }

  <div
    class="note"
    class.sounding={player.is_sounding(spot)}
    class.moused={@is_moused}
    style.color="{tint_of(spot)}"
    on.pointerover={@is_moused = not event.touch}
    on.touchstart={touch(event)}
    on.touchmove={drag(event)}
  >
    <button
      class="plain remove"
      aria-label="Remove syllable {spot.slot + 1}"
      on.click={draft.remove(note.id)}
    >
      <Icon name={icons.x}/>
    </button>
    <div class="lane">
      <svg viewBox="0 0 {lane_width} {lane.height}" aria-hidden="true">
        <path class="stroke" d={lane.lane_stroke(note.sound)}/>
      </svg>
      // The slider lies unseen over the drawing, so the syllable itself seems to be dragged.
      <input
        type="range"
        min={lowest_note}
        max={highest_note}
        aria-label="Pitch of syllable {spot.slot + 1}"
        aria-valuetext={note_name(note.sound.pitch)}
        value={note.sound.pitch / semitone}
        on.input={set_pitch(value)}
      />
    </div>
    <p><b>{note_name(note.sound.pitch)}</b>" {note.sound.length} ms"</p>
    <input
      class="length"
      type="range"
      min={shortest_length}
      max={longest_length}
      step={length_step}
      aria-label="Length of syllable {spot.slot + 1}"
      value={Int(note.sound.length)}
      on.input={set_length(value)}
    />
  </div>
}
