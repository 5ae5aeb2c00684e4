// Where the old finch's song is composed, with a card for each syllable.
import icons { Icon }
import extra/sortable { Sortable }
import ../rules/bird { Spot, founder, max_syllables }
import ../rules/sound {
  Length, Pitch, Shape, Sound, longest_length, note_name, semitone, shortest_length,
}
import ../rules/tune { Note, highest_note, length_step, lowest_note }
import ../state/draft
import ../state/player
import ./strokes { Scale, lane_scale, lane_width, tint_of }
import ./touchable { Touchable }

const lane = lane_scale(150.0)
const icon = Scale { per_millisecond: 0.09, height: 72.0 }

pub view Composer() {
  <section class="slate composer" aria-label="Composer" tabindex="-1">
    <header>
      <div class="row" role="group" aria-label="Add a syllable">
        for shape in Shape.all { <AddButton shape={shape}/> }
      </div>
      <div class="row">
        <p>"{draft.notes.size} of {max_syllables} syllables"</p>
        <button class="small play" disabled={draft.notes.is_empty()} on.click={draft.play()}>
          <Icon name={icons.play}/>"Listen"
        </button>
      </div>
    </header>
    if draft.notes.is_empty() {
      <p class="silence">"Not a peep yet. Add a chirp or a slide from the row above."</p>
    } else {
      <Sortable
        items={draft.notes}
        id={note => note.id}
        name={note => "{note.sound.shape.label} at {note_name(note.sound.pitch)}"}
        label="Syllables"
        flow={:across}
        by_handle_only
        class="notes"
        on.move={draft.reorder(value)}
      >
        view row(note) { <NoteCard note={note}/> }
      </Sortable>
    }
  </section>
}

view AddButton(shape: Shape) {
  sample = Sound { shape, pitch: 1800, length: shape.usual_length }

  <button
    class="small"
    aria-label="Add {shape.label}"
    disabled={draft.notes.size >= max_syllables}
    on.click={draft.add(shape)}
  >
    <svg viewBox="0 26 32 20" aria-hidden="true">
      <path class="stroke" d={icon.centered_stroke(sample, 16.0)}/>
    </svg>
    "+ {shape.label}"
  </button>
}

view NoteCard(note: Note) {
  live slot = draft.notes.find_where(other => other.id == note.id)

  fn set_pitch(semitones: Int) {
    pitch = Pitch.of(semitones * semitone) else return
    draft.change(note.id, Sound { ..note.sound, pitch })
  }

  fn set_length(milliseconds: Int) {
    length = Length.of(milliseconds) else return
    draft.change(note.id, Sound { ..note.sound, length })
  }

  spot = Spot { bird: founder, slot: @slot else return }

  // Touchable measures the parts that have the classes "lane", "stroke" and "length".
  <Touchable
    class="note"
    class.sounding={player.is_sounding(spot)}
    style.color="{tint_of(spot)}"
    sound={note.sound}
    lane={lane}
    on.tune={set_pitch(value)}
    on.stretch={set_length(value)}
  >
    <button
      class="plain remove"
      aria-label="Remove syllable {spot.slot + 1}"
      on.click={draft.remove(note.id)}
    >
      <Icon name={icons.x}/>
    </button>
    <div class="lane">
      <svg viewBox="0 0 {lane_width} {lane.height}" aria-hidden="true">
        <path class="stroke" d={lane.lane_stroke(note.sound)}/>
      </svg>
      // The slider lies unseen over the drawing, so the syllable itself seems to be dragged.
      <input
        type="range"
        min={lowest_note}
        max={highest_note}
        aria-label="Pitch of syllable {spot.slot + 1}"
        aria-valuetext={note_name(note.sound.pitch)}
        value={note.sound.pitch / semitone}
        on.input={set_pitch(value)}
      />
    </div>
    <p><b>{note_name(note.sound.pitch)}</b>" {note.sound.length} ms"</p>
    <input
      class="length"
      type="range"
      min={shortest_length}
      max={longest_length}
      step={length_step}
      aria-label="Length of syllable {spot.slot + 1}"
      value={Int(note.sound.length)}
      on.input={set_length(value)}
    />
  </Touchable>
}
