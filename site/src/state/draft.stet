// The song on the composer's desk. Each change is saved and played as it's made.
import json { Json }
import storage
import extra/sortable
import widgets/dialog
import widgets/toasts
import ../rules/bird { Spot, founder }
import ../rules/score { Cue, phrase }
import ../rules/sound { Shape, Sound }
import ../rules/tune { Note, Preset, Tune, append, notes_of }
import ./player
import ./shelf

const storage_key = "finch-song-draft"

data Desk { notes: Tune }
Desk is Json { is_saved = true }

pub var notes = saved_notes()
pub live sounds = @notes.map(note => note.sound)

var is_saved = true
live other_tabs = storage.watch(storage_key, on.outside_change: follow_other_tab())

pub fn load(sounds: [Sound]) {
  @notes = notes_of(sounds)
  save()
}

// A song of your own isn't replaced unasked.
pub action start_from(song: List<Sound>) {
  skip if running

  is_own = not @notes.is_empty() and Preset.all.all(preset => preset.sounds() != @sounds)
  if is_own
      and not await dialog.confirm(
        "Replace your song?",
        detail: "What you’ve composed will be lost.",
        accept: "Replace it",
        is_destructive: true,
      ) {
    return
  }

  load(song)
  play()
}

pub fn add(shape: Shape) {
  append(edit @notes, shape)
  save()
  play_note(@notes.size - 1)
}

pub fn remove(id: Size) {
  @notes.retain(note => note.id != id)
  save()
}

pub fn reorder(move: sortable.Move<Size>) {
  move.apply(edit @notes, note => note.id)
  save()
}

pub fn change(id: Size, sound: Sound) {
  slot = @notes.find_where(note => note.id == id) else return
  @notes[slot].sound = sound
  save()
  play_note(slot)
}

pub fn play() { player.play(phrase(founder, @sounds)) }

fn play_note(slot: Size) {
  player.play([Cue { at: 0, spot: Spot { bird: founder, slot }, sound: @notes[slot].sound }])
}

// A question that's still open was about the song as it used to be.
fn follow_other_tab() {
  start_from.stop()
  (@notes, @is_saved) = (saved_notes(), true)
}

fn saved_notes() -> List<Note> {
  text = Storage.get(:local, storage_key) else ""
  json.try_decode<Desk>(text)?.notes else notes_of(Preset.greeting.sounds())
}

fn save() {
  write()
  shelf.save_waiting()
}

pub fn save_waiting() {
  if not @is_saved { write() }
}

// app.stet lets this write to storage, so it mustn't be a way to reach the aviary. That couldn't be
// proved of a `storage.slot`, whose key a proof doesn't see.
fn write() {
  claim before Storage.set(_, key, _) { key == "finch-song-draft" }

  was_saved = @is_saved
  @is_saved = Storage.set(:local, storage_key, json.encode(Desk { notes: @notes }))
  if was_saved and not @is_saved {
    toasts.show("Your song couldn’t be saved on this device.", kind: :warning)
  }
}
