// The song on the composer's desk.
import extra/sortable
import ../rules/sound { Shape, Sound }
import ../rules/tune { Preset, append, notes_of }

pub var notes = notes_of(Preset.greeting.sounds())
pub live sounds = @notes.map(note => note.sound)

pub fn load(sounds: [Sound]) { @notes = notes_of(sounds) }

pub fn add(shape: Shape) { append(edit @notes, shape) }

pub fn remove(id: Size) { @notes.retain(note => note.id != id) }

pub fn reorder(move: sortable.Move<Size>) { move.apply(edit @notes, note => note.id) }

pub fn change(id: Size, sound: Sound) {
  if edit @notes.first_where(note => note.id == id) is some(note) { note.sound = sound }
}
