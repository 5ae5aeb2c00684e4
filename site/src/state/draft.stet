// The song on the composer's desk. Each change is played as it's made.
import extra/sortable
import ../rules/bird { Spot, founder }
import ../rules/score { Cue, phrase }
import ../rules/sound { Shape, Sound }
import ../rules/tune { Preset, append, notes_of }
import ./player

pub var notes = notes_of(Preset.greeting.sounds())
pub live sounds = @notes.map(note => note.sound)

pub fn load(sounds: [Sound]) { @notes = notes_of(sounds) }

pub fn choose(preset: Preset) {
  load(preset.sounds())
  play()
}

pub fn add(shape: Shape) {
  append(edit @notes, shape)
  play_note(@notes.size - 1)
}

pub fn remove(id: Size) { @notes.retain(note => note.id != id) }

pub fn reorder(move: sortable.Move<Size>) { move.apply(edit @notes, note => note.id) }

pub fn change(id: Size, sound: Sound) {
  slot = @notes.find_where(note => note.id == id) else return
  @notes[slot].sound = sound
  play_note(slot)
}

pub fn play() { player.play(phrase(founder, @sounds)) }

fn play_note(slot: Size) {
  player.play([Cue { at: 0, spot: Spot { bird: founder, slot }, sound: @notes[slot].sound }])
}
