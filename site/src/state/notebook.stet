// The field notes of the school on show.
import widgets/toasts
import ../rules/field_notes { Sighting, sightings }
import ./school

pub live seen = school.current.map(aviary => sightings(aviary.book)) else []

pub fn announce_all_but(seen_before: [Sighting]) {
  for sighting in @seen {
    if not seen_before.has(sighting) {
      toasts.show("New field note: {sighting.title}", kind: :success)
    }
  }
}
