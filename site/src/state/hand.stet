// The keeper's hand, which carries a bird from one perch to another. Nothing is saved until the
// bird is put down, so a drag that's interrupted leaves nothing to undo.
import page
import extra/sortable/dragging
import ../rules/aviary { Aviary, Change }
import ../rules/bird { BirdId }
import ../rules/perches { Point, all_perches, aviary_height, aviary_width, nearest }
import ./school
import ./selection

// A bird is held by its body, which is this far above its feet.
const grip_height = 22.0

pub var held: BirdId? = none

// Where the held bird's feet are, or none while it's outside the aviary.
pub var feet: Point? = none

pub live target = nearest(all_perches(), try @feet)
live planned: Change? = Change.move(try @held, try @target)

// The aviary as it would be if the bird were put down now.
pub live preview: Aviary? = school.current.map(aviary => with_change(aviary, @planned))

live drag = dragging.drag<BirdId>(
  on.lift: lift(value),
  on.follow: follow(),
  on.drop: put_down(),
  on.cancel: let_go(),
)

pub fn reach_for(id: BirdId, event: PointerEvent) { @drag.begin(id, event.handle, on_handle: true) }

pub fn let_go() {
  @drag.stop()
  (@held, @feet) = (none, none)
}

// The empty hand is followed until the press ends, which would otherwise count as a click.
pub fn put_back() {
  if @drag.is_lifted { (@held, @feet) = (none, none) } else { let_go() }
}

task cancel_on_escape {
  run while @held is not none

  await Window.wait_for_key("Escape")
  let_go()
}

fn lift(id: BirdId) {
  @held = id
  selection.select_quietly(id)
  follow()
}

fn follow() {
  if @held is none { return }
  box = page.rect("#scene > svg") else return
  scale = F64(aviary_width) / box.width
  @feet =
    point_at((@drag.pointer.x - box.x) * scale, (@drag.pointer.y - box.y) * scale + grip_height)
}

fn point_at(x: F64, y: F64) -> Point? {
  Point { x: try x.round().to_int(0, aviary_width), y: try y.round().to_int(0, aviary_height) }
}

fn put_down() {
  if @planned is some(change) { school.arrange(change) }
  let_go()
}

fn with_change(take aviary: Aviary, change: Change?) -> Aviary {
  if change is some(planned) { aviary.arrange(planned) }
  aviary
}
