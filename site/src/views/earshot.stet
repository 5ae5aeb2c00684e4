// What the picture of the aviary shows about hearing.
import ../rules/aviary { Aviary }
import ../rules/perches { Point, earshot, position }
import ../state/selection

// A ring takes in the perches that are within earshot of the selected bird, and a stream of dots
// runs from each tutor to each chick that hears it. The clearer the song, the larger the dots.
pub view Earshot(aviary: Aviary) {
  <g class="earshot" aria-hidden="true">
    if aviary.perch_of(selection.bird) is some(perch) {
      <circle class="ring" cx={position(perch).x} cy={position(perch).y} r={earshot}/>
    }
    for i, chick in aviary.chicks key i {
      for tutor, clarity in aviary.hearing(chick.perch) {
        from = position(aviary.perch_of(tutor) else continue)
        <path
          class="stream"
          class.chosen={selection.bird == tutor or selection.bird == aviary.chick_id(i)}
          d={arc(from, position(chick.perch))}
          stroke-width={2.0 + F64(clarity) / 20.0}
        />
      }
    }
  </g>
}

fn arc(from: Point, to: Point) -> Text {
  "M{from.x} {from.y - 36}Q{(from.x + to.x) / 2} {(from.y + to.y) / 2 - 76} {to.x} {to.y - 24}"
}
