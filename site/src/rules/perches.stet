// Where a bird can sit, and how well song carries from one perch to another.
import ./bird { Clarity }

pub const aviary_width = 1000
pub const aviary_height = 470
pub const earshot = 250
pub const perch_count = 23

pub type Perch = Int where 0 <= it < perch_count
pub type Across = Int where 0 <= it <= aviary_width
pub type Down = Int where 0 <= it <= aviary_height
pub data Point { x: Across, y: Down }

// The apple tree's perches come first, then the pear tree's, and then the three between them. The
// two trees are out of each other's earshot, so a song can only cross by way of the middle.
const points: List<(Across, Down)> = [
  (150, 128), (235, 118), (320, 122),
  (120, 248), (202, 240), (284, 244), (366, 232),
  (160, 366), (245, 360), (330, 350),
  (850, 134), (765, 124), (680, 116),
  (880, 252), (798, 248), (716, 238), (634, 240),
  (840, 368), (755, 358), (670, 352),
  (500, 104), (500, 232), (500, 368),
]

const perches_per_tree = 10
pub const swing: Perch = 21

pub fn position(perch: Perch) -> Point { Point { x: points[perch].0, y: points[perch].1 } }

pub fn perch_name(perch: Perch) -> Text {
  match perch {
    0..=9 => "apple branch {perch + 1}"
    10..=19 => "pear branch {perch + 1 - perches_per_tree}"
    20 => "the hoop"
    21 => "the swing"
    else => "the bird bath"
  }
}

pub fn squared_distance(a: Point, b: Point) -> Int {
  (a.x - b.x) * (a.x - b.x) + (a.y - b.y) * (a.y - b.y)
}

// How clearly a song from one perch is heard on another, or none if it's out of earshot.
pub fn clarity(singer: Perch, listener: Perch) -> Clarity? {
  claim (result is not none) == is_near(singer, listener)

  clarity_across(squared_distance(position(singer), position(listener)))
}

pub spec fn is_near(a: Perch, b: Perch) -> Bool {
  squared_distance(position(a), position(b)) < earshot * earshot
}

fn clarity_across(squared: Int) -> Clarity? {
  Clarity.of(100 - 100 * squared / (earshot * earshot))
}

pub proof fn song_fades_with_distance(near: Size, far: Size) {
  require near <= far
  claim (clarity_across(far) is none) == (far >= earshot * earshot)
  claim (clarity_across(near) else 0) >= (clarity_across(far) else 0)
}

// The same, of the clarities that chicks go by. They can't all be alike, or none would be favored.
pub proof fn a_nearer_tutor_is_clearer(chick: Perch, one: Perch, other: Perch) {
  spec near = squared_distance(position(one), position(chick))
  spec far = squared_distance(position(other), position(chick))
  claim if near <= far {
    (clarity(one, chick) else 0) >= (clarity(other, chick) else 0)
  }

  claim if near <= 125 * 125 { (clarity(one, chick) else 0) >= 75 }
  claim if far >= 225 * 225 { (clarity(other, chick) else 0) < 20 }
}

pub fn all_perches() -> List<Perch> {
  claim result.size == perch_count and every i, perch in result { perch == i }

  var perches = List<Perch>()
  for perch in 0..perch_count { perches.push(perch) }
  perches
}

pub fn nearest(choices: [Perch], point: Point) -> Perch? {
  choices.min_by(perch => squared_distance(position(perch), point))
}

test "the two trees are out of each other's earshot" {
  for apple in 0..10 {
    for pear in 10..20 { expect clarity(apple, pear) is none }
  }
}

// The swing is 134 from the apple's nearest perch, and 134² is 28.7% of 250².
expect clarity(swing, 6) == 72
expect points.size == perch_count
expect nearest(all_perches(), Point { x: 480, y: 200 }) == swing
