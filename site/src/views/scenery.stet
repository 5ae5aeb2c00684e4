// The glasshouse and its trees, which never change.
import random
import ../rules/perches { Perch, position }

// A bough grows out of a trunk, and passes under each of its perches.
data Bough { trunk_x: Int, perches: List<Perch> }

const boughs = [
  Bough { trunk_x: 52, perches: [0, 1, 2] },
  Bough { trunk_x: 52, perches: [3, 4, 5, 6] },
  Bough { trunk_x: 52, perches: [7, 8, 9] },
  Bough { trunk_x: 948, perches: [10, 11, 12] },
  Bough { trunk_x: 948, perches: [13, 14, 15, 16] },
  Bough { trunk_x: 948, perches: [17, 18, 19] },
]

fn Bough.direction(self) -> Int {
  if @trunk_x < 500 { 1 } else { -1 }
}

fn Bough.tip(self) -> (Int, Int) {
  last = position(@perches[@perches.size - 1])
  (last.x + 44 * @direction(), last.y - 7)
}

fn Bough.outline(self) -> Text {
  points = @perches.map(position)
  (root_y, (tip_x, tip_y)) = (points[0].y + 36, @tip())
  elbow_x = (@trunk_x + points[0].x) / 2
  var path = "M{@trunk_x} {root_y}Q{elbow_x} {points[0].y + 5} "
  for point in points { path.add("{point.x} {point.y}L") }
  path.add("{tip_x} {tip_y}")
  for i, point in reverse points { path.add("L{point.x} {point.y + 10 - 2 * i}") }
  path + "Q{elbow_x} {points[0].y + 17} {@trunk_x} {root_y + 24}Z"
}

data Speck { x: Int, y: Int, size: Int, turn: Int }

fn scatter(seed: Int, count: Size, width: Int, height: Int) -> List<Speck> {
  var rng = random.new(seed)
  List.filled_by(count, _ => {
    Speck {
      x: rng.below(width),
      y: rng.below(height),
      size: rng.between(10, 20),
      turn: rng.below(360),
    }
  })
}

const crown = scatter(3, 46, 370, 46)
const flowers = scatter(8, 44, 1000, 30)
const leaf = "M0 0Q9-9 22 0Q9 9 0 0"

pub view Scenery() {
  <g aria-hidden="true">
    <Glasshouse/>
    <Tree hue={104} fruit_hue={6}/>
    <g transform="translate(1000 0) scale(-1 1)"><Tree hue={72} fruit_hue={46}/></g>
    for i, bough in boughs key i {
      (x, y) = bough.tip()
      <path d={bough.outline()} fill="#74523a" stroke="#74523a" stroke-linejoin="round"/>
      for turn in [-55, -5, 45] {
        <path
          d={leaf}
          fill="#6d9a55"
          transform="translate({x} {y}) scale({bough.direction()} 1) rotate({turn})"
        />
      }
    }
    <Furniture/>
    <path d="M0 436Q160 418 340 434T700 432T1000 428V470H0Z" fill="#7fa566"/>
    for i, flower in flowers key i {
      <circle
        cx={flower.x}
        cy={439 + flower.y}
        r={flower.size / 5}
        fill="hsl({flower.turn / 6} 90% 88%)"
      />
    }
  </g>
}

view Glasshouse() {
  <linearGradient id="dawn" x2="0" y2="1">
    <stop offset="0" stop-color="#b5d9d6"/>
    <stop offset="0.55" stop-color="#f3ecd0"/>
    <stop offset="1" stop-color="#f9cfa2"/>
  </linearGradient>
  <rect width="1000" height="470" fill="url(#dawn)"/>
  <circle cx="500" cy="215" r="120" fill="#fff6d6" opacity="0.45"/>
  <circle cx="500" cy="215" r="74" fill="#fffae6" opacity="0.85"/>
  <path d="M0 370Q150 300 330 372T660 366T1000 340V470H0Z" fill="#d9dbb0"/>
  <path d="M0 400Q220 372 440 408T1000 388V470H0Z" fill="#bccd98"/>
  <g fill="none" stroke="#fff" stroke-width="2" opacity="0.5">
    for reach in [110, 300, 480, 680] {
      <path d="M{500 - reach} 470V330A{reach} 370 0 0 1 {500 + reach} 330V470"/>
    }
    <path d="M0 190Q500 110 1000 190M0 330Q500 280 1000 330M100 70Q500-10 900 70"/>
  </g>
}

view Tree(hue: Int, fruit_hue: Int) {
  <g fill="hsl({hue} 32% 58%)" opacity="0.28">
    for (x, y, radius) in [
      (40, 90, 130), (190, 70, 105), (305, 60, 75), (30, 250, 95), (150, 200, 80),
    ]
        key x {
      <circle cx={x} cy={y} r={radius}/>
    }
  </g>
  <path d="M8 450Q36 400 32 300T40 0H62Q58 120 68 280T104 450Z" fill="#74523a"/>
  <path
    d="M48 420Q52 370 47 330M55 260Q48 210 51 170M48 120V80"
    fill="none"
    stroke="#5c3f2c"
    stroke-width="2.5"
    stroke-linecap="round"
  />
  for x in 0..=350 by 50 {
    <circle cx={x} cy={6 - x / 14} r="50" fill="hsl({hue} 32% 36%)"/>
  }
  for i, speck in crown key i {
    <path
      d={leaf}
      fill="hsl({hue} 36% {28 + speck.size + i % 3 * 4}%)"
      transform="translate({speck.x} {speck.y + 16 - speck.x / 12}) rotate({speck.turn}) scale(1.2)"
    />
  }
  for (x, y) in [(24, 56), (104, 44), (192, 42), (286, 26)] key x {
    <circle cx={x} cy={y} r="9" fill="hsl({fruit_hue} 72% 56%)"/>
    <circle cx={x - 3} cy={y - 3} r="2.4" fill="#fff" opacity="0.5"/>
  }
}

// The hoop, the swing and the bird bath.
view Furniture() {
  <g fill="none" stroke="#a88858" stroke-width="2" stroke-linecap="round">
    <path d="M500 0V26M452 0L458 234M548 0L542 234"/>
    <circle cx="500" cy="66" r="40" stroke="#c79a42" stroke-width="4"/>
    <path d="M452 235H548" stroke="#74523a" stroke-width="7"/>
  </g>
  <path d="M488 386Q494 412 478 440H522Q506 412 512 386Z" fill="#a9a595"/>
  <path d="M450 370Q458 392 500 393T550 370Z" fill="#bfbbaa"/>
  <ellipse cx="500" cy="370" rx="50" ry="6" fill="#a5d2da" stroke="#d3cfbf" stroke-width="3"/>
}
