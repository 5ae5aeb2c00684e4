import ./bird { Food }
import ./samples { note }
import ./sound { Pitch }

fn studies(food: Food, pitch: Pitch = 2450) -> List<Study> {
  var rng = random.new(1)
  memory = Syllable { sound: note(:trill, pitch), origin: :invented }
  List.filled_by(1000, _ => study(memory, food.stamina, edit rng))
}

// Babble averages 1,100 cents below the goal, and each bout leaves three fifths of the gap.
test "the less a chick is fed, the flatter it settles, on low notes as on high" {
  (food, expected) = each((Food.husks, 143), (Food.millet, 51), (Food.grubs, 11))
  pitch: Pitch = each(300, 600, 1200, 2450, 3300)
  flatness = pitch - studies(food, pitch: pitch).sum(it => it.settled.pitch) / 1000
  expect (flatness - expected).abs() <= 6
}

test "each stage is closer to the goal than the one before" {
  for it in studies(each(Food.husks, Food.millet, Food.grubs)) {
    expect it.babbled.pitch < it.practiced.pitch < it.settled.pitch
  }
}

test "on a low note, a chick still works up from below" {
  for it in studies(each(Food.husks, Food.millet, Food.grubs), pitch: each(0, 1, 300)) {
    expect it.babbled.pitch == 0 and it.practiced.pitch <= it.settled.pitch
  }
}

test "a hungry chick more often settles on the wrong shape" {
  expect 50 < studies(:husks).count(it => it.settled.shape != :trill) < 100
  expect studies(:grubs).count(it => it.settled.shape != :trill) < 10
}

test "a tune that's copied ten times on husks sinks, and keeps its outline" {
  var rng = random.new(1), high = note(:chirp, 3300), low = note(:chirp, 2300)
  for _ in 0..10 {
    high = study(Syllable { sound: high, origin: :invented }, 4, edit rng).settled
    low = study(Syllable { sound: low, origin: :invented }, 4, edit rng).settled
  }

  expect high.pitch < 2200 and high.pitch - low.pitch > 500
}
