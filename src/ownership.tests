import random
import ./helpers { at, from_place, squares, to_place }
import ./model { Model }
import ./protests { wins }

const strait = Bay.from_sketch("R . . . D . . . K\n# . . . . . . . .", 2)

test "water belongs to the nearest flag" {
  expect owner(strait, [], at("B1")) == :rowboat
  expect owner(strait, [], at("D2")) == :dinghy
  expect owner(strait, squares("C2"), at("D2")) == :rowboat
}

test "a tie between nations belongs to nobody" {
  expect owner(strait, [], at(each("C1", "C2", "G1"))) is none
  expect owner(strait, squares("C1"), at("D1")) is none
}

test "a nation doesn't tie with itself" {
  expect owner(strait, squares("C1"), at("B1")) == :rowboat
}

test "two flags don't outvote one that's as near" {
  expect owner(strait, squares("C1 D2"), at("D1")) is none
}

test "nobody owns land, or what's off the chart" {
  expect owner(strait, [], at(each("A2", "A3", "J1"))) is none
}

test "distance is straight, so 3 across and 4 down ties with 5 across" {
  flags = [Flag { nation: :rowboat, square: at("D5") }, Flag { nation: :yacht, square: at("F1") }]
  expect nearest_nation(flags, at("A1")) is none
}

type Few = Int where 0 <= it <= 3

test "owners and verdicts agree with the model" (seed: Int, count: Few) {
  plain = Model(seed)
  bay = Bay.from_sketch(plain.sketch(), 3)
  var rng = random.new(seed)
  places = rng.sample(plain.open_water(), count)
  buoys = places.map(from_place)
  expect wins(bay, buoys) == plain.wins(places)
  for square, _ in bay.terrain {
    expect owner(bay, buoys, square)?.initial == plain.owner(places, to_place(square))
  }
}
