import ./helpers { at, squares }

const strait = Bay.from_sketch("R . . . D . . . K\n# . . . . . . . .", 2)

test "water belongs to the nearest flag" {
  expect owner(strait, [], at("B1")) == :rowboat
  expect owner(strait, [], at("D2")) == :dinghy
  expect owner(strait, squares("C2"), at("D2")) == :rowboat
}

test "a tie between nations belongs to nobody" {
  expect owner(strait, [], at(each("C1", "C2", "G1"))) is none
  expect owner(strait, squares("C1"), at("D1")) is none
}

test "a nation doesn't tie with itself" {
  expect owner(strait, squares("C1"), at("B1")) == :rowboat
}

test "two flags don't outvote one that's as near" {
  expect owner(strait, squares("C1 D2"), at("D1")) is none
}

test "nobody owns land, or what's off the chart" {
  expect owner(strait, [], at(each("A2", "A3", "J1"))) is none
}

test "distance is straight, so 3 across and 4 down ties with 5 across" {
  flags = [Flag { nation: :rowboat, square: at("D5") }, Flag { nation: :yacht, square: at("F1") }]
  expect nearest_nation(flags, at("A1")) is none
}
