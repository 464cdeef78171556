import ./helpers { at, squares }

test "a corridor can wind back on itself" {
  winding = squares("C1 A1 C3 A2 B3 C2 A3")
  expect piece_around(at("A1"), winding + squares("E1")) == squares("A1 A2 A3 B3 C3 C2 C1")
}

test "a corner doesn't connect" {
  expect piece_around(at("A1"), squares("A1 B2")) == squares("A1")
}

test "the chart doesn't wrap around" {
  expect piece_around(at("Z1"), squares("Z1 A1 A2 Z26")) == squares("Z1")
}
