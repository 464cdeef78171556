import ./helpers { squares }

const cove = Bay.from_sketch("R . . . . . o =\n# # . Y . . . =\n# # s . j . . D", 3)

test "each kind of protest names its squares" {
  expect protest_lines(cove, squares("F3 G2")) == [
    "Yacht Empire: you have claimed our jetty at E3!",
    "Ferry Company: you have claimed our lane at H1!",
    "Navy: the sea gate at C3 belongs to the Yacht Empire.",
    "Post Office: no corridor leads to F1 or 6 other squares of ours.",
  ]
}

test "a tie is reported as a tie" {
  expect protest_lines(Bay.from_sketch("R . o . D", 1), [])
    == ["Ministry of Lunch: the oyster bed at C1 is tied, so it's nobody's."]
}

test "a win has no protests" {
  expect situation(Bay.from_sketch("R . o . D", 3), squares("B1 D1"))
    .ends_with("Buoys: B1 and D1, with 1 in the boat.\nProtests: none.")
}

expect listed(squares("A1 B2 C3")) == "A1, B2 and C3"
