import ./helpers { squares }

const channel = Bay.from_sketch("R . . . . . . . o . =\n# # . . Y . . . # . D", 3)

test "a required square is missed until a buoy claims it" {
  expect protests(channel, []) == Protests { incidents: [], unclaimed: squares("I1"), cut_off: [] }
}

test "waters beyond a neighbor's are cut off" {
  expect protests(channel, squares("H1"))
    == Protests { incidents: [], unclaimed: [], cut_off: squares("G1 H1 I1 G2 H2") }
}

test "a tied square breaks a corridor" {
  expect not wins(channel, squares("D1 F1 H1"))
  expect wins(channel, squares("E1 H1"))
}

test "claiming a forbidden square is an incident, but tying on it isn't" {
  cove = Bay.from_sketch("R . o . . {each("=", "j")} . D", 1)
  expect protests(cove, squares("E1")).incidents == squares("F1")
  expect not wins(cove, squares("E1"))
  expect wins(cove, squares("D1"))
}

test "tying on a required square isn't enough" {
  expect not wins(Bay.from_sketch("R . {each("o", "s")} . D", 0), [])
}

test "a flag reaches over land, and what it claims there is cut off" {
  expect protests(Bay.from_sketch("R # . . . . D", 0), []).cut_off == squares("C1")
}
