import ./helpers { at, squares }

const cove = Bay.from_sketch("R . . . o . . j D\n# # # # # # # # D", 2)

test "a survey marks every free square" {
  expect whole_bay(cove, []).contains("┃(R)  +   +   + ┃ O │ +   +  ### [D]│")
  risky = Bay.from_sketch("R . . . . j . D", 2)
  expect whole_bay(risky, squares("B1")).contains("┃(R) (*)  +   + ┃ x │###  x  [D]│")
}

test "a survey of one square marks only what would claim it" {
  expect approaches(cove, [], at("F1")).contains("┃(R)  ~   ~   + ┃ O │ +   +  ### [D]│")
  expect approaches(cove, [], at("I1")) == "No free square is near enough to claim I1."
  expect approaches(cove, [], at("Z1")) == "Z1 is off the chart."
}

test "an explanation shows each nation's nearest flag" {
  expect explain(cove, [], at("E1")) == """
    E1 is tied, so it's nobody's. Each nation's nearest flag:
      Republic of Rowboat at A1   4² + 0² = 16
      Duchy of Dinghy at I1       4² + 0² = 16
    """
  expect explain(cove, [], at("A2")) == "A2 is dry land, which nobody here wants."
}

test "an explanation says what a buoy there would do" {
  expect explain(cove, [], at("F1")).ends_with("no incident, and would win you E1.")
  expect explain(cove, squares("D1"), at("F1")).ends_with("no incident.")
  expect explain(Bay.from_sketch("R . . . . j . D", 2), [], at("E1"))
    .ends_with("an incident at F1.")
}
