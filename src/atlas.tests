import ./helpers { to_place }
import ./model { Model }

test "each bay of the story is won, by the model's rules, with no buoy to spare" {
  for puzzle in story {
    expect Model.of(puzzle.bay).wins(puzzle.solution.map(to_place))
    expect puzzle.needs_every_buoy()
  }
}

test "a bay that can't be won isn't a puzzle" {
  expect Puzzle.of("", "", Bay.from_sketch("R . D = . s", 2)) is none
}
