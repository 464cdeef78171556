import codec
import sha256
import ./atlas { story }
import ./helpers { to_place }
import ./model { Model }

test "an uncharted bay is won, by the model's rules, with its own buoys" {
  set_time_limit(120s)
  puzzle = discover(each(9..70))
  plain = Model.of(puzzle.bay)
  places = puzzle.solution.map(to_place)
  expect plain.wins(places) and not plain.wins([])
  expect places.size == puzzle.bay.buoy_supply
    and places.all(place => plain.open_water().has(place))
}

test "a number always gives the same bay" {
  expect discover(9).bay == discover(9).bay and discover(9).bay != discover(10).bay
}

fn described(puzzle: Puzzle) -> Text {
  "{puzzle.title}, {puzzle.bay.buoy_supply} buoys\n{Model.of(puzzle.bay).sketch()}"
}

fn fingerprint(puzzles: [Puzzle]) -> Text {
  codec.hex(sha256.sha256(puzzles.map(described).join("\n"))[..8])
}

// Players know bays by their numbers. If either of the next two tests fails, those numbers now lead
// to other bays, so mend the code and leave what's expected here as it is.
test "bay 9 is the bay that it has always been" {
  expect described(discover(9)) == """
    Admiral's Cove, 3 buoys
    # j # # # # # # # # # # #
    # Y . # # # # # # # # # #
    # . . . . . . = . . . . .
    # . . . . P . = = = = = =
    # . R . o . # o . . . . .
    # . . . . . . . . . D . .
    # . . . . . . . . . . . s
    # . . T . . . K j # # # #
    """
}

test "the other numbers give the bays that they always have" {
  set_time_limit(120s)
  expect fingerprint(story) == "d5ed481074da33f9"
  expect fingerprint(List.filled_by(100, i => discover(10 + i))) == "0b29f06d457ceb57"
  expect fingerprint([1000, 65_545, (1 << 32) + 9, Int.max_value()].map(discover))
    == "c6c40c0c2004714b"
}
