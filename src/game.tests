import ./helpers { at, squares }

const cove = Bay.from_sketch("R . . . D\n# o s = j", 2)

test "buoys are anchored, moved, lifted and taken back" {
  var game = Game(cove)
  game.move([], squares("B1 C1"))
  game.move(squares("B1"), squares("D1"))
  expect game.buoys == squares("C1 D1")
  game.move(squares("D1 C1"), [])
  expect game.buoys == []
  expect game.undo() and game.buoys == squares("C1 D1")
  expect game.undo() and game.buoys == squares("B1 C1")
  expect game.undo() and game.buoys == []
  expect not game.undo()
}

test "a buoy needs open water to itself" {
  var game = Game(cove)
  expect game.move([], [at(each("A2", "B2", "C2", "D2", "E2"))]) fails :not_open_water(_, _)
  expect game.move([], squares(each("A1", "E1"))) fails :occupied(_)
  expect game.move([], squares("B1 B1")) fails :named_twice(_)
  expect game.move([], squares(each("F1", "A3"))) fails :off_the_chart(_)
}

test "a move is refused as a whole" {
  var game = Game(cove)
  expect game.move([], squares("B1 C1 D1")) fails :beyond_supply(2)
  expect game.move(squares("B1"), squares("C1")) fails :no_buoy_there(_)
  expect game.buoys == [] and not game.undo()
}

test "a move that changes nothing isn't one to take back" {
  var game = Game(cove)
  game.move([], [])
  expect not game.undo()
}
