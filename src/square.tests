test "a square's name reads back, in either case" (square: Square) {
  expect Square.parse("{square}") == square
  expect Square.parse("{square}".lower_ascii()) == square
}

test "other words aren't squares" {
  word = each("", "A", "7", "A0", "A27", "A-1", "A+1", "AA1", "é1", "Aé", "A99999999999999999999")
  expect Square.parse(word) is none
}

expect Square.parse("C7") == Square { column: 2, row: 6 }
expect Square { column: 1, row: 5 }.squared_distance(Square { column: 4, row: 1 }) == 25
