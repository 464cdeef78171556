import ./helpers { at, squares }

expect parse("  ANCHOR e4,\tG2 ") == :anchor(squares("E4 G2"))
expect parse("e4 f5") == :toggle(squares("E4 F5"))
expect parse("move e4 to f5") == :move(at("E4"), at("F5"))

test "a line with a mistake isn't taken in part" {
  line = each(
    "anchor",
    "anchor e4 oops",
    "move e4",
    "bay 0",
    "bay -1",
    "bay 99999999999999999999",
    "quit now",
  )
  expect parse(line) is none
}
