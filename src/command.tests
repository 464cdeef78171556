import ./helpers { at, squares }
import ./prose { listed }

expect parse("  ANCHOR e4,\tG2 ") == :anchor(squares("E4 G2"))
expect parse("e4 f5") == :toggle(squares("E4 F5"))
expect parse("move e4 to f5") == :move(at("E4"), at("F5"))

test "an order that's one word is known by each of its names" {
  expect parse(each("", " , ", "look", "map")) == :look
  expect parse(each("help", "?")) == :help
  expect parse(each("quit", "exit", "q")) == :quit
}

test "any list of squares that the game prints can be typed back" (first: Square, rest: [Square]) {
  all = [first] + rest
  expect parse("Lift {listed(all)}") == :lift(all)
  expect parse("anchor {listed(all)}") == :anchor(all)
  expect parse(listed(all)) == :toggle(all)
}

test "one and between two squares is ignored" {
  list = each("e4 and f5 and g6", "e4 AND f5 g6", "e4,f5,And,g6")
  expect parse(list) == :toggle(squares("E4 F5 G6"))
}

test "an and anywhere else isn't understood" {
  line = each(
    "lift and f4",
    "anchor and f4",
    "and f4",
    "f4 and",
    "f4 and,",
    "f4 and and g4",
    "f4 and, and g4",
    "f4 and lift g4",
    "move f4 and g4",
    "why f4 and g4",
    "lift and",
    "and",
  )
  expect parse(line) is none
}

test "a line with a mistake isn't taken in part" {
  line = each(
    "anchor",
    "anchor e4 oops",
    "move e4",
    "bay 0",
    "bay -1",
    "bay 99999999999999999999",
    "quit now",
  )
  expect parse(line) is none
}

test "the file to save is the rest of the line, trimmed" {
  expect file_to_save("SAVE  My Voyage, 1.log ") == "My Voyage, 1.log"
  expect file_to_save(", Save\tsave ../É,") == "save ../É,"
  expect file_to_save(each("save", " save \t")) == ""
  expect file_to_save(each("", "saved", "save.log", "e4 save a.log")) is none
}
