// The squares of a chart, their names, and the distances between them.

// There's a column for each letter, and at most as many rows.
pub type Coordinate = Int where 0 <= it < 26

// A1 is column 0 and row 0, in the north-west corner.
pub data Square { column: Coordinate, row: Coordinate }

pub fn column_letter(column: Coordinate) -> Char { Char(u8(column) + 'A') }

pub Square is Shown {
  fn text(self) -> Text { "{column_letter(@column)}{@row + 1}" }
}

// Reads a name such as "C7" or "c7".
pub fn Square.parse(name: Str) -> Square? {
  letter = (try name.get(0)).lower_ascii()
  if letter is not 'a'..='z' { return none }
  number = try name.bytes[1..].parse_digits(10)
  if number == 0 { return none }
  Square { column: letter - 'a', row: try Coordinate.of(number - 1) }
}

pub fn Square.squared_distance(self, other: Square) -> Int {
  claim result == (@column - other.column).pow(2) + (@row - other.row).pow(2)
  claim (result == 0) == (self == other)

  across = @column - other.column
  down = @row - other.row
  across * across + down * down
}
