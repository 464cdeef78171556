import ./square { Square }

pub fn at(name: Str) -> Square { Square.parse(name) else panic("not a square") }

// Reads names with spaces between them.
pub fn squares(names: Str) -> List<Square> { names.words().map(name => at(name)) }

pub fn from_place(place: (Int, Int)) -> Square { Square { column: place.0, row: place.1 } }

pub fn to_place(square: Square) -> (Int, Int) { (square.column, square.row) }

// The rest spell out what a test expects to read, without the program's own help.

// As in "A1, B2 and C3".
pub fn named(places: [(Int, Int)]) -> Text {
  var names = places.map(((column, row)) => "{Char(u8(column) + 'A')}{row + 1}")
  last = names.pop() else return ""
  if names.is_empty() { last } else { "{names.join(", ")} and {last}" }
}

pub table nation_title(initial: u8) -> Str {
  'R'  => "Republic of Rowboat"
  'D'  => "Duchy of Dinghy"
  'K'  => "Kayak Khanate"
  'P'  => "Pedalo Principality"
  'T'  => "Tugboat Union"
  'Y'  => "Yacht Empire"
  else => "no such nation"
}

pub fn owned_by(initial: u8?) -> Text {
  "belongs to the {nation_title(initial else return "is tied, so it's nobody's")}"
}

// Puts a reply on one line, so that it doesn't matter where its sentences were wrapped.
pub fn unwrapped(reply: Str) -> Text { reply.words().list().join(" ") }
