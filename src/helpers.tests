import ./square { Square }

pub fn at(name: Str) -> Square { Square.parse(name) else panic("not a square") }

// Reads names with spaces between them.
pub fn squares(names: Str) -> List<Square> { names.words().map(name => at(name)) }

pub fn from_place(place: (Int, Int)) -> Square { Square { column: place.0, row: place.1 } }

pub fn to_place(square: Square) -> (Int, Int) { (square.column, square.row) }
