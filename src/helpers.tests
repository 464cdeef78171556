import ./square { Square }

pub fn at(name: Str) -> Square { Square.parse(name) else panic("not a square") }

// Reads names with spaces between them.
pub fn squares(names: Str) -> List<Square> { names.words().map(name => at(name)) }
