// A bay as it is before the player anchors anything.
import ./square { Square }

// What the Republic has to do about a square in order to win.
pub type Demand = required | forbidden | optional

// `mark` stands for the terrain in a sketch.
pub table Terrain | mark: u8 | title: Str       | demand: Demand {
  water           | '.'      | "open water"     | :optional
  land            | '#'      | "dry land"       | :optional
  oysters         | 'o'      | "the oyster bed" | :required
  sea_gate        | 's'      | "the sea gate"   | :required
  ferry_lane      | '='      | "the ferry lane" | :forbidden
  jetty           | 'j'      | "the jetty"      | :forbidden
}

pub table Nation | initial: u8 | title: Str {
  rowboat        | 'R'         | "Republic of Rowboat"
  dinghy         | 'D'         | "Duchy of Dinghy"
  kayak          | 'K'         | "Kayak Khanate"
  pedalo         | 'P'         | "Pedalo Principality"
  tugboat        | 'T'         | "Tugboat Union"
  yacht          | 'Y'         | "Yacht Empire"
}

pub data Flag { nation: Nation, square: Square }

pub data Bay {
  width: Size,
  height: Size,
  terrain: Map<Square, Terrain>,  // in reading order
  rowboat: Square,
  neighbors: List<NeighborFlag>,
  buoy_supply: Size,
}

pub type NeighborFlag = Flag where it.nation != :rowboat

// Reads a sketch, which has a line for each row and a word for each square: a terrain's mark, or a
// nation's initial for its flag on open water. Sketches are part of the program, so a bad one is a
// bug.
pub fn Bay.from_sketch(sketch: Str, buoy_supply: Size) -> Bay {
  rows = sketch.lines().map(line => line.replace(" ", ""))
  width = rows[0].size
  var terrain = Map<Square, Terrain>(), rowboats = List<Square>(), neighbors = List<NeighborFlag>()
  for row, marks in rows {
    if marks.size != width { panic("a sketch is a rectangle") }
    for column, mark in marks.bytes {
      square = Square { column, row }
      if Nation.all.first_where(nation => nation.initial == mark) is some(nation) {
        terrain[square] = :water
        if nation == :rowboat {
          rowboats.push(square)
        } else {
          neighbors.push(Flag { nation, square })
        }
      } else {
        terrain[square] = Terrain.all.first_where(kind => kind.mark == mark)
          else panic("a sketch has only known marks")
      }
    }
  }

  [rowboat] = rowboats else panic("a sketch has one rowboat")
  Bay { width, height: rows.size, terrain, rowboat, neighbors, buoy_supply }
}

// Whether the square is water of any kind, which is all that can be owned.
pub fn Bay.is_wet(self, square: Square) -> Bool {
  claim result == (@terrain.has(square) and @terrain.get(square) != :land)

  @terrain.get(square) is some(kind) and kind != :land
}

pub fn Bay.squares_with(self, demand: Demand) -> List<Square> {
  claim every square: Square {
    result.has(square) == (@terrain.get(square)?.demand == demand)
  }

  @terrain.keys().filter(square => @terrain.get(square)?.demand == demand)
}

// Open water where neither the rowboat nor a neighbor has a flag.
pub fn Bay.is_anchorage(self, square: Square) -> Bool {
  @terrain.get(square) == :water
    and square != @rowboat
    and @neighbors.all(flag => flag.square != square)
}
