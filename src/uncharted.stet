// Invents the bays beyond the story. It sketches bays at random, and keeps the first good one.
import random { Rng }
import ./bay { Bay, Flag, Nation, Terrain }
import ./corridor { share_a_side }
import ./ownership { is_ours }
import ./puzzle { Puzzle }
import ./square { Square }

const width = 13
const height = 8

const owners: List<Text> = [
  "Admiral's", "Barnacle", "Cormorant", "Customs", "Herring", "Limpet", "Lost Oar", "Smuggler's",
  "Treaty", "Wet Sock",
]

const waters: List<Text> = ["Bight", "Cove", "Firth", "Inlet", "Lagoon", "Roads", "Sound"]

// The same number always gives the same bay.
pub fn discover(number: Int) -> Puzzle {
  claim result.needs_every_buoy()

  var rng = random.new(number)
  title = "{owners[rng.below(owners.size)]} {waters[rng.below(waters.size)]}"
  briefing = "These waters are on no chart, though the neighbors have found them already."
  buoy_supply = rng.between(3, 4)
  loop {
    bay = draft(edit rng, buoy_supply) else continue
    puzzle = Puzzle.of(title, briefing, bay) else continue
    if puzzle.needs_every_buoy() { return puzzle }
  }
}

// The rowboat is in the west, and the sea in the east. Returns none if something finds no room.
fn draft(edit rng: Rng, buoy_supply: Size) -> Bay? {
  rowboat = Square { column: rng.between(1, 2), row: rng.between(2, height - 3) }
  var bay = Bay { width, height, terrain: coast(edit rng), rowboat, neighbors: [], buoy_supply }
  lay_ferry_lane(edit bay, edit rng)
  gate = try pick_water(bay, edit rng, square => square.column == width - 1)
  bay.terrain[gate] = :sea_gate
  for nation in Nation.all {
    if nation == :rowboat { continue }
    square = try pick_water(
      bay,
      edit rng,
      spot => is_clear_of(spot, [rowboat] + bay.neighbors.map(flag => flag.square)),
    )
    bay.neighbors.push(Flag { nation, square })
    shore = bay.terrain.keys().filter(spot => share_a_side(spot, square) and not bay.is_wet(spot))
    if rng.choice(shore) is some(jetty) { bay.terrain[jetty] = :jetty }
  }

  for _ in 0..buoy_supply - 1 {
    required = bay.squares_with(:required)
    bed = try pick_water(
      bay,
      edit rng,
      spot => is_clear_of(spot, required) and not is_ours(bay, [], spot),
    )
    bay.terrain[bed] = :oysters
  }

  bay
}

// Ragged shores on three sides, and a rock in the middle.
fn coast(edit rng: Rng) -> Map<Square, Terrain> {
  north = List.filled_by(width, _ => rng.between(1, 2))
  south = List.filled_by(width, _ => rng.between(0, 1))
  rock = Square { column: rng.between(4, width - 4), row: rng.between(3, height - 4) }
  var terrain = Map<Square, Terrain>()
  for row in 0..height {
    for column in 0..width {
      square = Square { column, row }
      is_shore = column == 0 or row < north[column / 3] or row >= height - south[column / 4]
      terrain[square] = if is_shore or square == rock { :land } else { :water }
    }
  }

  terrain
}

// The lane leaves the north or the south shore, and turns east for the sea.
fn lay_ferry_lane(edit bay: Bay, edit rng: Rng) {
  turn = Square { column: rng.between(6, width - 3), row: rng.between(2, height - 3) }
  is_from_north = turn.row < height / 2
  for square in bay.terrain.keys() {
    is_inshore = square.column == turn.column and (square.row < turn.row) == is_from_north
    is_outbound = square.row == turn.row and square.column >= turn.column
    if is_outbound or (is_inshore and bay.is_wet(square)) { bay.terrain[square] = :ferry_lane }
  }
}

fn pick_water(bay: Bay, edit rng: Rng, suits: fn(Square) -> Bool) -> Square? {
  rng.choice(bay.terrain.keys().filter(square => bay.is_anchorage(square) and suits(square)))
}

// At least two diagonal steps from each of the others.
fn is_clear_of(square: Square, others: [Square]) -> Bool {
  others.all(other => other.squared_distance(square) >= 8)
}
