// The player's buoys in one bay, and the moves that change them.
import ./bay { Bay, Terrain }
import ./square { Square }

pub type Refusal =
  | off_the_chart(Square)
  | not_open_water(Square, Terrain)
  | occupied(Square)
  | no_buoy_there(Square)
  | too_few_buoys

pub fn is_legal(bay: Bay, buoys: [Square]) -> Bool {
  buoys.size <= bay.buoy_supply
    and buoys.all(buoy => bay.is_anchorage(buoy) and buoys.count(other => other == buoy) == 1)
}

pub type Game {
  pub readonly bay: Bay,
  pub readonly buoys: List<Square> = [],
  earlier_layouts: List<List<Square>> = [],
}
  claim is_legal(@bay, @buoys)
  claim every layout in @earlier_layouts { is_legal(@bay, layout) }

pub fn Game.new(take bay: Bay) -> Game { Game { bay } }

// Why there's no room for another buoy on this square, however many are left.
pub fn obstacle(bay: Bay, buoys: [Square], square: Square) -> Refusal? {
  claim (result is none) == (bay.is_anchorage(square) and not buoys.has(square))

  terrain = bay.terrain.get(square) else return :off_the_chart(square)
  if terrain != :water { return :not_open_water(square, terrain) }
  if not bay.is_anchorage(square) or buoys.has(square) { :occupied(square) } else { none }
}

// Lifts some buoys and then anchors some, as one move.
pub fn Game.move(edit self, lifted: [Square], anchored: [Square]) {
  claim if fails { identical(self, old self) }

  var layout = copy @buoys
  for square in lifted {
    invariant is_legal(@bay, layout)

    _ = layout.remove(layout.find(square) else fail Refusal.no_buoy_there(square))
  }

  for square in anchored {
    invariant is_legal(@bay, layout)

    if obstacle(@bay, layout, square) is some(refusal) { fail refusal }
    if layout.size == @bay.buoy_supply { fail Refusal.too_few_buoys }
    layout.push(square)
  }

  if layout != @buoys { @earlier_layouts.push(replace(edit @buoys, layout)) }
}

// Returns false if there's no move to take back.
pub fn Game.undo(edit self) -> Bool {
  @buoys = @earlier_layouts.pop() else return false
  true
}
