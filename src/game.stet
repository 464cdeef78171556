// The player's buoys in one bay, and the moves that change them.
import ./bay { Bay, Terrain }
import ./square { Square }

pub type Refusal =
  | off_the_chart(Square)
  | not_open_water(Square, Terrain)
  | occupied(Square)
  | no_buoy_there(Square)
  | named_twice(Square)
  | too_few_buoys
  | beyond_supply(supply: Size)

pub fn is_legal(bay: Bay, buoys: [Square]) -> Bool {
  buoys.size <= bay.buoy_supply
    and buoys.all(buoy => bay.is_anchorage(buoy) and buoys.count(other => other == buoy) == 1)
}

pub type Game {
  pub readonly bay: Bay,
  pub readonly buoys: List<Square> = [],
  earlier_layouts: List<List<Square>> = [],
}
  claim is_legal(@bay, @buoys)
  claim every layout in @earlier_layouts { is_legal(@bay, layout) }
  claim every method { identical(@bay, old @bay) }
  // These two don't call is_legal or is_anchorage, so that a slip in either can't go unnoticed.
  claim @buoys.size <= @bay.buoy_supply and @buoys.all_distinct(buoy => buoy)
  claim every buoy in @buoys {
    @bay.terrain.get(buoy) == :water
      and buoy != @bay.rowboat
      and not @bay.neighbors.any(flag => flag.square == buoy)
  }
  // Each move that can be taken back changed which squares hold buoys.
  claim if @earlier_layouts.last() is some(latest) { not same_squares(latest, @buoys) }
  claim every i in 1..@earlier_layouts.size {
    not same_squares(@earlier_layouts[i - 1], @earlier_layouts[i])
  }

spec fn same_squares(one: [Square], other: [Square]) -> Bool {
  one.all(square => other.has(square)) and other.all(square => one.has(square))
}

pub fn Game.new(take bay: Bay) -> Game {
  claim result.buoys.is_empty() and result.earlier_layouts.is_empty()

  Game { bay }
}

// Why there's no room for another buoy on this square, however many are left.
pub fn obstacle(bay: Bay, buoys: [Square], square: Square) -> Refusal? {
  claim (result is none) == (bay.is_anchorage(square) and not buoys.has(square))

  terrain = bay.terrain.get(square) else return :off_the_chart(square)
  if terrain != :water { return :not_open_water(square, terrain) }
  if not bay.is_anchorage(square) or buoys.has(square) { :occupied(square) } else { none }
}

pub spec fn left_after(buoys: [Square], lifted: [Square]) -> [Square] {
  buoys.filter(buoy => not lifted.has(buoy))
}

// A move that puts back just the buoys that it lifts doesn't even change their order.
pub spec fn layout_after(buoys: [Square], lifted: [Square], anchored: [Square]) -> [Square] {
  if same_squares(lifted, anchored) { buoys } else { left_after(buoys, lifted) + anchored }
}

pub spec fn is_fair_move(bay: Bay, buoys: [Square], lifted: [Square], anchored: [Square]) -> Bool {
  lifted.all_distinct(square => square)
    and anchored.all_distinct(square => square)
    and lifted.all(square => buoys.has(square))
    and anchored.all(
      square => bay.is_anchorage(square) and (lifted.has(square) or not buoys.has(square))
    )
    and buoys.size - lifted.size + anchored.size <= bay.buoy_supply
}

// Whether a reason for refusing a move is true of the `buoys` that the player can see, and of the
// order that they gave. It doesn't call is_anchorage, so that can't turn a legal move away
// unnoticed.
spec fn is_true_reason(
  reason: Refusal,
  bay: Bay,
  buoys: [Square],
  lifted: [Square],
  anchored: [Square],
) -> Bool {
  match reason {
    :off_the_chart(square) => anchored.has(square) and not bay.terrain.has(square)
    :not_open_water(square, terrain) =>
      anchored.has(square) and bay.terrain.get(square) == terrain and terrain != :water
    :occupied(square) => anchored.has(square)
      and (square == bay.rowboat
        or bay.neighbors.any(flag => flag.square == square)
        or (buoys.has(square) and not lifted.has(square)))
    :no_buoy_there(square) => lifted.has(square) and not buoys.has(square)
    :named_twice(square) =>
      lifted.count(other => other == square) > 1 or anchored.count(other => other == square) > 1
    // This one advises lifting, so there has to be a buoy to lift, and lifting has to free enough.
    :too_few_buoys => buoys.size - lifted.size + anchored.size > bay.buoy_supply
      and lifted.size < buoys.size
      and anchored.size <= bay.buoy_supply
    :beyond_supply(supply) => supply == bay.buoy_supply and anchored.size > supply
  }
}

// Lifts some buoys and then anchors some, as one move.
pub fn Game.move(edit self, lifted: [Square], anchored: [Square]) {
  claim succeeds == is_fair_move(@bay, old @buoys, lifted, anchored)
  claim if succeeds { @buoys == layout_after(old @buoys, lifted, anchored) }

  claim if fails { identical(self, old self) }
  claim if fails Refusal(reason) { is_true_reason(reason, @bay, old @buoys, lifted, anchored) }
  claim @earlier_layouts
    == if @buoys == old @buoys { old @earlier_layouts } else { old @earlier_layouts + [old @buoys] }

  var layout = copy @buoys
  for done, square in lifted {
    invariant is_legal(@bay, layout)
    invariant is_fair_move(@bay, @buoys, lifted[..done], [])
    invariant layout == left_after(@buoys, lifted[..done])
    invariant layout.size == @buoys.size - done

    if lifted[..done].has(square) { fail Refusal.named_twice(square) }
    at = layout.find(square) else fail Refusal.no_buoy_there(square)
    proof removing_lifts_one(layout, at)
    proof lifts_add_up(@buoys, lifted[..done], square)
    prove lifted[..done] + [square] == lifted[..done + 1]
    _ = layout.remove(at)
  }

  spec kept = layout
  for done, square in anchored {
    invariant is_legal(@bay, layout)
    invariant is_fair_move(@bay, @buoys, lifted, anchored[..done])
    invariant layout == kept + anchored[..done]

    if anchored[..done].has(square) { fail Refusal.named_twice(square) }
    if obstacle(@bay, layout, square) is some(refusal) { fail refusal }
    if layout.size == @bay.buoy_supply {
      if anchored.size > @bay.buoy_supply { fail Refusal.beyond_supply(@bay.buoy_supply) }
      fail Refusal.too_few_buoys
    }

    layout.push(square)
  }

  prove same_squares(layout, @buoys) == same_squares(lifted, anchored)
  if Set.of(layout) != Set.of(@buoys) { @earlier_layouts.push(replace(edit @buoys, layout)) }
}

// Returns false if there's no move to take back.
pub fn Game.undo(edit self) -> Bool {
  claim result == not (old @earlier_layouts).is_empty()
  claim if result { not same_squares(@buoys, old @buoys) }
  claim if result {
    @earlier_layouts + [@buoys] == old @earlier_layouts
  } else {
    identical(self, old self)
  }

  @buoys = @earlier_layouts.pop() else return false
  true
}

proof fn removing_lifts_one(buoys: [Square], at: Int) {
  require 0 <= at < buoys.size, buoys.all_distinct(buoy => buoy)
  claim buoys.without(at) == left_after(buoys, [buoys[at]])
}

proof fn lifts_add_up(buoys: [Square], lifted: [Square], next: Square) {
  claim left_after(left_after(buoys, lifted), [next]) == left_after(buoys, lifted + [next])
}
