// Searches for winning layouts.
//
// A buoy only ever adds water to the Republic, and what it adds doesn't depend on the others. So a
// buoy that causes an incident is in no winning layout, and the search only tries safe ones.
import ./bay { Bay }
import ./corridor { has_corridor, piece_around, share_a_side }
import ./game { is_legal }
import ./ownership { is_ours, territory, would_claim }
import ./protests { is_forbidden, is_required, is_winning, protests }
import ./square { Square }

pub spec fn is_solution(bay: Bay, layout: [Square]) -> Bool {
  is_legal(bay, layout) and is_winning(bay, layout)
}

// The forbidden squares that a buoy at `anchorage` would claim.
pub fn incidents_from(bay: Bay, anchorage: Square) -> List<Square> {
  claim every square: Square {
    result.has(square) == (is_forbidden(bay, square) and would_claim(bay, anchorage, square))
  }

  bay.squares_with(:forbidden).filter(square => would_claim(bay, anchorage, square))
}

pub fn is_safe(bay: Bay, anchorage: Square) -> Bool {
  bay.is_anchorage(anchorage) and incidents_from(bay, anchorage).is_empty()
}

// Ruling out the squares that aren't safe never costs the player a win.
pub proof fn winning_buoys_are_safe(bay: Bay, buoys: [Square], buoy: Square) {
  require buoys.has(buoy)
  claim if is_solution(bay, buoys) { is_safe(bay, buoy) }
}

// Returns a winning layout that starts with `buoys` and adds as few as it can, or none if the bay
// can't be won without lifting one of them.
pub fn complete(bay: Bay, buoys: [Square]) -> List<Square>? {
  require is_legal(bay, buoys)
  claim if result is some(layout) { is_solution(bay, layout) and buoys.is_prefix_of(layout) }

  so_far = protests(bay, buoys)
  if not so_far.incidents.is_empty() { return none }
  candidates = bay.terrain.keys().filter(square => is_safe(bay, square) and not buoys.has(square))
  for spare in 0..=bay.buoy_supply - buoys.size {
    if search(bay, buoys, so_far.unclaimed, candidates, spare) is some(layout) { return layout }
  }

  none
}

// Adds up to `spare` of the candidates to `buoys`, which leave the `unclaimed` squares to be won.
fn search(
  bay: Bay,
  buoys: [Square],
  unclaimed: [Square],
  candidates: [Square],
  spare: Int,
) -> List<Square>? {
  proved require is_legal(bay, buoys), 0 <= spare <= bay.buoy_supply - buoys.size
  proved require every square: Square {
    not (is_forbidden(bay, square) and is_ours(bay, buoys, square))
  }

  proved require every square: Square {
    unclaimed.has(square) == (is_required(bay, square) and not is_ours(bay, buoys, square))
  }

  proved require every square in candidates { is_safe(bay, square) and not buoys.has(square) }
  claim if result is some(layout) {
    is_solution(bay, layout) and buoys.is_prefix_of(layout) and layout.size <= buoys.size + spare
  }

  gap = if unclaimed.is_empty() { gap_around_exclave(bay, buoys) else return buoys } else { [] }
  if spare == 0 { return none }

  // Every win has one of these choices in it.
  choices = unclaimed
      .map(square => claimants(bay, candidates, [square]))
      .min_by(claiming => claiming.size)
    else claimants(bay, candidates, gap)

  prove every choice in choices { candidates.has(choice) }
  var untried = copy candidates
  for choice in choices {
    invariant every square in untried { candidates.has(square) }

    extended = buoys + [choice]
    proof one_more_is_legal(bay, buoys, choice, extended)
    untried.retain(square => square != choice)
    remaining = unclaimed.filter(square => not would_claim(bay, choice, square))
    if search(bay, extended, remaining, untried, spare - 1) is some(layout) { return layout }
  }

  none
}

fn claimants(bay: Bay, candidates: [Square], targets: [Square]) -> List<Square> {
  claim every square: Square {
    result.has(square)
      == (candidates.has(square) and any target in targets { would_claim(bay, square, target) })
  }

  candidates.filter(candidate => targets.any(target => would_claim(bay, candidate, target)))
}

// The squares that border a cut-off piece of the territory, one of which any corridor to it has to
// cross. Returns none if the territory is connected.
fn gap_around_exclave(bay: Bay, buoys: [Square]) -> List<Square>? {
  claim (result is none) == every square in territory(bay, buoys) {
    has_corridor(territory(bay, buoys), bay.rowboat, square)
  }

  ours = territory(bay, buoys)
  home_waters = piece_around(bay.rowboat, ours)
  exclave = piece_around(try ours.first_where(square => not home_waters.has(square)), ours)
  bay.terrain.keys().filter(
    square => exclave.any(inside => share_a_side(inside, square)) and not exclave.has(square)
  )
}

proof fn one_more_is_legal(bay: Bay, buoys: [Square], choice: Square, layout: [Square]) {
  require is_legal(bay, buoys),
    buoys.size < bay.buoy_supply,
    bay.is_anchorage(choice),
    not buoys.has(choice)
  require layout == buoys + [choice]
  claim is_legal(bay, layout)
}
