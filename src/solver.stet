// Searches for winning layouts.
//
// A buoy only ever adds water to the Republic, and what it adds doesn't depend on the others. So a
// buoy that causes an incident is in no winning layout, and the search only tries safe ones.
part proofs/solver

import ./bay { Bay }
import ./corridor { borders, corridor_crosses_gap, has_corridor, piece_around, share_a_side }
import ./game { is_legal }
import ./ownership { is_ours, territory, would_claim }
import ./protests { is_forbidden, is_required, is_winning, protests }
import ./square { Square }

pub spec fn is_solution(bay: Bay, layout: [Square]) -> Bool {
  is_legal(bay, layout) and is_winning(bay, layout)
}

pub spec fn keeps(layout: [Square], buoys: [Square]) -> Bool {
  every buoy in buoys { layout.has(buoy) }
}

// Some legal layout wins, and has all of these buoys in it.
pub spec fn can_win_with(bay: Bay, buoys: [Square]) -> Bool {
  any win: List<Square> { is_solution(bay, win) and keeps(win, buoys) }
}

// The layout is a legal win that starts with these buoys, and none that keeps them is shorter.
pub spec fn is_shortest_win(bay: Bay, layout: [Square], buoys: [Square]) -> Bool {
  is_solution(bay, layout) and buoys.is_prefix_of(layout) and every win: List<Square> {
    if is_solution(bay, win) and keeps(win, buoys) { layout.size <= win.size }
  }
}

// The forbidden squares that a buoy at `anchorage` would claim.
pub fn incidents_from(bay: Bay, anchorage: Square) -> List<Square> {
  claim every square: Square {
    result.has(square) == (is_forbidden(bay, square) and would_claim(bay, anchorage, square))
  }

  bay.squares_with(:forbidden).filter(square => would_claim(bay, anchorage, square))
}

pub fn is_safe(bay: Bay, anchorage: Square) -> Bool {
  bay.is_anchorage(anchorage) and incidents_from(bay, anchorage).is_empty()
}

// Ruling out the squares that aren't safe never costs the player a win.
pub proof fn winning_buoys_are_safe(bay: Bay, buoys: [Square], buoy: Square) {
  require buoys.has(buoy)
  claim if is_solution(bay, buoys) { is_safe(bay, buoy) }
}

// Returns a winning layout that starts with `buoys` and adds as few as it can, or none if the bay
// can't be won without lifting one of them.
pub fn complete(bay: Bay, buoys: [Square]) -> List<Square>? {
  proved require is_legal(bay, buoys)
  claim terminates
  claim (result is not none) == can_win_with(bay, buoys)
  claim if result is some(layout) { is_shortest_win(bay, layout, buoys) }

  so_far = protests(bay, buoys)
  if not so_far.incidents.is_empty() { return none }
  candidates = bay.terrain.keys().filter(square => is_safe(bay, square) and not buoys.has(square))
  proof wins_add_only_candidates(bay, buoys, candidates)
  for spare in 0..bay.buoy_supply - buoys.size + 1 {
    invariant every win: List<Square> {
      if is_solution(bay, win) and keeps(win, buoys) { buoys.size + spare <= win.size }
    }

    if search(bay, buoys, so_far.unclaimed, candidates, spare) is some(layout) { return layout }
  }

  none
}

// Adds up to `spare` of the candidates to `buoys`, which leave the `unclaimed` squares to be won.
fn search(
  bay: Bay,
  buoys: [Square],
  unclaimed: [Square],
  candidates: [Square],
  spare: Int,
) -> List<Square>? {
  proved require is_legal(bay, buoys), 0 <= spare <= bay.buoy_supply - buoys.size
  proved require every square: Square {
    not (is_forbidden(bay, square) and is_ours(bay, buoys, square))
  }

  proved require every square: Square {
    unclaimed.has(square) == (is_required(bay, square) and not is_ours(bay, buoys, square))
  }

  proved require every square in candidates { is_safe(bay, square) and not buoys.has(square) }
  claim if result is some(layout) {
    is_solution(bay, layout) and buoys.is_prefix_of(layout) and layout.size <= buoys.size + spare
  }

  claim if result is none {
    every win: List<Square> { not is_in_reach(bay, win, buoys, candidates, spare) }
  }

  decreases spare

  gap = if unclaimed.is_empty() { gap_around_exclave(bay, buoys) else return buoys } else { [] }
  proof wins_need_a_spare(bay, buoys, candidates, spare, gap + unclaimed)
  if spare == 0 { return none }

  // Every win has one of these choices in it.
  choices = fewest_claimants(bay, candidates, unclaimed) else claimants(bay, candidates, gap)
  proof wins_have_a_choice(bay, buoys, candidates, spare, unclaimed, gap, choices)
  var untried = copy candidates
  for tried, choice in choices {
    invariant every square in untried { candidates.has(square) }

    // No win has a choice that's been tried, so it loses nothing to leave those out from now on.
    invariant every win: List<Square> {
      if is_in_reach(bay, win, buoys, candidates, spare) {
        is_in_reach(bay, win, buoys, untried, spare)
          and every i in 0..tried { not win.has(choices[i]) }
      }
    }

    extended = buoys + [choice]
    proof one_more_is_legal(bay, buoys, choice, extended)
    untried.retain(square => square != choice)
    remaining = unclaimed.filter(square => not would_claim(bay, choice, square))
    if search(bay, extended, remaining, untried, spare - 1) is some(layout) { return layout }
  }

  none
}

// The claimants of whichever target has the fewest, or none if there are no targets.
fn fewest_claimants(bay: Bay, candidates: [Square], targets: [Square]) -> List<Square>? {
  claim (result is none) == targets.is_empty()
  claim if result is some(fewest) {
    keeps(candidates, fewest)
      and any target in targets { has_every_claimant(bay, fewest, candidates, target) }
  }

  targets.map(target => claimants(bay, candidates, [target])).min_by(claiming => claiming.size)
}

fn claimants(bay: Bay, candidates: [Square], targets: [Square]) -> List<Square> {
  claim every square: Square {
    result.has(square)
      == (candidates.has(square) and any target in targets { would_claim(bay, square, target) })
  }

  candidates.filter(candidate => targets.any(target => would_claim(bay, candidate, target)))
}

// The squares that border a cut-off piece of the territory, one of which any corridor to it has to
// cross. Returns none if the territory is connected.
fn gap_around_exclave(bay: Bay, buoys: [Square]) -> List<Square>? {
  claim (result is none) == every square in territory(bay, buoys) {
    has_corridor(territory(bay, buoys), bay.rowboat, square)
  }

  claim if result is some(gap) { wins_gain_one_of(bay, buoys, gap) }

  ours = territory(bay, buoys)
  home_waters = piece_around(bay.rowboat, ours)
  stray = try ours.first_where(square => not home_waters.has(square))
  exclave = piece_around(stray, ours)
  prove every win: List<Square> {
    if is_winning(bay, win) and keeps(win, buoys) {
      any square in territory(bay, win) { borders(exclave, square) and not ours.has(square) }
    }
  } by {
    prove is_ours(bay, win, stray)
    corridor_crosses_gap(ours, territory(bay, win), bay.rowboat, stray, exclave)
  }

  gap = bay.terrain.keys().filter(
    square => exclave.any(inside => share_a_side(inside, square)) and not exclave.has(square)
  )
  prove every square: Square {
    if bay.is_wet(square) and borders(exclave, square) { gap.has(square) }
  }

  gap
}
