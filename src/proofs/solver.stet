// Lemmas for the claims of the search.
part of solver

proof fn one_more_is_legal(bay: Bay, buoys: [Square], choice: Square, layout: [Square]) {
  require is_legal(bay, buoys),
    buoys.size < bay.buoy_supply,
    bay.is_anchorage(choice),
    not buoys.has(choice)
  require layout == buoys + [choice]
  claim is_legal(bay, layout)
}

// A winning layout that the search could make from `buoys`, by adding up to `spare` candidates.
spec fn is_in_reach(
  bay: Bay,
  win: [Square],
  buoys: [Square],
  candidates: [Square],
  spare: Int,
) -> Bool {
  is_winning(bay, win)
    and keeps(win, buoys)
    and win.size <= buoys.size + spare
    and every buoy in win { buoys.has(buoy) or candidates.has(buoy) }
}

proof fn keeping_takes_room(bay: Bay, win: [Square], buoys: [Square]) {
  require is_legal(bay, buoys), keeps(win, buoys)
  claim buoys.size <= win.size
  claim if buoys.size == win.size { keeps(buoys, win) }

  pigeonhole(buoys, buoy => buoy, win)
}

spec fn gains(bay: Bay, win: [Square], buoys: [Square], square: Square) -> Bool {
  is_ours(bay, win, square) and not is_ours(bay, buoys, square)
}

spec fn has_every_claimant(
  bay: Bay,
  choices: [Square],
  candidates: [Square],
  target: Square,
) -> Bool {
  every square in candidates {
    if would_claim(bay, square, target) { choices.has(square) }
  }
}

spec fn wins_gain_one_of(bay: Bay, buoys: [Square], squares: [Square]) -> Bool {
  every win: List<Square> {
    if is_winning(bay, win) and keeps(win, buoys) {
      any square in squares { gains(bay, win, buoys, square) }
    }
  }
}

proof fn wins_add_only_candidates(bay: Bay, buoys: [Square], candidates: [Square]) {
  require is_legal(bay, buoys)
  require every square: Square {
    if is_safe(bay, square) { buoys.has(square) or candidates.has(square) }
  }

  claim every win: List<Square> {
    if is_solution(bay, win) and keeps(win, buoys) {
      buoys.size <= win.size and every buoy in win { buoys.has(buoy) or candidates.has(buoy) }
    }
  } by {
    keeping_takes_room(bay, win, buoys)
    prove every buoy in win { is_safe(bay, buoy) } by { winning_buoys_are_safe(bay, win, buoy) }
  }
}

proof fn wins_need_a_spare(
  bay: Bay,
  buoys: [Square],
  candidates: [Square],
  spare: Int,
  missing: [Square],
) {
  require is_legal(bay, buoys), wins_gain_one_of(bay, buoys, missing)
  claim every win: List<Square> {
    if is_in_reach(bay, win, buoys, candidates, spare) { spare > 0 }
  } by {
    keeping_takes_room(bay, win, buoys)
  }
}

// A win gains every square that's unclaimed, or if there are none, some square of the gap.
proof fn wins_have_a_choice(
  bay: Bay,
  buoys: [Square],
  candidates: [Square],
  spare: Int,
  unclaimed: [Square],
  gap: [Square],
  choices: [Square],
) {
  require every square in unclaimed { is_required(bay, square) and not is_ours(bay, buoys, square) }
  require if unclaimed.is_empty() {
    wins_gain_one_of(bay, buoys, gap)
      and every square in gap { has_every_claimant(bay, choices, candidates, square) }
  } else {
    any square in unclaimed { has_every_claimant(bay, choices, candidates, square) }
  }

  claim every win: List<Square> {
    if is_in_reach(bay, win, buoys, candidates, spare) {
      any choice in choices { win.has(choice) }
    }
  } by {
    prove every square: Square {
      if gains(bay, win, buoys, square) and has_every_claimant(bay, choices, candidates, square) {
        any choice in choices { win.has(choice) }
      }
    }
  }
}
