// Advice on the next move, which builds on the buoys that the player has already anchored.
part proofs/hint

import ./bay { Bay }
import ./game { is_legal, left_after }
import ./ownership { would_claim }
import ./prose { listed, paragraph }
import ./protests { is_forbidden, is_winning }
import ./solver { can_win_with, complete, is_safe, is_shortest_win, is_solution, keeps }
import ./square { Square }

type Advice =
  | already_won
  | lift_offenders(List<Square>)
  | lift_dead_end(List<Square>)
  | anchor(Square)

spec fn causes_incident(bay: Bay, buoy: Square) -> Bool {
  any square: Square { is_forbidden(bay, square) and would_claim(bay, buoy, square) }
}

spec fn wins_lift_at_least(bay: Bay, buoys: [Square], count: Int) -> Bool {
  every win: List<Square> {
    if is_solution(bay, win) { count <= buoys.count(buoy => not win.has(buoy)) }
  }
}

fn advise(bay: Bay, buoys: [Square]) -> Advice {
  proved require is_legal(bay, buoys), can_win_with(bay, [])
  claim terminates
  claim (result is :already_won) == is_winning(bay, buoys)

  // The player is asked to lift something just when there's no way to win otherwise.
  claim (result is :lift_offenders(_) | :lift_dead_end(_)) == not can_win_with(bay, buoys)

  // The buoys that cause incidents come first, and no harmless one is blamed with them.
  claim (result is :lift_offenders(_)) == any buoy in buoys { causes_incident(bay, buoy) }
  claim if result is :lift_offenders(lifted) {
    every square: Square {
      lifted.has(square) == (buoys.has(square) and causes_incident(bay, square))
    }
  }

  // The way out of a dead end leads to a win, and there's no win that lifts fewer buoys.
  claim if result is :lift_dead_end(lifted) {
    keeps(buoys, lifted) and can_win_with(bay, left_after(buoys, lifted))
  }

  claim if result is :lift_dead_end(lifted) { wins_lift_at_least(bay, buoys, lifted.size) }

  claim if result is :anchor(square) {
    not buoys.has(square) and can_win_with(bay, buoys + [square])
  }

  offenders = offenders_among(bay, buoys)
  if not offenders.is_empty() { return :lift_offenders(offenders) }
  (kept, layout) = nearest_win(bay, buoys)
  if kept.size < buoys.size {
    lifted = buoys.filter(buoy => not kept.has(buoy))
    proof lifting_the_rest(bay, buoys, kept, lifted, layout)
    return :lift_dead_end(lifted)
  }

  if layout.get(kept.size) is some(next) { :anchor(next) } else { :already_won }
}

fn offenders_among(bay: Bay, buoys: [Square]) -> List<Square> {
  proved require is_legal(bay, buoys)
  claim every square: Square {
    result.has(square) == (buoys.has(square) and causes_incident(bay, square))
  }

  claim result.is_empty() or not (is_winning(bay, buoys) or can_win_with(bay, buoys))

  prove every buoy in buoys { is_safe(bay, buoy) == not causes_incident(bay, buoy) }

  buoys.filter(buoy => not is_safe(bay, buoy))
}

// Returns the most buoys that a win can keep, and the shortest win that starts with them.
fn nearest_win(bay: Bay, buoys: [Square]) -> (List<Square>, List<Square>) {
  proved require is_legal(bay, buoys), can_win_with(bay, [])
  claim is_subset(result.0, buoys) and is_shortest_win(bay, result.1, result.0)
  claim (result.0.size == buoys.size) == can_win_with(bay, buoys)
  claim wins_lift_at_least(bay, buoys, buoys.size - result.0.size)

  options = subsets(buoys)
  for tried, kept in options {
    // Every larger subset has already come to nothing.
    invariant every i in 0..tried { not can_win_with(bay, options[i]) }

    proof subset_is_legal(bay, buoys, kept)
    proof no_win_keeps_more(bay, buoys, options, tried)
    if complete(bay, kept) is some(layout) { return (kept, layout) }
  }

  // This is never reached, since one of the options keeps no buoys at all.
  prove false
  panic("a bay that's being played can be won from the start")
}

// Every subset of the squares, from the largest to the smallest.
fn subsets(squares: [Square]) -> List<List<Square>> {
  proved require squares.all_distinct(square => square)
  claim every subset in result { is_subset(subset, squares) }
  claim every other: List<Square> { result.has(shared_with(squares, other)) }
  claim every j in 0..result.size {
    every i in 0..j { result[i].size >= result[j].size }
  }

  var all: List<List<Square>> = [[]]
  for done, square in squares {
    invariant every subset in all { is_subset(subset, squares[..done]) }
    invariant every other: List<Square> { all.has(shared_with(squares[..done], other)) }

    all += all.map(subset => subset + [square])
  }

  all.sorted_by(subset => -subset.size)
}

// The corners of a three-by-three patch that holds a square. Patches are on a fixed grid, since one
// that was centered on the square would give it away.
fn patch_around(bay: Bay, square: Square) -> (Square, Square) {
  column = min(square.column / 3 * 3, bay.width - 3)
  row = min(square.row / 3 * 3, bay.height - 3)
  (Square { column, row }, Square { column: column + 2, row: row + 2 })
}

pub fn give(bay: Bay, buoys: [Square], is_exact: Bool) -> Text {
  proved require is_legal(bay, buoys), can_win_with(bay, [])

  paragraph(match advise(bay, buoys) {
    :already_won => "The bay is won, and the pilot has gone to lunch."
    :lift_offenders(squares) => {
      "Lift {listed(squares)}. A buoy there causes an incident, whatever the others do."
    }
    :lift_dead_end(squares) => {
      culprit = if buoys.size == 1 { "that buoy" } else { "all of those buoys together" }
      "No winning border keeps {culprit}. Lift {listed(squares)}, and you can still win."
    }
    :anchor(square) if is_exact => "The pilot sighs, and points at {square}."
    :anchor(square) => {
      (north_west, south_east) = patch_around(bay, square)
      "You can win from here. The pilot would put a buoy somewhere in the patch from {north_west} to {south_east}. Type hint again for the square."
    }
  })
}
