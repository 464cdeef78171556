// Lemmas for the claims of the hints.
part of hint

spec fn is_subset(subset: [Square], squares: [Square]) -> Bool {
  subset.all_distinct(square => square)
    and keeps(squares, subset)
    and (subset.size < squares.size or subset == squares)
}

spec fn shared_with(squares: [Square], other: [Square]) -> [Square] {
  squares.filter(square => other.has(square))
}

proof fn subset_is_legal(bay: Bay, buoys: [Square], kept: [Square]) {
  require is_legal(bay, buoys), is_subset(kept, buoys)
  claim is_legal(bay, kept)
}

proof fn lifting_the_rest(
  bay: Bay,
  buoys: [Square],
  kept: [Square],
  lifted: [Square],
  layout: List<Square>,
) {
  require is_subset(kept, buoys),
    lifted == left_after(buoys, kept),
    is_shortest_win(bay, layout, kept)
  claim keeps(buoys, lifted) and can_win_with(bay, left_after(buoys, lifted))
  claim lifted.size <= buoys.size - kept.size

  pigeonhole(kept, buoy => buoy, shared_with(buoys, kept))
  prove keeps(layout, left_after(buoys, lifted))
}

// What a win keeps of the buoys is one of the options, and can't be among those that came to
// nothing.
proof fn no_win_keeps_more(bay: Bay, buoys: [Square], options: [List<Square>], tried: Int) {
  require 0 <= tried < options.size
  require every other: List<Square> { options.has(shared_with(buoys, other)) }
  require every i in 0..tried { not can_win_with(bay, options[i]) }
  require every i in tried..options.size { options[i].size <= options[tried].size }
  claim wins_lift_at_least(bay, buoys, buoys.size - options[tried].size)

  prove every win: List<Square> {
    if is_solution(bay, win) {
      buoys.size - options[tried].size <= buoys.count(buoy => not win.has(buoy))
    }
  }
}
