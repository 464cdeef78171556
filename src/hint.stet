// Advice on the next move, which builds on the buoys that the player has already anchored.
import ./bay { Bay }
import ./prose { listed, paragraph }
import ./solver { complete, is_safe }
import ./square { Square }

type Advice =
  | already_won
  | lift_offenders(List<Square>)
  | lift_dead_end(List<Square>)
  | anchor(Square)

// The bay has to be winnable.
fn advise(bay: Bay, buoys: [Square]) -> Advice {
  offenders = buoys.filter(buoy => not is_safe(bay, buoy))
  if not offenders.is_empty() { return :lift_offenders(offenders) }
  for kept in subsets(buoys).sorted_by(subset => -subset.size) {
    layout = complete(bay, kept) else continue
    if kept.size < buoys.size {
      return :lift_dead_end(buoys.filter(buoy => not kept.has(buoy)))
    }

    return if layout.get(kept.size) is some(next) { :anchor(next) } else { :already_won }
  }

  panic("a bay that's being played can be won from the start")
}

fn subsets(squares: [Square]) -> List<List<Square>> {
  var all: List<List<Square>> = [[]]
  for square in squares { all += all.map(subset => subset + [square]) }
  all
}

// The corners of a three-by-three patch that holds a square. Patches are on a fixed grid, since one
// that was centered on the square would give it away.
fn patch_around(bay: Bay, square: Square) -> (Square, Square) {
  column = min(square.column / 3 * 3, bay.width - 3)
  row = min(square.row / 3 * 3, bay.height - 3)
  (Square { column, row }, Square { column: column + 2, row: row + 2 })
}

pub fn give(bay: Bay, buoys: [Square], is_exact: Bool) -> Text {
  paragraph(match advise(bay, buoys) {
    :already_won => "The bay is won, and the pilot has gone to lunch."
    :lift_offenders(squares) => {
      "Lift {listed(squares)}. A buoy there causes an incident, whatever the others do."
    }
    :lift_dead_end(squares) => {
      culprit = if buoys.size == 1 { "that buoy" } else { "all of those buoys together" }
      "No winning border keeps {culprit}. Lift {listed(squares)}, and you can still win."
    }
    :anchor(square) if is_exact => "The pilot sighs, and points at {square}."
    :anchor(square) => {
      (north_west, south_east) = patch_around(bay, square)
      "You can win from here. The pilot would put a buoy somewhere in the patch from {north_west} to {south_east}. Type hint again for the square."
    }
  })
}
