// A bay that's known to be winnable. The player is only offered these.
import ./bay { Bay }
import ./solver
import ./square { Square }

pub type Puzzle {
  pub readonly title: Text,
  pub readonly briefing: Text,
  pub readonly bay: Bay,
  pub readonly solution: List<Square>,
}
  claim solver.is_shortest_win(@bay, @solution, [])

// Returns none if the bay can't be won.
pub fn Puzzle.of(title: Str, briefing: Str, take bay: Bay) -> Puzzle? {
  solution = try solver.complete(bay, [])
  Puzzle { title, briefing, bay, solution }
}

pub fn Puzzle.needs_every_buoy(self) -> Bool {
  claim result == every win: List<Square> {
    if solver.is_solution(@bay, win) { win.size == @bay.buoy_supply }
  }

  @solution.size == @bay.buoy_supply
}
