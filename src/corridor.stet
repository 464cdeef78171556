// Which parts of a territory are connected.
import ./square { Square }

pub fn share_a_side(a: Square, b: Square) -> Bool {
  claim result == ((a.column - b.column).abs() + (a.row - b.row).abs() == 1)

  if a.row == b.row {
    (a.column - b.column).abs() == 1
  } else {
    a.column == b.column and (a.row - b.row).abs() == 1
  }
}

// A boat can row from `start` to `end` in this many steps, each into the territory.
spec fn can_row(steps: Int, territory: [Square], start: Square, end: Square) -> Bool {
  if steps <= 0 { return end == start }
  territory.has(end) and any previous: Square {
    share_a_side(previous, end) and can_row(steps - 1, territory, start, previous)
  }
}

// Unlike a plain Int, this count has no upper limit.
spec data Steps { count: Int }

pub spec fn has_corridor(territory: [Square], start: Square, end: Square) -> Bool {
  any steps: Steps { can_row(steps.count, territory, start, end) }
}

// No step into the territory leads out of `piece`.
spec fn is_closed(piece: [Square], territory: [Square]) -> Bool {
  every inside in piece {
    every next in territory {
      if share_a_side(inside, next) { piece.has(next) }
    }
  }
}

proof fn corridors_stay_inside(piece: [Square], territory: [Square], start: Square, steps: Int) {
  require piece.has(start), is_closed(piece, territory)
  claim every end: Square {
    if can_row(steps, territory, start, end) { piece.has(end) }
  }

  if steps > 0 { corridors_stay_inside(piece, territory, start, steps - 1) }
}

// Returns `start`, and all of the territory that's connected to it.
pub fn piece_around(start: Square, territory: [Square]) -> List<Square> {
  claim every end: Square { result.has(end) == has_corridor(territory, start, end) }

  var piece: List<Square> = [start], explored = 0
  while explored < piece.size {
    decreases (territory.count(square => not piece.has(square)), piece.size - explored)
    invariant every end in piece { has_corridor(territory, start, end) }

    // No step leads out of the piece from an explored square, so in the end the piece is closed.
    invariant every i in 0..explored {
      every next in territory {
        if share_a_side(piece[i], next) { piece.has(next) }
      }
    }

    here = piece[explored]
    found = territory.filter(next => share_a_side(here, next) and not piece.has(next))
    prove every next in found { has_corridor(territory, start, next) } by {
      corridor_extends(territory, start, here, next)
    }

    piece.extend(found)
    explored += 1
  }

  prove every steps: Steps {
    every end: Square {
      if can_row(steps.count, territory, start, end) { piece.has(end) }
    }
  } by {
    corridors_stay_inside(piece, territory, start, steps.count)
  }

  piece
}

proof fn corridor_extends(territory: [Square], start: Square, end: Square, next: Square) {
  require has_corridor(territory, start, end), territory.has(next), share_a_side(end, next)
  claim has_corridor(territory, start, next)

  prove every steps: Steps {
    if can_row(steps.count, territory, start, end) { has_corridor(territory, start, next) }
  } by {
    corridor_exists(Steps { count: max(steps.count, 0) + 1 }, territory, start, next)
  }
}

proof fn corridor_exists(steps: Steps, territory: [Square], start: Square, end: Square) {
  require can_row(steps.count, territory, start, end)
  claim has_corridor(territory, start, end)
}

pub spec fn borders(piece: [Square], square: Square) -> Bool {
  not piece.has(square) and any inside in piece { share_a_side(inside, square) }
}

// If the piece of `territory` around `stray` is cut off, then a corridor to it through any `other`
// territory crosses a square that borders it, and that `territory` doesn't have.
pub proof fn corridor_crosses_gap(
  territory: [Square],
  other: [Square],
  start: Square,
  stray: Square,
  exclave: [Square],
) {
  require territory.has(stray), not has_corridor(territory, start, stray)
  require every square: Square {
    exclave.has(square) == has_corridor(territory, stray, square)
  }

  require has_corridor(other, start, stray)
  claim any square in other { borders(exclave, square) and not territory.has(square) }

  corridor_exists(Steps { count: 0 }, territory, start, start)
  corridor_exists(Steps { count: 0 }, territory, stray, stray)
  prove every steps: Steps {
    every end: Square {
      if can_row(steps.count, territory, stray, end) {
        territory.has(end) and not has_corridor(territory, start, end)
      }
    }
  } by {
    stays_cut_off(territory, start, stray, steps.count)
  }

  prove every inside in exclave {
    territory.has(inside) and not has_corridor(territory, start, inside)
  }

  prove every inside in exclave { not share_a_side(inside, start) } by {
    if share_a_side(inside, start) { corridor_extends(territory, start, start, inside) }
  }

  prove every inside in exclave {
    every next in territory {
      if share_a_side(inside, next) { exclave.has(next) }
    }
  } by {
    corridor_extends(territory, stray, inside, next)
  }

  prove every steps: Steps {
    if can_row(steps.count, other, start, stray) {
      any square in other { borders(exclave, square) }
    }
  } by {
    corridors_enter_by_border(exclave, other, start, steps.count)
  }
}

proof fn stays_cut_off(territory: [Square], start: Square, stray: Square, steps: Int) {
  require territory.has(stray), not has_corridor(territory, start, stray)
  claim every end: Square {
    if can_row(steps, territory, stray, end) {
      territory.has(end) and not has_corridor(territory, start, end)
    }
  }

  if steps > 0 {
    stays_cut_off(territory, start, stray, steps - 1)
    prove every end: Square {
      every previous in territory {
        if has_corridor(territory, start, end) and share_a_side(previous, end) {
          has_corridor(territory, start, previous)
        }
      }
    } by {
      corridor_extends(territory, start, end, previous)
    }
  }
}

proof fn corridors_enter_by_border(
  piece: [Square],
  territory: [Square],
  start: Square,
  steps: Int,
) {
  require not piece.has(start), not borders(piece, start)
  claim every end in piece {
    if can_row(steps, territory, start, end) {
      any square in territory { borders(piece, square) }
    }
  }

  if steps > 0 {
    corridors_enter_by_border(piece, territory, start, steps - 1)
  }
}
