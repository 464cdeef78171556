// Judges a layout of buoys. The Republic wins when nobody has anything left to protest.
import ./bay { Bay }
import ./corridor { has_corridor, piece_around }
import ./ownership { is_ours, territory }
import ./square { Square }

pub data Protests {
  incidents: List<Square>,  // forbidden, but claimed
  unclaimed: List<Square>,  // required, but not claimed
  cut_off: List<Square>,    // claimed, but with no corridor to the rowboat
}

pub fn Protests.is_empty(self) -> Bool {
  @incidents.is_empty() and @unclaimed.is_empty() and @cut_off.is_empty()
}

// These two name the terrains themselves, so that the claims also check Terrain's table.
pub spec fn is_required(bay: Bay, square: Square) -> Bool {
  bay.terrain.get(square) == :oysters or bay.terrain.get(square) == :sea_gate
}

pub spec fn is_forbidden(bay: Bay, square: Square) -> Bool {
  bay.terrain.get(square) == :ferry_lane or bay.terrain.get(square) == :jetty
}

pub fn protests(bay: Bay, buoys: [Square]) -> Protests {
  claim every square: Square {
    result.incidents.has(square) == (is_forbidden(bay, square) and is_ours(bay, buoys, square))
  }

  claim every square: Square {
    result.unclaimed.has(square) == (is_required(bay, square) and not is_ours(bay, buoys, square))
  }

  claim every square: Square {
    result.cut_off.has(square)
      == (is_ours(bay, buoys, square)
        and not has_corridor(territory(bay, buoys), bay.rowboat, square))
  }

  ours = territory(bay, buoys)
  home_waters = piece_around(bay.rowboat, ours)
  Protests {
    incidents: bay.squares_with(:forbidden).filter(square => ours.has(square)),
    unclaimed: bay.squares_with(:required).filter(square => not ours.has(square)),
    cut_off: ours.filter(square => not home_waters.has(square)),
  }
}

pub spec fn is_winning(bay: Bay, buoys: [Square]) -> Bool {
  every square: Square {
    if is_ours(bay, buoys, square) {
      not is_forbidden(bay, square) and has_corridor(territory(bay, buoys), bay.rowboat, square)
    } else {
      not is_required(bay, square)
    }
  }
}

pub fn wins(bay: Bay, buoys: [Square]) -> Bool {
  claim result == is_winning(bay, buoys)

  protests(bay, buoys).is_empty()
}
