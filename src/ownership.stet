// The nearest-flag rule.
import ./bay { Bay, Flag, Nation }
import ./square { Square }

// One of the nation's flags is strictly nearer than every flag of the other nations.
spec fn is_nearest(nation: Nation, flags: [Flag], square: Square) -> Bool {
  any own in flags {
    own.nation == nation and every other in flags {
      other.nation == nation
        or own.square.squared_distance(square) < other.square.squared_distance(square)
    }
  }
}

// Returns none if nations tie.
fn nearest_nation(flags: [Flag], square: Square) -> Nation? {
  claim every nation: Nation { (result == nation) == is_nearest(nation, flags, square) }

  nearest = try flags.min_by(flag => flag.square.squared_distance(square))
  distance = nearest.square.squared_distance(square)
  is_tied = flags.any(
    flag => flag.nation != nearest.nation and flag.square.squared_distance(square) == distance
  )
  if is_tied { none } else { nearest.nation }
}

pub fn all_flags(bay: Bay, buoys: [Square]) -> List<Flag> {
  claim result.has(Flag { nation: :rowboat, square: bay.rowboat })
  claim every square in buoys { result.has(Flag { nation: :rowboat, square }) }
  claim every flag in bay.neighbors { result.has(flag) }
  claim every flag in result {
    if flag.nation == :rowboat {
      flag.square == bay.rowboat or buoys.has(flag.square)
    } else {
      any neighbor in bay.neighbors { neighbor == flag }
    }
  }

  var flags = ([bay.rowboat] + buoys).map(square => Flag { nation: :rowboat, square })
  for flag in bay.neighbors { flags.push(flag) }
  flags
}

pub fn owner(bay: Bay, buoys: [Square], square: Square) -> Nation? {
  claim every nation: Nation {
    (result == nation) == (bay.is_wet(square) and is_nearest(nation, all_flags(bay, buoys), square))
  }

  claim (result == :rowboat) == is_ours(bay, buoys, square)

  if bay.is_wet(square) { nearest_nation(all_flags(bay, buoys), square) } else { none }
}

// Whether a flag of the Republic at `anchorage` would win `square`. The neighbors never move, so
// this doesn't depend on the Republic's other flags.
pub fn would_claim(bay: Bay, anchorage: Square, square: Square) -> Bool {
  distance = anchorage.squared_distance(square)
  bay.neighbors.all(flag => distance < flag.square.squared_distance(square)) and bay.is_wet(square)
}

pub fn is_ours(bay: Bay, buoys: [Square], square: Square) -> Bool {
  would_claim(bay, bay.rowboat, square) or buoys.any(buoy => would_claim(bay, buoy, square))
}

// The Republic's waters, in reading order.
pub fn territory(bay: Bay, buoys: [Square]) -> List<Square> {
  claim every square: Square { result.has(square) == is_ours(bay, buoys, square) }

  bay.terrain.keys().filter(square => is_ours(bay, buoys, square))
}
