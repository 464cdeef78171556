// Known wins, for the tests that need a bay to be won.
import ./session { Session }

pub const last_bay = Int.max_value()

const wins: List<(Int, Text)> = [
  (1, "h3"),
  (2, "h2 e3"),
  (3, "j3 g5"),
  (4, "i4 l5 e3"),
  (8, "n3 g6 h2 k3 g3"),
  (9, "k7 f5 h7"),
  (12, "l6 c5 i4 f3"),
  (last_bay - 2, "i6 e5 k7"),
  (last_bay - 1, "l7 g6 e5 i6"),
  (last_bay, "k5 e2 e5"),
]

// The order that wins this bay, if no buoys are out.
pub fn win_in(number: Int) -> Text {
  wins.first_where(win => win.0 == number)?.1 else panic("that bay's win is listed")
}

test "each of these wins its bay" {
  for (number, order) in wins {
    var session = Session()
    _ = session.respond("bay {number}")
    expect session.respond(order).contains("The Republic is recognized")
  }
}
