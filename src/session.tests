// Helpers for the tests that play a session, and the tests of any order. The session_*.tests files
// each have one subject, narration.tests has wins and `bays`, and voyage.tests has replay.
import ./helpers { squares }

// Returns the reply to the last of the orders, which have semicolons between them.
pub fn play(edit session: Session, orders: Str) -> Text {
  var reply = ""
  for order in orders.split(';') { reply = session.respond(order) }
  reply
}

// Returns the gist of each reply: its line about the buoys, or all of it if there's no such line.
pub fn gists(edit session: Session, orders: Str) -> List<Text> {
  var gists = List<Text>()
  for order in orders.split(';') {
    reply = session.respond(order)
    gists.push(reply.lines().first_where(line => line.starts_with("Buoys: ")) else reply)
  }

  gists
}

pub fn is_same_but_for_orders(one: Session, other: Session) -> Bool {
  one == Session { ..other, voyage: one.voyage }
    and voyage.is_same_but_for_orders(one.voyage, other.voyage)
}

test "questions are answered for the buoys that are out" {
  var session = Session()
  expect play(edit session, "e3; why f3").starts_with("F3 belongs to the Republic of Rowboat.")
  expect play(edit session, "survey i4").ends_with("would claim I4.")
  expect play(edit session, "survey").contains("(*)")
  expect session.voyage.here.game.buoys == squares("E3")
}

test "any line gets a reply that fits the terminal" (lines: List<Text>) {
  var session = Session()
  for line in lines {
    reply = session.respond(line)
    expect not reply.is_empty() and reply.lines().all(row => row.char_count() <= 80)
  }
}

type Verb = anchor | lift | move | why | survey | hint | undo | clear | next | bays | help
type Nearby = Int where 0 <= it < 10

test "any run of real orders gets replies that fit the terminal" (
  orders: List<(Verb, Nearby, Nearby)>,
) {
  set_time_limit(120s)
  var session = Session()
  for (verb, column, row) in orders {
    square = Square { column, row }
    operands = match verb {
      :anchor | :lift | :why | :survey => "{square}"
      :move => "{session.voyage.here.game.buoys.first() else square} {square}"
      else => ""
    }

    reply = session.respond("{verb.name} {operands}")
    expect not reply.contains("doesn't know") and reply.lines().all(line => line.char_count() <= 80)
  }
}
