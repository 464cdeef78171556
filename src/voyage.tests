import ./narration { welcome }
import ./session { Session }
import ./wins { last_bay, win_in }

pub fn replayed(orders: [Text]) -> Voyage {
  var voyage = Voyage()
  for order in orders { voyage.replay(order) }
  voyage
}

pub fn is_same_but_for_orders(one: Voyage, other: Voyage) -> Bool {
  one == Voyage { ..other, orders: one.orders }
}

test "just the orders that change a layout or the current bay are kept for the log" {
  var session = Session()
  orders = "undo;clear;bay 1;a1;E4;move e4 e4;;hint;why f3;oops;next;bay 2;bay 1;undo;q"
  for order in orders.split(';') { _ = session.respond(order) }
  expect session.voyage.orders == ["E4", "next", "bay 1", "undo"]
}

test "an order that changes nothing can be replayed, and is welcomed back" {
  voyage = replayed([each("clear", "bay 1")])
  expect welcome(voyage)
    .ends_with("Welcome back. The log shows 0 bays won. Type bays for the list.")
}

test "a next can be replayed when every bay ahead is won" {
  voyage = replayed(["bay {last_bay}", win_in(last_bay), "bay {last_bay - 1}", "next"])
  expect voyage.number == last_bay and voyage.bays_won.has(last_bay)
}

test "a line that neither moves buoys nor sails can't be replayed" {
  line = each("", ",", "look", "survey", "why f3", "hint", "bays", "help", "quit", "save a", "won")
  expect replayed([line]) fails Objection {
    reason: "A log holds only orders that move buoys or sail.",
  }
}

test "an order that play would refuse can't be replayed, for the same reason" {
  order = each("undo", "a1", "lift e4", "e4 e4", "next")
  var voyage = replayed(["bay {last_bay}"]), session = Session(voyage)
  reply = session.respond(order)
  expect voyage.replay(order) fails Objection(objection) and objection.reason == reply
}
