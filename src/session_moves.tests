// Anchoring, lifting and undoing in one bay, and the reasons that are given for a refusal.
import ./helpers { squares }
import ./session { Session, gists, play }

test "a bare square anchors or lifts, and two of them can move a buoy" {
  var session = Session()
  _ = play(edit session, "e4; e4 f4")
  expect session.voyage.here.game.buoys == squares("F4")
  _ = play(edit session, "f4")
  expect session.voyage.here.game.buoys == []
  _ = play(edit session, "anchor e4; move e4 d4; clear; undo")
  expect session.voyage.here.game.buoys == squares("D4")
}

test "a list of squares can have an and in it, as a hint's does" {
  var session = Session()
  expect play(edit session, "bay 2; f4 g4; hint").starts_with("Lift F4 and G4.")
  expect gists(edit session, "Lift F4 and G4; anchor c3, AND d3; c3, d3 and h2; undo") == [
    "Buoys: none anchored, with 2 in the boat.",
    "Buoys: C3 and D3, with 0 in the boat.",
    "Buoys: H2, with 1 in the boat.",
    "Buoys: C3 and D3, with 0 in the boat.",
  ]
}

test "moving a buoy to its own square prints what look would, and leaves nothing to undo" {
  var session = Session()
  view = play(edit session, "bay 2; c3 d3; look")
  expect play(edit session, "move c3 c3") == view
  expect play(edit session, "move d3 to d3") == view
  expect gists(edit session, "move e3 e3; undo; undo") == [
    "You have no buoy at E3.",
    "Buoys: none anchored, with 2 in the boat.",
    "There's no move to take back.",
  ]
}

test "a refusal says why" {
  var session = Session()
  expect play(edit session, "undo") == "There's no move to take back."
  expect play(edit session, "z9") == "Z9 is off the chart."
  expect play(edit session, "f3") == "A buoy needs open water, and F3 is the oyster bed."
  expect play(edit session, "c3") == "There's already a flag at C3."
  expect play(edit session, "lift c3") == "You have no buoy at C3."
  expect play(edit session, "e4; d4").starts_with("There aren't enough buoys")
}

test "an order for more buoys than the bay gives is told the supply" {
  var session = Session()
  expect gists(edit session, "d4 e4; d4; e4; d4 e4; e4 c4 d4; a1 c4") == [
    "This bay gives you only 1 buoy.",
    "Buoys: D4, with 0 in the boat.",
    "There aren't enough buoys left in the boat. Lift one, or move one.",
    "Buoys: E4, with 0 in the boat.",
    "This bay gives you only 1 buoy.",
    "A buoy needs open water, and A1 is dry land.",
  ]
  _ = play(edit session, "bay 2")
  expect gists(edit session, "anchor c3 d3 e3; anchor c3 d3 c3; c3; d3 e3; d3 e3 f3") == [
    "This bay gives you only 2 buoys.",
    "That order names C3 twice.",
    "Buoys: C3, with 1 in the boat.",
    "There aren't enough buoys left in the boat. Lift one, or move one.",
    "This bay gives you only 2 buoys.",
  ]
}

test "a square that's named twice asks for two buoys" {
  var session = Session()
  expect play(edit session, "d4; e4 e4") == "This bay gives you only 1 buoy."
}

test "an order that names a square twice is refused for that reason" {
  var session = Session()
  orders = each("e4; lift e4 e4", "e4; e4 e4", "anchor e4 e4", "e4 e4", "next; anchor e4 d4 e4")
  expect play(edit session, orders) == "That order names E4 twice."
}
