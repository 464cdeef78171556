// Where `bay` and a typed `next` lead, and what each bay keeps meanwhile.
import ./atlas { story }
import ./session { Session, gists, is_same_but_for_orders, play }
import ./uncharted
import ./wins { last_bay, win_in }

test "a number leads to its own bay, with nothing left over from the last one" {
  number = each(2, 8, 9, 1000, (1 << 32) + 9, last_bay)
  var session = Session()
  _ = play(edit session, each("e4; bay {number}", "e4; bay {number - 1}; next"))
  expected = if number <= 8 { story[number - 1] } else { uncharted.discover(number) }
  expect session.voyage.here.game.bay == expected.bay and session.voyage.here.game.buoys == []
  expect play(edit session, "undo") == "There's no move to take back."
}

test "each bay keeps its buoys, their order and its own moves to undo" {
  var session = Session()
  _ = play(edit session, "bay 2; d3; c3")
  expect gists(edit session, "next; undo; g5; bay 2; bay 2; undo; undo; undo; next") == [
    "Buoys: none anchored, with 2 in the boat.",
    "There's no move to take back.",
    "Buoys: G5, with 1 in the boat.",
    "Buoys: D3 and C3, with 0 in the boat.",
    "Buoys: D3 and C3, with 0 in the boat.",
    "Buoys: D3, with 1 in the boat.",
    "Buoys: none anchored, with 2 in the boat.",
    "There's no move to take back.",
    "Buoys: G5, with 1 in the boat.",
  ]
}

test "an invented bay keeps its buoys too" {
  var session = Session()
  _ = play(edit session, "bay 9; k7 f5")  // H7 would complete the win.
  expect gists(edit session, "bay 10; bay 9; h7; bay 8; next; undo; bay 9; undo; quit") == [
    "Buoys: none anchored, with 3 in the boat.",
    "Buoys: K7 and F5, with 1 in the boat.",
    "Buoys: K7, F5 and H7, with 0 in the boat.",
    "Buoys: none anchored, with 5 in the boat.",
    "Buoys: none anchored, with 3 in the boat.",
    "There's no move to take back.",
    "Buoys: K7, F5 and H7, with 0 in the boat.",
    "Buoys: K7 and F5, with 1 in the boat.",
    "The Republic ships its oars, with 1 bay won.",
  ]
}

test "the edge of the world leaves the last bay as it was" {
  var session = Session()
  before = play(edit session, "bay {last_bay}; b4")
  expect play(edit session, "next") == "This is the edge of the world."
  expect play(edit session, "") == before
}

// Types next, and expects its reply to be `preface` and then what naming the bay would print.
fn expect_next(edit session: Session, number: Int, preface: Str = "") {
  var by_number = copy session
  expect play(edit session, "NEXT") == preface + play(edit by_number, "bay {number}")
  expect is_same_but_for_orders(session, by_number)
}

const past_one = "You sail past 1 bay that you have won.\n\n"
const past_two = "You sail past 2 bays that you have won.\n\n"

test "next passes a bay that's won, and doesn't count the one that it leaves" {
  var session = Session()
  _ = play(edit session, "bay 2; {win_in(2)}; bay 1; {win_in(1)}")
  expect_next(edit session, 3, past_one)
  expect play(edit session, "bay 2").starts_with("Bay 2: ")
  expect_next(edit session, 3)
}

test "next passes a won bay whose buoys were lifted, and stops at an unwon one with buoys out" {
  var session = Session()
  _ = play(edit session, "bay 2; {win_in(2)}; clear; next; {win_in(3)}; next; i4; bay 1; hint")
  expect_next(edit session, 4, past_two)
  expect play(edit session, "hint").starts_with("You can win from here.")
  expect gists(edit session, "look; bay 2; undo") == [
    "Buoys: I4, with 2 in the boat.",
    "Buoys: none anchored, with 2 in the boat.",
    "Buoys: H2 and E3, with 0 in the boat.",
  ]
}

test "next stops between two bays that are won, and can't be undone" {
  var session = Session()
  _ = play(edit session, "bay 2; {win_in(2)}; bay 4; {win_in(4)}; bay 1")
  expect_next(edit session, 3, past_one)
  expect play(edit session, "undo") == "There's no move to take back."
  expect_next(edit session, 5, past_one)
  expect_next(edit session, 6)
}

test "next only goes forward, and passes uncharted bays too" {
  var session = Session()
  _ = play(edit session, "bay 8; {win_in(8)}; next; {win_in(9)}; bay 7")
  expect_next(edit session, 10, past_two)
  _ = play(edit session, "bay 12; {win_in(12)}; bay 11")
  expect_next(edit session, 13, past_one)
}

test "next can reach the last bay, and changes nothing when every bay ahead is won" {
  var session = Session()
  _ = play(edit session, "bay {last_bay - 1}; {win_in(last_bay - 1)}; bay {last_bay - 2}")
  expect_next(edit session, last_bay, past_one)
  _ = play(edit session, "{win_in(last_bay)}; bay {last_bay - each(0, 1, 2)}; hint")
  before = session
  expect play(edit session, "next") == "This is the edge of the world." and session == before
}
