import random
import ./atlas { story }
import ./helpers { named, squares, to_place, unwrapped }
import ./narration { welcome }
import ./prose { paragraph }
import ./uncharted
import ./voyage { replayed }
import ./wins { last_bay, win_in }

// Returns the reply to the last of the orders, which have semicolons between them.
pub fn play(edit session: Session, orders: Str) -> Text {
  var reply = ""
  for order in orders.split(';') { reply = session.respond(order) }
  reply
}

// Returns the gist of each reply: its line about the buoys, or all of it if there's no such line.
pub fn gists(edit session: Session, orders: Str) -> List<Text> {
  var gists = List<Text>()
  for order in orders.split(';') {
    reply = session.respond(order)
    gists.push(reply.lines().first_where(line => line.starts_with("Buoys: ")) else reply)
  }

  gists
}

pub fn is_same_but_for_orders(one: Session, other: Session) -> Bool {
  one == Session { ..other, voyage: one.voyage }
    and voyage.is_same_but_for_orders(one.voyage, other.voyage)
}

test "questions are answered for the buoys that are out" {
  var session = Session()
  expect play(edit session, "e3; why f3").starts_with("F3 belongs to the Republic of Rowboat.")
  expect play(edit session, "survey i4").ends_with("would claim I4.")
  expect play(edit session, "survey").contains("(*)")
  expect session.voyage.here.game.buoys == squares("E3")
}

test "a number leads to its own bay, with nothing left over from the last one" {
  number = each(2, 8, 9, 1000, (1 << 32) + 9, last_bay)
  var session = Session()
  _ = play(edit session, each("e4; bay {number}", "e4; bay {number - 1}; next"))
  expected = if number <= 8 { story[number - 1] } else { uncharted.discover(number) }
  expect session.voyage.here.game.bay == expected.bay and session.voyage.here.game.buoys == []
  expect play(edit session, "undo") == "There's no move to take back."
}

test "each bay keeps its buoys, their order and its own moves to undo" {
  var session = Session()
  _ = play(edit session, "bay 2; d3; c3")
  expect gists(edit session, "next; undo; g5; bay 2; bay 2; undo; undo; undo; next") == [
    "Buoys: none anchored, with 2 in the boat.",
    "There's no move to take back.",
    "Buoys: G5, with 1 in the boat.",
    "Buoys: D3 and C3, with 0 in the boat.",
    "Buoys: D3 and C3, with 0 in the boat.",
    "Buoys: D3, with 1 in the boat.",
    "Buoys: none anchored, with 2 in the boat.",
    "There's no move to take back.",
    "Buoys: G5, with 1 in the boat.",
  ]
}

test "an invented bay keeps its buoys too" {
  var session = Session()
  _ = play(edit session, "bay 9; k7 f5")  // H7 would complete the win.
  expect gists(edit session, "bay 10; bay 9; h7; bay 8; next; undo; bay 9; undo; quit") == [
    "Buoys: none anchored, with 3 in the boat.",
    "Buoys: K7 and F5, with 1 in the boat.",
    "Buoys: K7, F5 and H7, with 0 in the boat.",
    "Buoys: none anchored, with 5 in the boat.",
    "Buoys: none anchored, with 3 in the boat.",
    "There's no move to take back.",
    "Buoys: K7, F5 and H7, with 0 in the boat.",
    "Buoys: K7 and F5, with 1 in the boat.",
    "The Republic ships its oars, with 1 bay won.",
  ]
}

test "arriving prints the heading, the briefing and what look would, with any recognition" {
  var session = Session()
  heading = "Bay 1: Independence Cove\n{paragraph(story[0].briefing)}\n\n"
  won = play(edit session, win_in(1))
  expect won.contains("recognized in Independence Cove")
  expect play(edit session, each("next; bay 1", "bay 1")) == heading + won
  cleared = play(edit session, "clear")
  expect play(edit session, "next; bay 1") == heading + cleared
    and not cleared.contains("recognized")
  expect play(edit session, "undo") == won
}

test "the edge of the world leaves the last bay as it was" {
  var session = Session()
  before = play(edit session, "bay {last_bay}; b4")
  expect play(edit session, "next") == "This is the edge of the world."
  expect play(edit session, "") == before
}

// Types next, and expects its reply to be `preface` and then what naming the bay would print.
fn expect_next(edit session: Session, number: Int, preface: Str = "") {
  var by_number = copy session
  expect play(edit session, "NEXT") == preface + play(edit by_number, "bay {number}")
  expect is_same_but_for_orders(session, by_number)
}

const past_one = "You sail past 1 bay that you have won.\n\n"
const past_two = "You sail past 2 bays that you have won.\n\n"

test "next passes a bay that's won, and doesn't count the one that it leaves" {
  var session = Session()
  _ = play(edit session, "bay 2; {win_in(2)}; bay 1; {win_in(1)}")
  expect_next(edit session, 3, past_one)
  expect play(edit session, "bay 2").starts_with("Bay 2: ")
  expect_next(edit session, 3)
}

test "next passes a won bay whose buoys were lifted, and stops at an unwon one with buoys out" {
  var session = Session()
  _ = play(edit session, "bay 2; {win_in(2)}; clear; next; {win_in(3)}; next; i4; bay 1; hint")
  expect_next(edit session, 4, past_two)
  expect play(edit session, "hint").starts_with("You can win from here.")
  expect gists(edit session, "look; bay 2; undo") == [
    "Buoys: I4, with 2 in the boat.",
    "Buoys: none anchored, with 2 in the boat.",
    "Buoys: H2 and E3, with 0 in the boat.",
  ]
}

test "next stops between two bays that are won, and can't be undone" {
  var session = Session()
  _ = play(edit session, "bay 2; {win_in(2)}; bay 4; {win_in(4)}; bay 1")
  expect_next(edit session, 3, past_one)
  expect play(edit session, "undo") == "There's no move to take back."
  expect_next(edit session, 5, past_one)
  expect_next(edit session, 6)
}

test "next only goes forward, and passes uncharted bays too" {
  var session = Session()
  _ = play(edit session, "bay 8; {win_in(8)}; next; {win_in(9)}; bay 7")
  expect_next(edit session, 10, past_two)
  _ = play(edit session, "bay 12; {win_in(12)}; bay 11")
  expect_next(edit session, 13, past_one)
}

test "next can reach the last bay, and changes nothing when every bay ahead is won" {
  var session = Session()
  _ = play(edit session, "bay {last_bay - 1}; {win_in(last_bay - 1)}; bay {last_bay - 2}")
  expect_next(edit session, last_bay, past_one)
  _ = play(edit session, "{win_in(last_bay)}; bay {last_bay - each(0, 1, 2)}; hint")
  before = session
  expect play(edit session, "next") == "This is the edge of the world." and session == before
}

const sail_on_advice = "***\nType next to sail on."
const no_bay_advice = "***\nNo unwon bay lies ahead. Type bays for the list."

test "a win with no unwon bay ahead doesn't say to type next" {
  var session = Session()
  expect play(edit session, "bay {last_bay - 1}; {win_in(last_bay - 1)}").ends_with(sail_on_advice)
  for orders in [
    "bay {last_bay}; {win_in(last_bay)}",
    "look",
    "bay {last_bay - 1}",
    "bay {last_bay - 2}; {win_in(last_bay - 2)}",
    "clear; undo",
  ] {
    expect play(edit session, orders).ends_with(no_bay_advice)
  }

  expect welcome(replayed(session.voyage.orders)).contains("{no_bay_advice}\n\nWelcome back.")
  expect play(edit session, "bay 1; {win_in(1)}").ends_with(sail_on_advice)
}

test "whatever is printed says to type next just when the bay is won and next would sail" {
  set_time_limit(120s)
  var rng = random.new(each(0..6)), session = Session(), dead_ends = 0
  for _ in 0..120 {
    solution = named(session.voyage.here.puzzle.solution.map(to_place))
    order = match rng.below(8) {
      0..=1 => "bay {last_bay - rng.below(4)}"
      2..=3 => solution
      else => rng.choice(["next", "undo", "clear", "look", "hint", "bays"]) else panic("has items")
    }

    reply = session.respond(order)
    var trial = copy session
    would_sail = trial.respond("next") != "This is the edge of the world."
    for text in [reply, welcome(session.voyage)] {
      is_recognized = text.contains("recognized")
      expect text.lower_ascii().contains("type next") == (is_recognized and would_sail)
      expect text.contains(no_bay_advice) == (is_recognized and not would_sail)
      if is_recognized and not would_sail { dead_ends += 1 }
    }
  }

  expect dead_ends > 0
}

test "help says what next does" {
  var session = Session()
  expect unwrapped(play(edit session, "help"))
    .contains("next sail to the first bay after this one that you haven't won")
}

test "the story can be played to its end" {
  var session = Session()
  for index, puzzle in story {
    reply = play(edit session, puzzle.solution.map(square => "anchor {square}").join(";"))
    expect reply.contains("recognized in {puzzle.title}")
    expect reply.contains("United Nations") == (index == story.size - 1)
    _ = play(edit session, "next")
  }

  expect play(edit session, "bays").count(", won") == story.size
  expect play(edit session, "bays")
    .ends_with("any number you like.\nYou are in bay 9, Admiral's Cove.")
}

test "a bay stays won when its buoys are moved, or it's left and visited again" {
  var session = Session()
  buoy = win_in(1)
  change = each("move {buoy} b2", "lift {buoy}", "clear", "undo", "next; bay 1; b2")
  reply = play(edit session, "{buoy}; {change}")
  expect not reply.contains("recognized")
  expect play(edit session, "bays")
    .starts_with("1  Independence Cove        1 buoy, won (you are here)\n")
  expect play(edit session, "quit") == "The Republic ships its oars, with 1 bay won."
}

test "an uncharted bay counts as won, but not toward the story" {
  var session = Session()
  for number in 9..=16 {
    solution = uncharted.discover(number).solution.map(square => "{square}").join(" ")
    reply = play(edit session, "bay {number}; {solution}")
    expect reply.contains("recognized") and not reply.contains("United Nations")
  }

  expect play(edit session, "bays").contains("you have won 9, 10, 11, 12, 13, 14, 15 and 16.")
}

test "bays counts the buoys that are out in each charted bay that isn't won" {
  var session = Session()
  _ = play(edit session, "{win_in(1)}; bay 3; g5; clear; bay 4; i4 l5; bay 2; e3")
  expect play(edit session, "bays").lines()[..4] == [
    "1  Independence Cove        1 buoy, won",
    "2  Ferry Narrows            2 buoys, 1 anchored (you are here)",
    "3  Gull Rock                2 buoys",
    "4  Regatta Reach            3 buoys, 2 anchored",
  ]
  expect play(edit session, "bays").ends_with("any number you like.")
}

test "bays lists the uncharted bays that have buoys out and aren't won" {
  var session = Session()
  expect play(edit session, "bay 12; l6; bay 10; bay 9; k7 f5; bays").lines()[9..]
    == ["You have buoys out in bays 9 and 12.", "You are in bay 9, Admiral's Cove."]

  // H7 completes the win in bay 9.
  expect play(edit session, "h7; lift h7; bay 1; bays").lines()[9..]
    == ["Of those, you have won 9.", "You have buoys out in bay 12."]
}

test "a long list of bays with buoys out is wrapped" {
  var session = Session()
  for number in reverse 1001..=1010 {
    _ = play(edit session, "bay {number}")
    _ = play(edit session, "{session.voyage.here.puzzle.solution[0]}")
  }

  expect play(edit session, "bays").lines()[9..11] == [
    "You have buoys out in bays 1001, 1002, 1003, 1004, 1005, 1006, 1007, 1008,",
    "1009 and 1010.",
  ]
}

test "any line gets a reply that fits the terminal" (lines: List<Text>) {
  var session = Session()
  for line in lines {
    reply = session.respond(line)
    expect not reply.is_empty() and reply.lines().all(row => row.char_count() <= 80)
  }
}

type Verb = anchor | lift | move | why | survey | hint | undo | clear | next | bays | help
type Nearby = Int where 0 <= it < 10

test "any run of real orders gets replies that fit the terminal" (
  orders: List<(Verb, Nearby, Nearby)>,
) {
  set_time_limit(120s)
  var session = Session()
  for (verb, column, row) in orders {
    square = Square { column, row }
    operands = match verb {
      :anchor | :lift | :why | :survey => "{square}"
      :move => "{session.voyage.here.game.buoys.first() else square} {square}"
      else => ""
    }

    reply = session.respond("{verb.name} {operands}")
    expect not reply.contains("doesn't know") and reply.lines().all(line => line.char_count() <= 80)
  }
}
