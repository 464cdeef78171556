import random
import ./atlas { story }
import ./helpers { named, squares, to_place, unwrapped }
import ./model { Model }
import ./narration { welcome }
import ./prose { paragraph }
import ./uncharted
import ./voyage { is_same_but_for_orders, replayed }
import ./wins { last_bay, win_in }

// Returns the reply to the last of the orders, which have semicolons between them.
fn Session.play(edit self, orders: Str) -> Text {
  var reply = ""
  for order in orders.split(';') { reply = @respond(order) }
  reply
}

// Returns the gist of each reply: its line about the buoys, or all of it if there's no such line.
fn Session.gists(edit self, orders: Str) -> List<Text> {
  var gists = List<Text>()
  for order in orders.split(';') {
    reply = @respond(order)
    gists.push(reply.lines().first_where(line => line.starts_with("Buoys: ")) else reply)
  }

  gists
}

test "a bare square anchors or lifts, and two of them can move a buoy" {
  var session = Session()
  _ = session.play("e4; e4 f4")
  expect session.voyage.here.game.buoys == squares("F4")
  _ = session.play("f4")
  expect session.voyage.here.game.buoys == []
  _ = session.play("anchor e4; move e4 d4; clear; undo")
  expect session.voyage.here.game.buoys == squares("D4")
}

test "a list of squares can have an and in it, as a hint's does" {
  var session = Session()
  expect session.play("bay 2; f4 g4; hint").starts_with("Lift F4 and G4.")
  expect session.gists("Lift F4 and G4; anchor c3, AND d3; c3, d3 and h2; undo") == [
    "Buoys: none anchored, with 2 in the boat.",
    "Buoys: C3 and D3, with 0 in the boat.",
    "Buoys: H2, with 1 in the boat.",
    "Buoys: C3 and D3, with 0 in the boat.",
  ]
}

test "moving a buoy to its own square prints what look would, and leaves nothing to undo" {
  var session = Session()
  view = session.play("bay 2; c3 d3; look")
  expect session.play("move c3 c3") == view
  expect session.play("move d3 to d3") == view
  expect session.gists("move e3 e3; undo; undo") == [
    "You have no buoy at E3.",
    "Buoys: none anchored, with 2 in the boat.",
    "There's no move to take back.",
  ]
}

test "a refusal says why" {
  var session = Session()
  expect session.play("undo") == "There's no move to take back."
  expect session.play("z9") == "Z9 is off the chart."
  expect session.play("f3") == "A buoy needs open water, and F3 is the oyster bed."
  expect session.play("c3") == "There's already a flag at C3."
  expect session.play("lift c3") == "You have no buoy at C3."
  expect session.play("e4; d4").starts_with("There aren't enough buoys")
}

test "an order for more buoys than the bay gives is told the supply" {
  var session = Session()
  expect session.gists("d4 e4; d4; e4; d4 e4; e4 c4 d4; a1 c4") == [
    "This bay gives you only 1 buoy.",
    "Buoys: D4, with 0 in the boat.",
    "There aren't enough buoys left in the boat. Lift one, or move one.",
    "Buoys: E4, with 0 in the boat.",
    "This bay gives you only 1 buoy.",
    "A buoy needs open water, and A1 is dry land.",
  ]
  _ = session.play("bay 2")
  expect session.gists("anchor c3 d3 e3; anchor c3 d3 c3; c3; d3 e3; d3 e3 f3") == [
    "This bay gives you only 2 buoys.",
    "That order names C3 twice.",
    "Buoys: C3, with 1 in the boat.",
    "There aren't enough buoys left in the boat. Lift one, or move one.",
    "This bay gives you only 2 buoys.",
  ]
}

test "a square that's named twice asks for two buoys" {
  var session = Session()
  expect session.play("d4; e4 e4") == "This bay gives you only 1 buoy."
}

test "an order that names a square twice is refused for that reason" {
  var session = Session()
  orders = each("e4; lift e4 e4", "e4; e4 e4", "anchor e4 e4", "e4 e4", "next; anchor e4 d4 e4")
  expect session.play(orders) == "That order names E4 twice."
}

test "questions are answered for the buoys that are out" {
  var session = Session()
  expect session.play("e3; why f3").starts_with("F3 belongs to the Republic of Rowboat.")
  expect session.play("survey i4").ends_with("would claim I4.")
  expect session.play("survey").contains("(*)")
  expect session.voyage.here.game.buoys == squares("E3")
}

test "a hint is vague until it's asked for again" {
  var session = Session()
  expect session.play("hint").contains("from G1 to I3")
  expect session.play("hint") == "The pilot sighs, and points at H3."
  expect session.play("next; hint").starts_with("You can win from here.")
  expect session.play("h2; hint").starts_with("You can win from here.")
}

test "typing lift and a hint's list lifts exactly the buoys that it names" {
  set_time_limit(120s)
  var session = Session(), rng = random.new(each(0..6))
  _ = session.play("bay {each(1..=10)}")
  bay = session.voyage.here.game.bay
  layout = rng.sample(Model.of(bay).open_water(), bay.buoy_supply)
  _ = session.play(layout.map(place => named([place])).join(" "))

  // One hint may be for incidents, and another for a dead end.
  for _ in 0..2 {
    advice = unwrapped(session.play("hint"))
    (_, some(rest)) = advice.cut_text("Lift ") else return
    list = rest.cut('.').0.trim_suffix(", and you can still win")
    lifted = squares(list.replace(",", "").replace(" and ", " "))
    out = session.voyage.here.game.buoys
    _ = session.play("lift {list}")
    expect session.voyage.here.game.buoys == out.filter(buoy => not lifted.has(buoy))
    expect session.voyage.here.game.buoys.size == out.size - lifted.size
  }
}

test "a number leads to its own bay, with nothing left over from the last one" {
  number = each(2, 8, 9, 1000, (1 << 32) + 9, last_bay)
  var session = Session()
  _ = session.play(each("e4; bay {number}", "e4; bay {number - 1}; next"))
  expected = if number <= 8 { story[number - 1] } else { uncharted.discover(number) }
  expect session.voyage.here.game.bay == expected.bay and session.voyage.here.game.buoys == []
  expect session.play("undo") == "There's no move to take back."
}

test "each bay keeps its buoys, their order and its own moves to undo" {
  var session = Session()
  _ = session.play("bay 2; d3; c3")
  expect session.gists("next; undo; g5; bay 2; bay 2; undo; undo; undo; next") == [
    "Buoys: none anchored, with 2 in the boat.",
    "There's no move to take back.",
    "Buoys: G5, with 1 in the boat.",
    "Buoys: D3 and C3, with 0 in the boat.",
    "Buoys: D3 and C3, with 0 in the boat.",
    "Buoys: D3, with 1 in the boat.",
    "Buoys: none anchored, with 2 in the boat.",
    "There's no move to take back.",
    "Buoys: G5, with 1 in the boat.",
  ]
}

test "an invented bay keeps its buoys too" {
  var session = Session()
  _ = session.play("bay 9; k7 f5")  // H7 would complete the win.
  expect session.gists("bay 10; bay 9; h7; bay 8; next; undo; bay 9; undo; quit") == [
    "Buoys: none anchored, with 3 in the boat.",
    "Buoys: K7 and F5, with 1 in the boat.",
    "Buoys: K7, F5 and H7, with 0 in the boat.",
    "Buoys: none anchored, with 5 in the boat.",
    "Buoys: none anchored, with 3 in the boat.",
    "There's no move to take back.",
    "Buoys: K7, F5 and H7, with 0 in the boat.",
    "Buoys: K7 and F5, with 1 in the boat.",
    "The Republic ships its oars, with 1 bay won.",
  ]
}

test "arriving prints the heading, the briefing and what look would, with any recognition" {
  var session = Session()
  heading = "Bay 1: Independence Cove\n{paragraph(story[0].briefing)}\n\n"
  won = session.play(win_in(1))
  expect won.contains("recognized in Independence Cove")
  expect session.play(each("next; bay 1", "bay 1")) == heading + won
  cleared = session.play("clear")
  expect session.play("next; bay 1") == heading + cleared and not cleared.contains("recognized")
  expect session.play("undo") == won
}

test "the first hint after any arrival is vague" {
  var session = Session()
  vague = session.play("bay 2; h2; hint")
  expect session.play("{each("bay 2", "bay 1; next", "next; hint; bay 2")}; hint") == vague
  expect session.play("hint") == "The pilot sighs, and points at E3."
}

test "the edge of the world leaves the last bay as it was" {
  var session = Session()
  before = session.play("bay {last_bay}; b4")
  expect session.play("next") == "This is the edge of the world."
  expect session.play("") == before
}

// Types next, and expects its reply to be `preface` and then what naming the bay would print.
fn Session.expect_next(edit self, number: Int, preface: Str = "") {
  var by_number = copy self
  expect @play("NEXT") == preface + by_number.play("bay {number}")
  expect self == Session { ..by_number, voyage: @voyage }
  expect is_same_but_for_orders(@voyage, by_number.voyage)
}

const past_one = "You sail past 1 bay that you have won.\n\n"
const past_two = "You sail past 2 bays that you have won.\n\n"

test "next passes a bay that's won, and doesn't count the one that it leaves" {
  var session = Session()
  _ = session.play("bay 2; {win_in(2)}; bay 1; {win_in(1)}")
  session.expect_next(3, past_one)
  expect session.play("bay 2").starts_with("Bay 2: ")
  session.expect_next(3)
}

test "next passes a won bay whose buoys were lifted, and stops at an unwon one with buoys out" {
  var session = Session()
  _ = session.play("bay 2; {win_in(2)}; clear; next; {win_in(3)}; next; i4; bay 1; hint")
  session.expect_next(4, past_two)
  expect session.play("hint").starts_with("You can win from here.")
  expect session.gists("look; bay 2; undo") == [
    "Buoys: I4, with 2 in the boat.",
    "Buoys: none anchored, with 2 in the boat.",
    "Buoys: H2 and E3, with 0 in the boat.",
  ]
}

test "next stops between two bays that are won, and can't be undone" {
  var session = Session()
  _ = session.play("bay 2; {win_in(2)}; bay 4; {win_in(4)}; bay 1")
  session.expect_next(3, past_one)
  expect session.play("undo") == "There's no move to take back."
  session.expect_next(5, past_one)
  session.expect_next(6)
}

test "next only goes forward, and passes uncharted bays too" {
  var session = Session()
  _ = session.play("bay 8; {win_in(8)}; next; {win_in(9)}; bay 7")
  session.expect_next(10, past_two)
  _ = session.play("bay 12; {win_in(12)}; bay 11")
  session.expect_next(13, past_one)
}

test "next can reach the last bay, and changes nothing when every bay ahead is won" {
  var session = Session()
  _ = session.play("bay {last_bay - 1}; {win_in(last_bay - 1)}; bay {last_bay - 2}")
  session.expect_next(last_bay, past_one)
  _ = session.play("{win_in(last_bay)}; bay {last_bay - each(0, 1, 2)}; hint")
  before = session
  expect session.play("next") == "This is the edge of the world." and session == before
}

const sail_on_advice = "***\nType next to sail on."
const no_bay_advice = "***\nNo unwon bay lies ahead. Type bays for the list."

test "a win with no unwon bay ahead doesn't say to type next" {
  var session = Session()
  expect session.play("bay {last_bay - 1}; {win_in(last_bay - 1)}").ends_with(sail_on_advice)
  for orders in [
    "bay {last_bay}; {win_in(last_bay)}",
    "look",
    "bay {last_bay - 1}",
    "bay {last_bay - 2}; {win_in(last_bay - 2)}",
    "clear; undo",
  ] {
    expect session.play(orders).ends_with(no_bay_advice)
  }

  expect welcome(replayed(session.voyage.orders)).contains("{no_bay_advice}\n\nWelcome back.")
  expect session.play("bay 1; {win_in(1)}").ends_with(sail_on_advice)
}

test "whatever is printed says to type next just when the bay is won and next would sail" {
  set_time_limit(120s)
  var rng = random.new(each(0..6)), session = Session(), dead_ends = 0
  for _ in 0..120 {
    solution = named(session.voyage.here.puzzle.solution.map(to_place))
    order = match rng.below(8) {
      0..=1 => "bay {last_bay - rng.below(4)}"
      2..=3 => solution
      else => rng.choice(["next", "undo", "clear", "look", "hint", "bays"]) else panic("has items")
    }

    reply = session.respond(order)
    var trial = copy session
    would_sail = trial.respond("next") != "This is the edge of the world."
    for text in [reply, welcome(session.voyage)] {
      is_recognized = text.contains("recognized")
      expect text.lower_ascii().contains("type next") == (is_recognized and would_sail)
      expect text.contains(no_bay_advice) == (is_recognized and not would_sail)
      if is_recognized and not would_sail { dead_ends += 1 }
    }
  }

  expect dead_ends > 0
}

test "help says what next does" {
  var session = Session()
  expect unwrapped(session.play("help"))
    .contains("next sail to the first bay after this one that you haven't won")
}

test "the story can be played to its end" {
  var session = Session()
  for index, puzzle in story {
    reply = session.play(puzzle.solution.map(square => "anchor {square}").join(";"))
    expect reply.contains("recognized in {puzzle.title}")
    expect reply.contains("United Nations") == (index == story.size - 1)
    _ = session.play("next")
  }

  expect session.play("bays").count(", won") == story.size
  expect session.play("bays").ends_with("any number you like.\nYou are in bay 9, Admiral's Cove.")
}

test "a bay stays won when its buoys are moved, or it's left and visited again" {
  var session = Session()
  buoy = win_in(1)
  change = each("move {buoy} b2", "lift {buoy}", "clear", "undo", "next; bay 1; b2")
  reply = session.play("{buoy}; {change}")
  expect not reply.contains("recognized")
  expect session.play("bays")
    .starts_with("1  Independence Cove        1 buoy, won (you are here)\n")
  expect session.play("quit") == "The Republic ships its oars, with 1 bay won."
}

test "an uncharted bay counts as won, but not toward the story" {
  var session = Session()
  for number in 9..=16 {
    solution = uncharted.discover(number).solution.map(square => "{square}").join(" ")
    reply = session.play("bay {number}; {solution}")
    expect reply.contains("recognized") and not reply.contains("United Nations")
  }

  expect session.play("bays").contains("you have won 9, 10, 11, 12, 13, 14, 15 and 16.")
}

test "bays counts the buoys that are out in each charted bay that isn't won" {
  var session = Session()
  _ = session.play("{win_in(1)}; bay 3; g5; clear; bay 4; i4 l5; bay 2; e3")
  expect session.play("bays").lines()[..4] == [
    "1  Independence Cove        1 buoy, won",
    "2  Ferry Narrows            2 buoys, 1 anchored (you are here)",
    "3  Gull Rock                2 buoys",
    "4  Regatta Reach            3 buoys, 2 anchored",
  ]
  expect session.play("bays").ends_with("any number you like.")
}

test "bays lists the uncharted bays that have buoys out and aren't won" {
  var session = Session()
  expect session.play("bay 12; l6; bay 10; bay 9; k7 f5; bays").lines()[9..]
    == ["You have buoys out in bays 9 and 12.", "You are in bay 9, Admiral's Cove."]

  // H7 completes the win in bay 9.
  expect session.play("h7; lift h7; bay 1; bays").lines()[9..]
    == ["Of those, you have won 9.", "You have buoys out in bay 12."]
}

test "a long list of bays with buoys out is wrapped" {
  var session = Session()
  for number in reverse 1001..=1010 {
    _ = session.play("bay {number}")
    _ = session.play("{session.voyage.here.puzzle.solution[0]}")
  }

  expect session.play("bays").lines()[9..11] == [
    "You have buoys out in bays 1001, 1002, 1003, 1004, 1005, 1006, 1007, 1008,",
    "1009 and 1010.",
  ]
}

test "any line gets a reply that fits the terminal" (lines: List<Text>) {
  var session = Session()
  for line in lines {
    reply = session.respond(line)
    expect not reply.is_empty() and reply.lines().all(row => row.char_count() <= 80)
  }
}

type Verb = anchor | lift | move | why | survey | hint | undo | clear | next | bays | help
type Nearby = Int where 0 <= it < 10

test "any run of real orders gets replies that fit the terminal" (
  orders: List<(Verb, Nearby, Nearby)>,
) {
  set_time_limit(120s)
  var session = Session()
  for (verb, column, row) in orders {
    square = Square { column, row }
    operands = match verb {
      :anchor | :lift | :why | :survey => "{square}"
      :move => "{session.voyage.here.game.buoys.first() else square} {square}"
      else => ""
    }

    reply = session.respond("{verb.name} {operands}")
    expect not reply.contains("doesn't know") and reply.lines().all(line => line.char_count() <= 80)
  }
}
