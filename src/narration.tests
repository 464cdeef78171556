// What the game says of an arrival, of a win and in reply to `bays`.
import random
import ./helpers { named, to_place }
import ./session { Session, play }
import ./uncharted
import ./voyage { replayed }
import ./wins { last_bay, win_in }

test "arriving prints the heading, the briefing and what look would, with any recognition" {
  var session = Session()
  heading = "Bay 1: Independence Cove\n{paragraph(story[0].briefing)}\n\n"
  won = play(edit session, win_in(1))
  expect won.contains("recognized in Independence Cove")
  expect play(edit session, each("next; bay 1", "bay 1")) == heading + won
  cleared = play(edit session, "clear")
  expect play(edit session, "next; bay 1") == heading + cleared
    and not cleared.contains("recognized")
  expect play(edit session, "undo") == won
}

const sail_on_advice = "***\nType next to sail on."
const no_bay_advice = "***\nNo unwon bay lies ahead. Type bays for the list."

test "a win with no unwon bay ahead doesn't say to type next" {
  var session = Session()
  expect play(edit session, "bay {last_bay - 1}; {win_in(last_bay - 1)}").ends_with(sail_on_advice)
  for orders in [
    "bay {last_bay}; {win_in(last_bay)}",
    "look",
    "bay {last_bay - 1}",
    "bay {last_bay - 2}; {win_in(last_bay - 2)}",
    "clear; undo",
  ] {
    expect play(edit session, orders).ends_with(no_bay_advice)
  }

  expect welcome(replayed(session.voyage.orders)).contains("{no_bay_advice}\n\nWelcome back.")
  expect play(edit session, "bay 1; {win_in(1)}").ends_with(sail_on_advice)
}

test "whatever is printed says to type next just when the bay is won and next would sail" {
  set_time_limit(120s)
  var rng = random.new(each(0..6)), session = Session(), dead_ends = 0
  for _ in 0..120 {
    solution = named(session.voyage.here.puzzle.solution.map(to_place))
    order = match rng.below(8) {
      0..=1 => "bay {last_bay - rng.below(4)}"
      2..=3 => solution
      else => rng.choice(["next", "undo", "clear", "look", "hint", "bays"]) else panic("has items")
    }

    reply = session.respond(order)
    var trial = copy session
    would_sail = trial.respond("next") != "This is the edge of the world."
    for text in [reply, welcome(session.voyage)] {
      is_recognized = text.contains("recognized")
      expect text.lower_ascii().contains("type next") == (is_recognized and would_sail)
      expect text.contains(no_bay_advice) == (is_recognized and not would_sail)
      if is_recognized and not would_sail { dead_ends += 1 }
    }
  }

  expect dead_ends > 0
}

test "the story can be played to its end" {
  var session = Session()
  for index, puzzle in story {
    reply = play(edit session, puzzle.solution.map(square => "anchor {square}").join(";"))
    expect reply.contains("recognized in {puzzle.title}")
    expect reply.contains("United Nations") == (index == story.size - 1)
    _ = play(edit session, "next")
  }

  expect play(edit session, "bays").count(", won") == story.size
  expect play(edit session, "bays")
    .ends_with("any number you like.\nYou are in bay 9, Admiral's Cove.")
}

test "a bay stays won when its buoys are moved, or it's left and visited again" {
  var session = Session()
  buoy = win_in(1)
  change = each("move {buoy} b2", "lift {buoy}", "clear", "undo", "next; bay 1; b2")
  reply = play(edit session, "{buoy}; {change}")
  expect not reply.contains("recognized")
  expect play(edit session, "bays")
    .starts_with("1  Independence Cove        1 buoy, won (you are here)\n")
  expect play(edit session, "quit") == "The Republic ships its oars, with 1 bay won."
}

test "an uncharted bay counts as won, but not toward the story" {
  var session = Session()
  for number in 9..=16 {
    solution = uncharted.discover(number).solution.map(square => "{square}").join(" ")
    reply = play(edit session, "bay {number}; {solution}")
    expect reply.contains("recognized") and not reply.contains("United Nations")
  }

  expect play(edit session, "bays").contains("you have won 9, 10, 11, 12, 13, 14, 15 and 16.")
}

test "bays counts the buoys that are out in each charted bay that isn't won" {
  var session = Session()
  _ = play(edit session, "{win_in(1)}; bay 3; g5; clear; bay 4; i4 l5; bay 2; e3")
  expect play(edit session, "bays").lines()[..4] == [
    "1  Independence Cove        1 buoy, won",
    "2  Ferry Narrows            2 buoys, 1 anchored (you are here)",
    "3  Gull Rock                2 buoys",
    "4  Regatta Reach            3 buoys, 2 anchored",
  ]
  expect play(edit session, "bays").ends_with("any number you like.")
}

test "bays lists the uncharted bays that have buoys out and aren't won" {
  var session = Session()
  expect play(edit session, "bay 12; l6; bay 10; bay 9; k7 f5; bays").lines()[9..]
    == ["You have buoys out in bays 9 and 12.", "You are in bay 9, Admiral's Cove."]

  // H7 completes the win in bay 9.
  expect play(edit session, "h7; lift h7; bay 1; bays").lines()[9..]
    == ["Of those, you have won 9.", "You have buoys out in bay 12."]
}

test "a long list of bays with buoys out is wrapped" {
  var session = Session()
  for number in reverse 1001..=1010 {
    _ = play(edit session, "bay {number}")
    _ = play(edit session, "{session.voyage.here.puzzle.solution[0]}")
  }

  expect play(edit session, "bays").lines()[9..11] == [
    "You have buoys out in bays 1001, 1002, 1003, 1004, 1005, 1006, 1007, 1008,",
    "1009 and 1010.",
  ]
}
