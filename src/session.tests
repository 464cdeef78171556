import ./helpers { squares }

// Returns the reply to the last of the orders, which have semicolons between them.
fn Session.play(edit self, orders: Str) -> Text {
  var reply = ""
  for order in orders.split(';') { reply = @respond(order) }
  reply
}

test "a bare square anchors or lifts, and two of them can move a buoy" {
  var session = Session()
  _ = session.play("e4; e4 f4")
  expect session.game.buoys == squares("F4")
  _ = session.play("f4")
  expect session.game.buoys == []
  _ = session.play("anchor e4; move e4 d4; clear; undo")
  expect session.game.buoys == squares("D4")
}

test "a refusal says why" {
  var session = Session()
  expect session.play("undo") == "There's no move to take back."
  expect session.play("z9") == "Z9 is off the chart."
  expect session.play("f3") == "A buoy needs open water, and F3 is the oyster bed."
  expect session.play("c3") == "There's already a flag at C3."
  expect session.play("lift c3") == "You have no buoy at C3."
  expect session.play("e4; d4").starts_with("There aren't enough buoys")
}

test "questions are answered for the buoys that are out" {
  var session = Session()
  expect session.play("e3; why f3").starts_with("F3 belongs to the Republic of Rowboat.")
  expect session.play("survey i4").ends_with("would claim I4.")
  expect session.play("survey").contains("(*)")
  expect session.game.buoys == squares("E3")
}

test "a hint is vague until it's asked for again" {
  var session = Session()
  expect session.play("hint").contains("from G1 to I3")
  expect session.play("hint") == "The pilot sighs, and points at H3."
  expect session.play("next; hint").starts_with("You can win from here.")
  expect session.play("h2; hint").starts_with("You can win from here.")
}

test "the story can be played to its end" {
  var session = Session()
  for index, puzzle in story {
    reply = session.play(puzzle.solution.map(square => "anchor {square}").join(";"))
    expect reply.contains("recognized in {puzzle.title}")
    expect reply.contains("United Nations") == (index == story.size - 1)
    _ = session.play("next")
  }

  expect session.play("bays").count(", won") == story.size
}

test "a bay stays won when its buoys are moved, or it's left and visited again" {
  var session = Session()
  reply = session.play("h3; {each("move h3 b2", "lift h3", "clear", "undo", "next; bay 1; b2")}")
  expect not reply.contains("recognized")
  expect session.play("bays")
    .starts_with("1  Independence Cove        1 buoy, won (you are here)\n")
  expect session.play("quit") == "The Republic ships its oars, with 1 bay won."
}

test "an uncharted bay counts as won, but not toward the story" {
  var session = Session()
  for number in 9..=16 {
    solution = uncharted.discover(number).solution.map(square => "{square}").join(" ")
    reply = session.play("bay {number}; {solution}")
    expect reply.contains("recognized") and not reply.contains("United Nations")
  }

  expect session.play("bays").contains("you have won 9, 10, 11, 12, 13, 14, 15 and 16.")
}

test "any line gets a reply that fits the terminal" (lines: List<Text>) {
  var session = Session()
  for line in lines {
    reply = session.respond(line)
    expect not reply.is_empty() and reply.lines().all(row => row.char_count() <= 80)
  }
}

type Verb = anchor | lift | move | why | survey | hint | undo | clear | next | bays | help
type Nearby = Int where 0 <= it < 10

test "any run of real orders gets replies that fit the terminal" (
  orders: List<(Verb, Nearby, Nearby)>,
) {
  set_time_limit(120s)
  var session = Session()
  for (verb, column, row) in orders {
    square = Square { column, row }
    operands = match verb {
      :anchor | :lift | :why | :survey => "{square}"
      :move => "{session.game.buoys.first() else square} {square}"
      else => ""
    }

    reply = session.respond("{verb.name} {operands}")
    expect not reply.contains("doesn't know") and reply.lines().all(line => line.char_count() <= 80)
  }
}
