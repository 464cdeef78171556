// One sitting of the game: takes a line, and returns what to print.
part proofs/session

import ./atlas { story }
import ./chart
import ./command { BayNumber, Command, order_to_sail }
import ./hint
import ./prose { listed, paragraph }
import ./protests { wins }
import ./report
import ./square { Square }
import ./survey
import ./voyage {
  Voyage, differs_only_in_orders, is_kept, logs_just_the_changes, other_bays_are_kept,
  wins_are_earned_and_kept,
}

const rules = """
  Every patch of water belongs to whoever has the nearest flag, and a tie is
  nobody's. Anchor your buoys so that your waters hold every oyster bed and the
  sea gate, hold no ferry lane or jetty, and are in one piece, side to side.
  """

pub type Session {
  pub readonly voyage: Voyage,
  last_hinted_layout: List<Square>? = none,
  pub readonly is_over: Bool = false,
}
  claim every method { wins_are_earned_and_kept(old @voyage, @voyage) }
  claim every method { other_bays_are_kept(old @voyage, @voyage) }

pub fn Session.new(take voyage: Voyage = Voyage()) -> Session { Session { voyage } }

pub fn Session.respond(edit self, line: Str) -> Text {
  claim logs_just_the_changes(command.parse(line), line, old @voyage, @voyage)

  order =
    command.parse(line) else return "The crew doesn't know that order. Type help for the list."
  game = @voyage.here.game
  match order {
    :toggle(_) | :anchor(_) | :lift(_) | :move(_, _) | :clear | :undo | :sail_to(_) | :next =>
      @obey(order, line)
    :look => situation(@voyage)
    :survey(none) => survey.whole_bay(game.bay, game.buoys)
    :survey(some(target)) => survey.approaches(game.bay, game.buoys, target)
    :why(square) => survey.explain(game.bay, game.buoys, square)
    :hint => @ask_pilot()
    :bays => list_bays(@voyage)
    :help => "{rules}\n\n{chart.legend}\n\n{command.help}"
    :quit => {
      @is_over = true
      farewell(@voyage)
    }
  }
}

// Answers an order that moves buoys or sails.
fn Session.obey(edit self, order: Command, line: Str) -> Text {
  // It never ends the sitting, and only an arrival makes the next hint a first asking.
  claim @is_over == old @is_over
  claim if order is :sail_to(_) or @voyage.number != old @voyage.number {
    @last_hinted_layout is none
  } else {
    @last_hinted_layout == old @last_hinted_layout
  }

  start = @voyage.number
  @voyage.take_order(order, line) catch objection { return objection.reason }
  if order is not :sail_to(_) | :next { return situation(@voyage) }
  @last_hinted_layout = none
  passed = if order == :next { @voyage.number - start - 1 } else { 0 }
  if passed == 0 { return arrival(@voyage) }
  "You sail past {passed.with_noun("bay", "bays")} that you have won.\n\n{arrival(@voyage)}"
}

// Asking twice about the same layout gets the exact square.
fn Session.ask_pilot(edit self) -> Text {
  game = @voyage.here.game
  is_exact = @last_hinted_layout == game.buoys
  @last_hinted_layout = game.buoys
  hint.give(game.bay, game.buoys, is_exact)
}

pub fn welcome(voyage: Voyage, dropped_line: Int? = none) -> Text {
  notice = if dropped_line is some(number) {
    "Line {number} of the log had no line ending, so it was dropped.\n"
  } else {
    ""
  }

  invitation = if voyage.orders.is_empty() {
    "Type a square, such as E4, to anchor a buoy there. Type help for the rest."
  } else {
    "Welcome back. The log shows {tally(voyage)}. Type bays for the list."
  }

  "THE REPUBLIC OF ROWBOAT\n\n{rules}\n\n{chart.legend}\n\n{arrival(voyage)}\n\n{notice}{invitation}"
}

fn farewell(voyage: Voyage) -> Text { "The Republic ships its oars, with {tally(voyage)}." }

fn tally(voyage: Voyage) -> Text { "{voyage.bays_won.size.with_noun("bay", "bays")} won" }

fn arrival(voyage: Voyage) -> Text {
  "Bay {voyage.number}: {voyage.here.puzzle.title}\n{paragraph(voyage.here.puzzle.briefing)}\n\n{situation(voyage)}"
}

fn situation(voyage: Voyage) -> Text {
  text = report.situation(voyage.here.game.bay, voyage.here.game.buoys)
  if not wins(voyage.here.game.bay, voyage.here.game.buoys) { return text }
  finale = if voyage.bays_won.count(number => number <= story.size) == story.size {
    "With every charted bay won, the Republic has a seat at the United Nations.\nIt is asked to leave its oars outside.\n"
  } else {
    ""
  }

  "{text}\n\n*** The Republic is recognized in {voyage.here.puzzle.title}! ***\n{finale}{way_on(voyage)}"
}

fn way_on(voyage: Voyage) -> Str {
  if voyage.can_sail_on() {
    "Type next to sail on."
  } else {
    "No unwon bay lies ahead. Type bays for the list."
  }
}

fn list_bays(voyage: Voyage) -> Text {
  under_way = voyage.bays_under_way()
  var lines = List<Text>()
  for index, puzzle in story {
    number = index + 1
    supply = puzzle.bay.buoy_supply.with_noun("buoy", "buoys")
    progress = if voyage.bays_won.has(number) {
      ", won"
    } else if under_way.get(number) is some(count) {
      ", {count} anchored"
    } else {
      ""
    }

    here = if number == voyage.number { " (you are here)" } else { "" }
    lines.push("{number}  {puzzle.title.pad_end(24)} {supply}{progress}{here}")
  }

  lines.push("Bays {story.size + 1} and up are uncharted. Sail to any number you like.")
  discoveries = voyage.bays_won.keys().filter(number => number > story.size).sorted()
  if not discoveries.is_empty() {
    lines.push(paragraph("Of those, you have won {listed(discoveries)}."))
  }

  unfinished = under_way.keys().filter(number => number > story.size).sorted()
  if not unfinished.is_empty() {
    noun = if unfinished.size == 1 { "bay" } else { "bays" }
    lines.push(paragraph("You have buoys out in {noun} {listed(unfinished)}."))
  }

  if voyage.number > story.size {
    lines.push("You are in bay {voyage.number}, {voyage.here.puzzle.title}.")
  }

  lines.join("\n")
}
