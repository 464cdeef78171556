// One sitting of the game: takes a line, and returns what to print.
part proofs/session

import ./atlas { story }
import ./chart
import ./command { BayNumber, Command, order_to_sail }
import ./game { Game, is_fair_move, layout_after }
import ./hint
import ./prose { listed, paragraph }
import ./protests { is_winning, wins }
import ./puzzle { Puzzle }
import ./report
import ./square { Square }
import ./survey
import ./uncharted

const rules = """
  Every patch of water belongs to whoever has the nearest flag, and a tie is
  nobody's. Anchor your buoys so that your waters hold every oyster bed and the
  sea gate, hold no ferry lane or jetty, and are in one piece, side to side.
  """

const not_for_the_log = "A log holds only orders that move buoys or sail."
const edge_of_the_world = "This is the edge of the world."

// A bay's puzzle, and how far the player has got with it.
type Station { puzzle: Puzzle, game: Game }
  // A bay that's being played can always be won, and only with all of its buoys.
  claim identical(@game.bay, @puzzle.bay)
  claim @puzzle.needs_every_buoy()

fn Station.new(number: BayNumber) -> Station {
  puzzle = story.get(number - 1) else uncharted.discover(number)
  Station { puzzle, game: Game(puzzle.bay) }
}

// Why an order wasn't carried out, in a sentence for the player.
pub data Objection { reason: Text }

// Where an order came from, which decides what `next` means.
type Source = player | log

pub type Session {
  number: BayNumber = 1,
  here: Station,
  elsewhere: Map<Int, Station> = Map(),  // the other bays that have been visited
  bays_won: Set<Int> = Set(),
  pub readonly orders: List<Text> = [],  // the voyage so far, as the lines of a log
  last_hinted_layout: List<Square>? = none,
  pub readonly is_over: Bool = false,
}
  // A bay stays won, and only a winning layout in that bay can win it.
  claim every method {
    every number in old @bays_won { @bays_won.has(number) }
  }
  claim every method {
    every number in @bays_won {
      (old @bays_won).has(number)
        or (number == @number and is_winning(@here.game.bay, @here.game.buoys))
    }
  }
  // A bay's buoys and moves to undo can only be changed by an order that begins and ends there.
  claim every method {
    every number: Int {
      (number == old @number and number == @number) or is_kept(number, old self, self)
    }
  }

spec fn Session.station(self, number: Int) -> Station? {
  if number == @number { @here } else { @elsewhere.get(number) }
}

// Whether a bay, if it had been visited, is just as it was.
spec fn is_kept(number: Int, before: Session, after: Session) -> Bool {
  before.station(number) is none or identical(after.station(number), before.station(number))
}

pub fn Session.new() -> Session { Session { here: Station(1) } }

pub fn Session.welcome(self, dropped_line: Int? = none) -> Text {
  notice = if dropped_line is some(number) {
    "Line {number} of the log had no line ending, so it was dropped.\n"
  } else {
    ""
  }

  invitation = if @orders.is_empty() {
    "Type a square, such as E4, to anchor a buoy there. Type help for the rest."
  } else {
    "Welcome back. The log shows {@tally()}. Type bays for the list."
  }

  "THE REPUBLIC OF ROWBOAT\n\n{rules}\n\n{chart.legend}\n\n{@arrival()}\n\n{notice}{invitation}"
}

fn Session.farewell(self) -> Text { "The Republic ships its oars, with {@tally()}." }

fn Session.tally(self) -> Text { "{@bays_won.size.with_noun("bay", "bays")} won" }

pub fn Session.respond(edit self, line: Str) -> Text {
  // Just the orders that change a layout or the current bay are kept for the log.
  claim if command.parse(line) == :next and @number > old @number + 1 {
    @orders == old @orders + [order_to_sail(@number)]
  } else if @number != old @number or @here.game.buoys != old @here.game.buoys {
    @orders == old @orders + [line]
  } else {
    @orders == old @orders
  }

  // No change to any bay's buoys or moves to undo is left out of it.
  claim if @orders == old @orders {
    every number: Int { identical(@station(number), (old self).station(number)) }
  }

  order =
    command.parse(line) else return "The crew doesn't know that order. Type help for the list."
  buoys = @here.game.buoys
  match order {
    :toggle(_) | :anchor(_) | :lift(_) | :move(_, _) | :clear | :undo | :sail_to(_) | :next =>
      @obey(order, line)
    :look => @situation()
    :survey(none) => survey.whole_bay(@here.game.bay, buoys)
    :survey(some(target)) => survey.approaches(@here.game.bay, buoys, target)
    :why(square) => survey.explain(@here.game.bay, buoys, square)
    :hint => @ask_pilot()
    :bays => @list_bays()
    :help => "{rules}\n\n{chart.legend}\n\n{command.help}"
    :quit => {
      @is_over = true
      @farewell()
    }
  }
}

// Answers an order that moves buoys or sails.
fn Session.obey(edit self, order: Command, line: Str) -> Text {
  start = @number
  @take_order(order, line) catch objection { return objection.reason }
  if order is not :sail_to(_) | :next { return @situation() }
  passed = if order == :next { @number - start - 1 } else { 0 }
  if passed == 0 { return @arrival() }
  "You sail past {passed.with_noun("bay", "bays")} that you have won.\n\n{@arrival()}"
}

// Carries out an order that the player typed as `line`, and decides what that adds to the log.
fn Session.take_order(edit self, order: Command, line: Str) {
  (start, buoys) = (@number, @here.game.buoys)
  @carry_out(order, :player)
  if order == :next and @number - start > 1 {
    @orders.push(order_to_sail(@number))  // It passed bays, which a log's `next` wouldn't.
  } else if @number != start or @here.game.buoys != buoys {
    @orders.push(line)
  }
}

// Carries out a line of a log.
pub fn Session.replay(edit self, line: Str) {
  claim if succeeds { @orders == old @orders + [line] } else { identical(self, old self) }

  order = command.parse(line) else fail Objection { reason: not_for_the_log }
  @carry_out(order, :log)
  @orders.push(line)
}

fn Session.carry_out(edit self, order: Command, source: Source) {
  buoys = @here.game.buoys
  match order {
    :toggle(squares) => @move(
      squares.filter(square => buoys.has(square)),
      squares.filter(square => not buoys.has(square)),
    )
    :anchor(squares) => @move([], squares)
    :lift(squares) => @move(squares, [])
    :move(from, to) => @move([from], [to])
    :clear => @move(buoys, [])
    :undo => if not @here.game.undo() { fail Objection { reason: "There's no move to take back." } }
    :sail_to(number) => @sail_to(number)
    :next => @sail_to(@next_bay(source) else fail Objection { reason: edge_of_the_world })
    :look | :survey(_) | :why(_) | :hint | :bays | :help | :quit => fail Objection {
      reason: not_for_the_log,
    }
  }
}

fn Session.move(edit self, lifted: [Square], anchored: [Square]) {
  claim if is_fair_move(@here.game.bay, old @here.game.buoys, lifted, anchored) {
    @here.game.buoys == layout_after(old @here.game.buoys, lifted, anchored)
      and (@bays_won.has(@number) or not is_winning(@here.game.bay, @here.game.buoys))
  } else {
    identical(self, old self)
  }

  @here.game.move(lifted, anchored) catch reason {
    fail Objection { reason: report.refusal(reason) }
  }

  if wins(@here.game.bay, @here.game.buoys) { @bays_won.add(@number) }
}

// Asking twice about the same layout gets the exact square.
fn Session.ask_pilot(edit self) -> Text {
  is_exact = @last_hinted_layout == @here.game.buoys
  @last_hinted_layout = @here.game.buoys
  hint.give(@here.game.bay, @here.game.buoys, is_exact)
}

fn Session.sail_to(edit self, number: BayNumber) {
  claim @number == number and @last_hinted_layout is none

  // Sailing changes no bay, not even when it names this one, and a first visit starts afresh.
  claim every visited: Int { is_kept(visited, old self, self) }
  claim if (old self).station(number) is none { identical(@here.game, Game(@here.puzzle.bay)) }

  if number != @number {
    destination = @elsewhere.swap_remove(number) else Station(number)
    @elsewhere[@number] = replace(edit @here, destination)
    @number = number
  }

  @last_hinted_layout = none
}

// Where `next` leads. A typed one passes the bays that are won. In a log it's always the very next
// number, since players have logs that use it to reach a bay that they had won.
fn Session.next_bay(self, source: Source) -> BayNumber? {
  match source {
    :player => first_unwon_after(@number, @bays_won)
    :log => @number.checked_add(1)
  }
}

fn first_unwon_after(start: BayNumber, won: Set<Int>) -> BayNumber? {
  claim if result is some(found) { found > start and not won.has(found) }
  claim every ahead: BayNumber {
    if ahead > start and not won.has(ahead) { result is some(found) and found <= ahead }
  }

  for number in start..Int.max_value() {
    if not won.has(number + 1) { return number + 1 }
  }

  none
}

fn Session.arrival(self) -> Text {
  "Bay {@number}: {@here.puzzle.title}\n{paragraph(@here.puzzle.briefing)}\n\n{@situation()}"
}

fn Session.situation(self) -> Text {
  text = report.situation(@here.game.bay, @here.game.buoys)
  if not wins(@here.game.bay, @here.game.buoys) { return text }
  finale = if @bays_won.count(number => number <= story.size) == story.size {
    "With every charted bay won, the Republic has a seat at the United Nations.\nIt is asked to leave its oars outside.\n"
  } else {
    ""
  }

  "{text}\n\n*** The Republic is recognized in {@here.puzzle.title}! ***\n{finale}{@way_on()}"
}

fn Session.way_on(self) -> Str {
  if @next_bay(:player) is none {
    "No unwon bay lies ahead. Type bays for the list."
  } else {
    "Type next to sail on."
  }
}

// How many buoys are out in each bay that has any, and hasn't been won.
fn Session.bays_under_way(self) -> Map<Int, Size> {
  var counts = Map<Int, Size>()
  for number, station in @elsewhere { counts[number] = station.game.buoys.size }
  counts[@number] = @here.game.buoys.size
  counts.retain((number, count) => count > 0 and not @bays_won.has(number))
  counts
}

fn Session.list_bays(self) -> Text {
  under_way = @bays_under_way()
  var lines = List<Text>()
  for index, puzzle in story {
    number = index + 1
    supply = puzzle.bay.buoy_supply.with_noun("buoy", "buoys")
    progress = if @bays_won.has(number) {
      ", won"
    } else if under_way.get(number) is some(count) {
      ", {count} anchored"
    } else {
      ""
    }

    here = if number == @number { " (you are here)" } else { "" }
    lines.push("{number}  {puzzle.title.pad_end(24)} {supply}{progress}{here}")
  }

  lines.push("Bays {story.size + 1} and up are uncharted. Sail to any number you like.")
  discoveries = @bays_won.keys().filter(number => number > story.size).sorted()
  if not discoveries.is_empty() {
    lines.push(paragraph("Of those, you have won {listed(discoveries)}."))
  }

  unfinished = under_way.keys().filter(number => number > story.size).sorted()
  if not unfinished.is_empty() {
    noun = if unfinished.size == 1 { "bay" } else { "bays" }
    lines.push(paragraph("You have buoys out in {noun} {listed(unfinished)}."))
  }

  if @number > story.size {
    lines.push("You are in bay {@number}, {@here.puzzle.title}.")
  }

  lines.join("\n")
}
