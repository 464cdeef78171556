// The bays that have been visited and won, and the orders that change them. It's all that a log has
// to bring back.
import ./atlas { story }
import ./command { BayNumber, Command, order_to_sail }
import ./game { Game, is_fair_move, layout_after }
import ./protests { is_winning, wins }
import ./puzzle { Puzzle }
import ./report
import ./square { Square }
import ./uncharted

const not_for_the_log = "A log holds only orders that move buoys or sail."
const edge_of_the_world = "This is the edge of the world."

// A bay's puzzle, and how far the player has got with it.
pub type Station { pub readonly puzzle: Puzzle, pub readonly game: Game }
  // A bay that's being played can always be won, and only with all of its buoys.
  claim identical(@game.bay, @puzzle.bay)
  claim @puzzle.needs_every_buoy()

fn Station.new(number: BayNumber) -> Station {
  puzzle = story.get(number - 1) else uncharted.discover(number)
  Station { puzzle, game: Game(puzzle.bay) }
}

// Why an order wasn't carried out, in a sentence for the player.
pub data Objection { reason: Text }

// Where an order came from, which decides what `next` means.
type Source = player | log

pub type Voyage {
  pub readonly number: BayNumber = 1,
  pub readonly here: Station,
  elsewhere: Map<Int, Station> = Map(),  // the other bays that have been visited
  pub readonly bays_won: Set<Int> = Set(),
  pub readonly orders: List<Text> = [],  // the voyage so far, as the lines of a log
}
  claim every method { wins_are_earned_and_kept(old self, self) }
  claim every method { other_bays_are_kept(old self, self) }

// A bay stays won, and only a winning layout in that bay can win it.
pub spec fn wins_are_earned_and_kept(before: Voyage, after: Voyage) -> Bool {
  (every number in before.bays_won { after.bays_won.has(number) })
    and every number in after.bays_won {
      before.bays_won.has(number)
        or (number == after.number and is_winning(after.here.game.bay, after.here.game.buoys))
    }
}

// A bay's buoys and moves to undo can only be changed by an order that begins and ends there.
pub spec fn other_bays_are_kept(before: Voyage, after: Voyage) -> Bool {
  every number: Int {
    (number == before.number and number == after.number) or is_kept(number, before, after)
  }
}

pub spec fn Voyage.station(self, number: Int) -> Station? {
  if number == @number { @here } else { @elsewhere.get(number) }
}

// Whether a bay, if it had been visited, is just as it was.
pub spec fn is_kept(number: Int, before: Voyage, after: Voyage) -> Bool {
  before.station(number) is none or identical(after.station(number), before.station(number))
}

pub spec fn differs_only_in_orders(one: Voyage, other: Voyage) -> Bool {
  identical(one, Voyage { ..other, orders: one.orders })
}

pub fn Voyage.new() -> Voyage { Voyage { here: Station(1) } }

// Carries out an order that the player typed as `line`, and decides what that adds to the log.
pub fn Voyage.take_order(edit self, order: Command, line: Str) {
  claim logs_just_the_changes(order, line, old self, self)

  (start, buoys) = (@number, @here.game.buoys)
  @carry_out(order, :player)
  if order == :next and @number - start > 1 {
    @orders.push(order_to_sail(@number))  // It passed bays, which a log's `next` wouldn't.
  } else if @number != start or @here.game.buoys != buoys {
    @orders.push(line)
  }
}

// The log gains a line just when a layout or the current bay changes, and no change to any bay's
// buoys or moves to undo is left out of it.
pub spec fn logs_just_the_changes(
  order: Command?,
  line: Str,
  before: Voyage,
  after: Voyage,
) -> Bool {
  if order == :next and after.number > before.number + 1 {
    after.orders == before.orders + [order_to_sail(after.number)]
  } else if after.number != before.number or after.here.game.buoys != before.here.game.buoys {
    after.orders == before.orders + [line]
  } else {
    after.orders == before.orders
      and every number: Int { identical(after.station(number), before.station(number)) }
  }
}

// Carries out a line of a log.
pub fn Voyage.replay(edit self, line: Str) {
  claim if succeeds { @orders == old @orders + [line] } else { identical(self, old self) }

  order = command.parse(line) else fail Objection { reason: not_for_the_log }
  @carry_out(order, :log)
  @orders.push(line)
}

fn Voyage.carry_out(edit self, order: Command, source: Source) {
  buoys = @here.game.buoys
  match order {
    :toggle(squares) => @move(
      squares.filter(square => buoys.has(square)),
      squares.filter(square => not buoys.has(square)),
    )
    :anchor(squares) => @move([], squares)
    :lift(squares) => @move(squares, [])
    :move(from, to) => @move([from], [to])
    :clear => @move(buoys, [])
    :undo => if not @here.game.undo() { fail Objection { reason: "There's no move to take back." } }
    :sail_to(number) => @sail_to(number)
    :next => @sail_to(@next_bay(source) else fail Objection { reason: edge_of_the_world })
    :look | :survey(_) | :why(_) | :hint | :bays | :help | :quit => fail Objection {
      reason: not_for_the_log,
    }
  }
}

fn Voyage.move(edit self, lifted: [Square], anchored: [Square]) {
  claim if is_fair_move(@here.game.bay, old @here.game.buoys, lifted, anchored) {
    @here.game.buoys == layout_after(old @here.game.buoys, lifted, anchored)
      and (@bays_won.has(@number) or not is_winning(@here.game.bay, @here.game.buoys))
  } else {
    identical(self, old self)
  }

  @here.game.move(lifted, anchored) catch reason {
    fail Objection { reason: report.refusal(reason) }
  }

  if wins(@here.game.bay, @here.game.buoys) { @bays_won.add(@number) }
}

fn Voyage.sail_to(edit self, number: BayNumber) {
  claim @number == number

  // Sailing changes no bay, not even when it names this one, and a first visit starts afresh.
  claim every visited: Int { is_kept(visited, old self, self) }
  claim if (old self).station(number) is none { identical(@here.game, Game(@here.puzzle.bay)) }

  if number != @number {
    destination = @elsewhere.swap_remove(number) else Station(number)
    @elsewhere[@number] = replace(edit @here, destination)
    @number = number
  }
}

// Where `next` leads. A typed one passes the bays that are won. In a log it's always the very next
// number, since players have logs that use it to reach a bay that they had won.
fn Voyage.next_bay(self, source: Source) -> BayNumber? {
  match source {
    :player => first_unwon_after(@number, @bays_won)
    :log => @number.checked_add(1)
  }
}

pub fn Voyage.can_sail_on(self) -> Bool { @next_bay(:player) is not none }

fn first_unwon_after(start: BayNumber, won: Set<Int>) -> BayNumber? {
  claim if result is some(found) { found > start and not won.has(found) }
  claim every ahead: BayNumber {
    if ahead > start and not won.has(ahead) { result is some(found) and found <= ahead }
  }

  for number in start..Int.max_value() {
    if not won.has(number + 1) { return number + 1 }
  }

  none
}

// How many buoys are out in each bay that has any, and hasn't been won.
pub fn Voyage.bays_under_way(self) -> Map<Int, Size> {
  var counts = Map<Int, Size>()
  for number, station in @elsewhere { counts[number] = station.game.buoys.size }
  counts[@number] = @here.game.buoys.size
  counts.retain((number, count) => count > 0 and not @bays_won.has(number))
  counts
}
