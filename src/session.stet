// One sitting of the game: takes a line, and returns what to print.
part proofs/session

import ./command { BayNumber, Command, order_to_sail }
import ./hint
import ./narration
import ./square { Square }
import ./survey
import ./voyage {
  Voyage, differs_only_in_orders, is_kept, logs_just_the_changes, other_bays_are_kept,
  wins_are_earned_and_kept,
}

pub type Session {
  pub readonly voyage: Voyage,
  last_hinted_layout: List<Square>? = none,
  pub readonly is_over: Bool = false,
}
  claim every method { wins_are_earned_and_kept(old @voyage, @voyage) }
  claim every method { other_bays_are_kept(old @voyage, @voyage) }

pub fn Session.new(take voyage: Voyage = Voyage()) -> Session { Session { voyage } }

pub fn Session.respond(edit self, line: Str) -> Text {
  claim logs_just_the_changes(command.parse(line), line, old @voyage, @voyage)

  order =
    command.parse(line) else return "The crew doesn't know that order. Type help for the list."
  game = @voyage.here.game
  match order {
    :toggle(_) | :anchor(_) | :lift(_) | :move(_, _) | :clear | :undo | :sail_to(_) | :next =>
      @obey(order, line)
    :look => narration.situation(@voyage)
    :survey(none) => survey.whole_bay(game.bay, game.buoys)
    :survey(some(target)) => survey.approaches(game.bay, game.buoys, target)
    :why(square) => survey.explain(game.bay, game.buoys, square)
    :hint => @ask_pilot()
    :bays => narration.bays(@voyage)
    :help => narration.help()
    :quit => {
      @is_over = true
      narration.farewell(@voyage)
    }
  }
}

// Answers an order that moves buoys or sails.
fn Session.obey(edit self, order: Command, line: Str) -> Text {
  // It never ends the sitting, and only an arrival makes the next hint a first asking.
  claim @is_over == old @is_over
  claim if order is :sail_to(_) or @voyage.number != old @voyage.number {
    @last_hinted_layout is none
  } else {
    @last_hinted_layout == old @last_hinted_layout
  }

  start = @voyage.number
  @voyage.take_order(order, line) catch objection { return objection.reason }
  if order is not :sail_to(_) | :next { return narration.situation(@voyage) }
  @last_hinted_layout = none
  narration.arrival(@voyage, passed: if order == :next { @voyage.number - start - 1 } else { 0 })
}

// Asking twice about the same layout gets the exact square.
fn Session.ask_pilot(edit self) -> Text {
  game = @voyage.here.game
  is_exact = @last_hinted_layout == game.buoys
  @last_hinted_layout = game.buoys
  hint.give(game.bay, game.buoys, is_exact)
}
