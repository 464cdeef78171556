// Proofs about typing `next`, and about how a log's lines compare with play.
part of session

// Typing `next` reaches the first unwon bay ahead, or changes nothing if there's none.
pub proof fn next_finds_the_first_unwon_bay(before: Session, line: Str) {
  require command.parse(line) == :next
  claim if after_playing(before, line) returns after {
    if after.voyage.number > before.voyage.number {
      not after.voyage.bays_won.has(after.voyage.number)
        and every passed in before.voyage.number + 1..after.voyage.number {
          before.voyage.bays_won.has(passed)
        }
    } else {
      identical(after, before) and every ahead in before.voyage.number + 1..=Int.max_value() {
        before.voyage.bays_won.has(ahead)
      }
    }
  }
}

// The line that follows a win says to type `next` just when that would sail.
pub proof fn next_is_advised_when_it_sails(before: Session, line: Str) {
  require command.parse(line) == :next
  claim if after_playing(before, line) returns after {
    (narration.way_on(before.voyage) == "Type next to sail on.")
      == (after.voyage.number != before.voyage.number)
  }
}

// Typing `next` costs the player no win, buoy or move to undo, in any bay.
pub proof fn next_changes_no_bay(before: Session, line: Str) {
  require command.parse(line) == :next
  claim if after_playing(before, line) returns after {
    after.voyage.bays_won == before.voyage.bays_won
      and every number: Int { is_kept(number, before.voyage, after.voyage) }
  }
}

// The line that play has logged can be replayed, and has just the effect that the order had.
pub proof fn replay_matches_play(before: Session, line: Str) {
  claim if after_playing(before, line) returns played {
    if played.voyage.orders.get(before.voyage.orders.size) is some(logged) {
      if after_replaying(before.voyage, logged) returns replayed {
        identical(replayed, played.voyage)
      }
    }
  }
}

// No line of a log does anything to the bays that typing it wouldn't, or for `next`, that typing
// the following bay's number wouldn't.
pub proof fn replay_does_nothing_more(before: Session, line: Str) {
  claim if after_playing(before, as_typed(line, before.voyage.number)) returns played {
    if after_replaying(before.voyage, line) returns outcome {
      if outcome is some(replayed) { differs_only_in_orders(replayed, played.voyage) }
    }
  }
}

// The game calls none of the rest. A claim can't call a method that edits, so these two stand in.
fn after_playing(take session: Session, line: Str) -> Session {
  _ = session.respond(line)
  session
}

fn after_replaying(take voyage: Voyage, line: Str) -> Voyage? {
  voyage.replay(line) catch _ { return none }
  voyage
}

// What a player would type to get the effect that a log's line has.
fn as_typed(line: Str, here: BayNumber) -> Text {
  if command.parse(line) == :next and here < Int.max_value() {
    order_to_sail(here + 1)
  } else {
    line
  }
}
