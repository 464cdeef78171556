// Proofs about typing `next`, and about how a log's lines compare with play.
part of session

// Typing `next` reaches the first unwon bay ahead, or changes nothing if there's none.
pub proof fn next_finds_the_first_unwon_bay(before: Session, line: Str) {
  require command.parse(line) == :next
  claim if after_playing(before, line) returns after {
    if after.number > before.number {
      not after.bays_won.has(after.number)
        and every passed in before.number + 1..after.number { before.bays_won.has(passed) }
    } else {
      identical(after, before)
        and every ahead in before.number + 1..=Int.max_value() { before.bays_won.has(ahead) }
    }
  }
}

// The line that follows a win says to type `next` just when that would sail.
pub proof fn next_is_advised_when_it_sails(before: Session, line: Str) {
  require command.parse(line) == :next
  claim if after_playing(before, line) returns after {
    (before.way_on() == "Type next to sail on.") == (after.number != before.number)
  }
}

// Typing `next` costs the player no win, buoy or move to undo, in any bay.
pub proof fn next_changes_no_bay(before: Session, line: Str) {
  require command.parse(line) == :next
  claim if after_playing(before, line) returns after {
    after.bays_won == before.bays_won and every number: Int { is_kept(number, before, after) }
  }
}

// The line that play has logged can be replayed, and has just the effect that the order had.
pub proof fn replay_matches_play(before: Session, line: Str) {
  claim if after_playing(before, line) returns played {
    if played.orders.get(before.orders.size) is some(logged) {
      if after_replaying(before, logged) returns replayed { identical(replayed, played) }
    }
  }
}

// No line of a log does anything to the bays that typing it wouldn't, or for `next`, that typing
// the following bay's number wouldn't.
pub proof fn replay_does_nothing_more(before: Session, line: Str) {
  claim if after_playing(before, as_typed(line, before.number)) returns played {
    if after_replaying(before, line) returns outcome {
      if outcome is some(replayed) {
        identical(replayed, Session { ..played, orders: replayed.orders })
      }
    }
  }
}

// The game calls none of the rest. A claim can't call a method that edits, so these two stand in.
fn after_playing(take session: Session, line: Str) -> Session {
  _ = session.respond(line)
  session
}

fn after_replaying(take session: Session, line: Str) -> Session? {
  session.replay(line) catch _ { return none }
  session
}

// What a player would type to get the effect that a log's line has.
fn as_typed(line: Str, here: BayNumber) -> Text {
  if command.parse(line) == :next and here < Int.max_value() {
    order_to_sail(here + 1)
  } else {
    line
  }
}
