// Compares long sittings with a slow and plain voyage, written from the rules in NOTES.md.
import random
import ./atlas { story }
import ./helpers { named, squares, to_place }
import ./model { Model, Place }
import ./session { Session }
import ./voyage { replayed }

data PlainVoyage {
  number: Int = 1,
  buoys: List<Place> = [],
  past: List<List<Place>> = [],
  won: List<Int> = [],
  departures: List<Departure> = [],
}

data Departure { number: Int, buoys: List<Place> = [], past: List<List<Place>> = [] }

fn PlainVoyage.sail_to(edit self, number: Int) {
  @departures.push(Departure { number: @number, buoys: @buoys, past: @past })
  latest = @departures.last_where(entry => entry.number == number) else Departure { number }
  @number = number
  @buoys = latest.buoys
  @past = latest.past
}

fn PlainVoyage.sail_on(edit self) {
  unwon = List.filled_by(story.size, index => index + 1).filter(number => not @won.has(number))
  @sail_to(
    unwon.filter(number => number > @number).min() else panic("the sitting stays in the story")
  )
}

fn PlainVoyage.buoys_in(self, number: Int) -> List<Place> {
  if number == @number { return @buoys }
  @departures.last_where(entry => entry.number == number)?.buoys else []
}

// Returns false if the move is refused.
fn PlainVoyage.move(edit self, lifted: [Place], anchored: [Place]) -> Bool {
  bay = story[@number - 1].bay
  rules = Model.of(bay)
  layout = @buoys.filter(place => not lifted.has(place)) + anchored
  is_fair = Set.of(layout).size == layout.size
    and layout.size == @buoys.size - lifted.size + anchored.size
    and layout.size <= bay.buoy_supply
    and layout.all(place => rules.marks.get(place) == '.')
  if not is_fair { return false }
  if lifted == anchored { return true }
  @past.push(@buoys)
  @buoys = layout
  if rules.wins(layout) { @won.push_unique(@number) }
  true
}

test "a long sitting goes as the plain voyage does" {
  set_time_limit(120s)
  var rng = random.new(each(0..8)), session = Session(), plain = PlainVoyage {}
  var changes = List<Text>()
  for _ in 0..400 {
    // With so few squares to choose from, orders often clash, and sometimes win.
    pool = (story[plain.number - 1].solution + squares("B2 E4 F3 Z9")).map(to_place)
    places = List.filled_by(rng.between(1, 2), _ => pool[rng.below(pool.size)])
    names = places.map(place => named([place])).join(" ")
    (from, out) = (plain.number, plain.buoys)
    (order, is_obeyed) = match rng.below(13) {
      0..=2 => ("anchor {names}", plain.move([], places))
      3 => ("lift {names}", plain.move(places, []))
      4..=5 => ("move {names}", places.size == 2 and plain.move(places[..1], places[1..]))
      6..=8 => (
        names,
        plain.move(
          places.filter(place => out.has(place)),
          places.filter(place => not out.has(place)),
        ),
      )
      9 => ("clear", plain.move(out, []))
      10 => {
        earlier = plain.past.pop()
        plain.buoys = earlier else out
        ("undo", earlier is not none)
      }
      11 if from <= 3 => {
        plain.sail_on()
        ("next", true)
      }
      else => {
        plain.sail_to(rng.between(1, 3))
        ("bay {plain.number}", true)
      }
    }

    reply = session.respond(order)
    passed = if order == "next" { plain.number - from - 1 } else { 0 }
    expect reply.starts_with("You sail past {passed} bay") == (passed > 0)
    if plain.number != from or plain.buoys != out {
      changes.push(if passed > 0 { "bay {plain.number}" } else { order })
    }

    view = session.respond("look")
    bay = story[plain.number - 1].bay
    anchored = if plain.buoys.is_empty() { "none anchored" } else { named(plain.buoys) }
    expect reply.ends_with(view) == is_obeyed
    expect view.contains(
      "Buoys: {anchored}, with {bay.buoy_supply - plain.buoys.size} in the boat."
    )
    expect view.contains("recognized") == Model.of(bay).wins(plain.buoys)
    for index, line in session.respond("bays").lines() {
      expect line.contains(", won") == plain.won.has(index + 1)
      expect line.contains("you are here") == (plain.number == index + 1)
      count = plain.buoys_in(index + 1).size
      is_under_way = count > 0 and not plain.won.has(index + 1)
      expect line.contains("anchored") == is_under_way
      expect line.contains(", {count} anchored") == is_under_way
    }
  }

  expect session.voyage.orders == changes and Session(replayed(changes)) == session
  expect not plain.won.is_empty() and session.respond("quit").contains("with {plain.won.size} bay")
}
