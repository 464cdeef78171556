// When a hint is vague or exact, and that its list can be typed back. Its advice is in hint.tests.
import random
import ./helpers { named, squares, unwrapped }
import ./model { Model }
import ./session { Session, play }

test "a hint is vague until it's asked for again" {
  var session = Session()
  expect play(edit session, "hint").contains("from G1 to I3")
  expect play(edit session, "hint") == "The pilot sighs, and points at H3."
  expect play(edit session, "next; hint").starts_with("You can win from here.")
  expect play(edit session, "h2; hint").starts_with("You can win from here.")
}

test "the first hint after any arrival is vague" {
  var session = Session()
  vague = play(edit session, "bay 2; h2; hint")
  expect play(edit session, "{each("bay 2", "bay 1; next", "next; hint; bay 2")}; hint") == vague
  expect play(edit session, "hint") == "The pilot sighs, and points at E3."
}

test "typing lift and a hint's list lifts exactly the buoys that it names" {
  set_time_limit(120s)
  var session = Session(), rng = random.new(each(0..6))
  _ = play(edit session, "bay {each(1..=10)}")
  bay = session.voyage.here.game.bay
  layout = rng.sample(Model.of(bay).open_water(), bay.buoy_supply)
  _ = play(edit session, layout.map(place => named([place])).join(" "))

  // One hint may be for incidents, and another for a dead end.
  for _ in 0..2 {
    advice = unwrapped(play(edit session, "hint"))
    (_, some(rest)) = advice.cut_text("Lift ") else return
    list = rest.cut('.').0.trim_suffix(", and you can still win")
    lifted = squares(list.replace(",", "").replace(" and ", " "))
    out = session.voyage.here.game.buoys
    _ = play(edit session, "lift {list}")
    expect session.voyage.here.game.buoys == out.filter(buoy => not lifted.has(buoy))
    expect session.voyage.here.game.buoys.size == out.size - lifted.size
  }
}
