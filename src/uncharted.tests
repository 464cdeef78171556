import ./helpers { to_place }
import ./model { Model }

test "an uncharted bay is won, by the model's rules, with its own buoys" {
  set_time_limit(120s)
  puzzle = discover(each(9..70))
  plain = Model.of(puzzle.bay)
  places = puzzle.solution.map(to_place)
  expect plain.wins(places) and not plain.wins([])
  expect places.size == puzzle.bay.buoy_supply
    and places.all(place => plain.open_water().has(place))
}

test "a number always gives the same bay" {
  expect discover(9).bay == discover(9).bay and discover(9).bay != discover(10).bay
}
