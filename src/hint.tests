import random
import ./atlas { story }
import ./game { Game }
import ./helpers { named, squares, to_place, unwrapped }
import ./model { Model }
import ./samples

test "following the hints wins, from wherever the buoys are" {
  set_time_limit(120s)
  bay = story[each(0..story.size)].bay
  var rng = random.new(each(0..30)), played = Game(bay)
  is_careful = rng.chance(0.7)
  places = bay.terrain.keys()
    .filter(square => if is_careful { is_safe(bay, square) } else { bay.is_anchorage(square) })
  played.move([], rng.sample(places, rng.below(bay.buoy_supply + 1)))

  // There's at most one lift of each kind, and then one hint for each buoy.
  for _ in 0..bay.buoy_supply + 2 {
    match advise(bay, played.buoys) {
      :already_won => break
      :lift_offenders(lifted) | :lift_dead_end(lifted) => played.move(lifted, [])
      :anchor(square) => played.move([], [square])
    }
  }

  expect Model.of(bay).wins(played.buoys.map(to_place))
}

test "a hint keeps the buoys that are well placed" {
  narrows = story[1].bay
  expect advise(narrows, squares("B2 H2")) == :lift_dead_end(squares("B2"))
  expect advise(narrows, squares("H2 H4")) == :lift_offenders(squares("H4"))
  expect advise(narrows, squares("H2 E3")) == :already_won
}

test "a harmless buoy isn't blamed for another's incident" {
  expect give(story[1].bay, squares("H2 H4"), each(false, true))
    == "Lift H4. A buoy there causes an incident, whatever the others do."
}

test "a hint's words name the squares of its advice, and blame the buoys that the model does" {
  set_time_limit(120s)
  (bay, buoys) = samples.story_layout(each(0..samples.count))
  plain = Model.of(bay)
  vague = unwrapped(give(bay, buoys, false))
  exact = unwrapped(give(bay, buoys, true))
  match advise(bay, buoys) {
    :already_won => expect exact == "The bay is won, and the pilot has gone to lunch."
    :lift_offenders(_) => {
      guilty = buoys.map(to_place).filter(buoy => not plain.claimed([buoy], "=j").is_empty())
      expect exact
        == "Lift {named(guilty)}. A buoy there causes an incident, whatever the others do."
    }
    :lift_dead_end(lifted) => {
      expect exact.starts_with("No winning border keeps ")
      expect exact.ends_with(". Lift {named(lifted.map(to_place))}, and you can still win.")
    }
    :anchor(square) => {
      (first, last) = patch_around(bay, square)
      expect vague.starts_with("You can win from here.")
        and vague.contains(" from {first} to {last}.")
      expect exact == "The pilot sighs, and points at {square}."
      return
    }
  }

  expect vague == exact
}

test "a dead end blames the layout, and not each of its buoys" {
  expect give(story[1].bay, squares("B2 H2"), false)
    .starts_with("No winning border keeps all of those buoys together. Lift B2,")
  expect give(story[0].bay, squares("B2"), false).starts_with("No winning border keeps that buoy.")
}

test "a patch holds its square, and stays on the chart" {
  bay = story[each(0..story.size)].bay
  for square, _ in bay.terrain {
    (first, last) = patch_around(bay, square)
    expect first.column <= square.column <= last.column and first.row <= square.row <= last.row
    expect last.column - first.column == 2 and last.row - first.row == 2
    expect bay.terrain.has(last)
  }
}
