import random
import ./helpers { from_place, squares, to_place }
import ./model { Model }

test "the search finds a shortest win whenever trying everything does" {
  set_time_limit(120s)
  var winnable = 0, hopeless = 0
  for seed in 0..600 {
    plain = Model(seed)
    var rng = random.new(seed)
    kept = rng.sample(plain.open_water(), seed % 3)
    if complete(Bay.from_sketch(plain.sketch(), 3), kept.map(from_place)) is some(layout) {
      winnable += 1
      expect plain.wins(layout.map(to_place)) and layout[..kept.size].map(to_place) == kept
      added = layout.size - kept.size
      expect added == 0 or not plain.can_win(kept, plain.open_water(), added - 1)
    } else {
      hopeless += 1
      expect not plain.can_win(kept, plain.open_water(), 3 - kept.size)
    }
  }

  expect winnable >= 30 and hopeless >= 30
}

test "buoys are spent on a corridor when nothing else is missing" {
  bay = Bay.from_sketch("R . . . . . . . o . =\n# # . . Y . . . # . D", 3)
  expect complete(bay, squares("H1")) == squares("H1 E1")
}
