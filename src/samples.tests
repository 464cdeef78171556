// Layouts to try in the bays of the story, which are larger and busier than the tests' sketches.
import random
import ./atlas { story }
import ./bay { Bay }
import ./helpers { from_place }
import ./model { Model }
import ./square { Square }

// How many seeds a test tries.
pub const count = 200

// Some or all of a bay's solution, and some buoys at random. Buoys that were all at random would
// hardly ever come near a win.
pub fn story_layout(seed: Int) -> (Bay, List<Square>) {
  var rng = random.new(seed)
  puzzle = story[rng.below(story.size)]
  well_placed = rng.sample(puzzle.solution, rng.below(puzzle.solution.size + 1))
  plain = Model.of(puzzle.bay)
  var free = plain.open_water().map(from_place).filter(square => not well_placed.has(square))

  // Jetties are well guarded, so a buoy has to be put right beside one to claim it.
  if rng.chance(0.25) {
    jetties = plain.marked("j").map(from_place)
    free.retain(square => jetties.any(jetty => jetty.squared_distance(square) == 1))
  }

  spare = min(puzzle.bay.buoy_supply - well_placed.size, free.size)
  astray = rng.sample(free, if rng.chance(0.5) { spare } else { rng.below(spare + 1) })
  var buoys = well_placed + astray
  rng.shuffle(edit buoys)
  (puzzle.bay, buoys)
}

test "the samples have wins, and several protests of each kind at once" {
  var seen = Set<Text>()
  for seed in 0..count {
    (bay, buoys) = story_layout(seed)
    plain = Model.of(bay)
    places = buoys.map(helpers.to_place)
    if plain.wins(places) { seen.add("win") }
    if plain.claimed(places, "=").size > 2 { seen.add("lane") }
    if plain.claimed(places, "j").size > 1 { seen.add("jetties") }
    if plain.unclaimed(places, "o").size > 2 { seen.add("oysters") }
    if plain.cut_off(places).size > 2 { seen.add("exclave") }
    if plain.cut_off(places).has(plain.marked("s")[0]) { seen.add("cut-off gate") }
  }

  expect seen.keys().sorted() == ["cut-off gate", "exclave", "jetties", "lane", "oysters", "win"]
}
