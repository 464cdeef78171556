import random
import ./helpers { at, from_place, named, nation_title, owned_by, squares, to_place, unwrapped }
import ./model { Model, Place }
import ./samples

const cove = Bay.from_sketch("R . . . o . . j D\n# # # # # # # # D", 2)

test "a survey marks every free square" {
  expect whole_bay(cove, []).contains("┃(R)  +   +   + ┃ O │ +   +  ### [D]│")
  risky = Bay.from_sketch("R . . . . j . D", 2)
  expect whole_bay(risky, squares("B1")).contains("┃(R) (*)  +   + ┃ x │###  x  [D]│")
}

test "a survey of one square marks only what would claim it" {
  expect approaches(cove, [], at("F1")).contains("┃(R)  ~   ~   + ┃ O │ +   +  ### [D]│")
  expect approaches(cove, [], at("I1")) == "No free square is near enough to claim I1."
  expect approaches(cove, [], at("Z1")) == "Z1 is off the chart."
}

test "an explanation shows each nation's nearest flag" {
  expect explain(cove, [], at("E1")) == """
    E1 is tied, so it's nobody's. Each nation's nearest flag:
      Republic of Rowboat at A1   4² + 0² = 16
      Duchy of Dinghy at I1       4² + 0² = 16
    """
  expect explain(cove, [], at("A2")) == "A2 is dry land, which nobody here wants."
}

test "an explanation measures across and then down, in any direction" {
  expect explain(
    Bay.from_sketch("R . . . .\n. . . . .\n. . . o .\n. . . . .\n. . . . D", 1),
    [],
    at("D3"),
  ) == """
    D3 belongs to the Duchy of Dinghy. Each nation's nearest flag:
      Duchy of Dinghy at E5       1² + 2² = 5
      Republic of Rowboat at A1   3² + 2² = 13
    """
}

test "an explanation says what a buoy there would do" {
  expect explain(cove, [], at("F1")).ends_with("no incident, and would win you E1.")
  expect explain(cove, squares("D1"), at("F1")).ends_with("no incident.")
  expect explain(Bay.from_sketch("R . . . . j . D", 2), [], at("E1"))
    .ends_with("an incident at F1.")
}

// The places that have this mark on a survey's chart, in reading order.
fn places_marked(plain: Model, reply: Str, mark: Char) -> List<Place> {
  picture = reply.lines().map(line => line.char_list())
  plain.marks.keys().filter(((column, row)) => picture[2 + 2 * row][5 + 4 * column] == mark)
}

fn expect_marks(plain: Model, reply: Str, places: [Place]) {
  risky = places.filter(place => not plain.claimed([place], "=j").is_empty())
  expect places_marked(plain, reply, 'x') == risky
  expect places_marked(plain, reply, '+') == places.filter(place => not risky.has(place))
}

test "a survey marks just the squares that the model does" {
  seed = each(0..samples.count)
  (bay, buoys) = samples.story_layout(seed)
  plain = Model.of(bay)
  free = plain.open_water().filter(place => not buoys.has(from_place(place)))
  expect_marks(plain, whole_bay(bay, buoys), free)

  var rng = random.new(seed)
  target = rng.sample(plain.unclaimed([], ".os"), 1)[0]
  claimants = free.filter(place => plain.owner([place], target) == 'R')
  reply = approaches(bay, buoys, from_place(target))
  if claimants.is_empty() {
    expect reply == "No free square is near enough to claim {named([target])}."
  } else {
    expect_marks(plain, reply, claimants)
  }
}

// Flags that are equally near come in this order: the rowboat, the buoys and then the neighbors.
fn expected_explanation(plain: Model, buoys: [Place], place: Place) -> Text {
  var text = "{named([place])} {owned_by(plain.owner(buoys, place))}. Each nation's nearest flag:"
  var listed_nations = Set<u8>()
  flags = plain.marked("R") + buoys + plain.marked("DKPTY")
  for flag in flags.sorted_by(((x, y)) => (x - place.0).pow(2) + (y - place.1).pow(2)) {
    nation = if buoys.has(flag) { 'R' } else { plain.marks[flag] }
    if listed_nations.has(nation) { continue }
    listed_nations.add(nation)
    (across, down) = ((flag.0 - place.0).abs(), (flag.1 - place.1).abs())
    text.add(
      " {nation_title(nation)} at {named([flag])} {across}² + {down}² = {across * across + down * down}"
    )
  }

  if plain.marks[place] != '.' or buoys.has(place) { return text }
  incidents = plain.claimed([place], "=j")
  prizes = plain.unclaimed(buoys, "os").filter(prize => plain.owner(buoys + [place], prize) == 'R')
  text
    + if not incidents.is_empty() {
      " A buoy here would cause an incident at {named(incidents)}."
    } else if prizes.is_empty() {
      " A buoy here would cause no incident."
    } else {
      " A buoy here would cause no incident, and would win you {named(prizes)}."
    }
}

test "an explanation's owner, flags, sums and forecast are the model's" {
  seed = each(0..samples.count)
  (bay, buoys) = samples.story_layout(seed)
  plain = Model.of(bay)
  var rng = random.new(seed)
  for place in rng.sample(plain.marked("RDKPTY.os=j"), 8) {
    expect unwrapped(explain(bay, buoys, from_place(place)))
      == expected_explanation(plain, buoys.map(to_place), place)
  }
}
