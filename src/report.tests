import ./helpers { named, nation_title, owned_by, squares, to_place, unwrapped }
import ./model { Model, Place }
import ./samples

const cove = Bay.from_sketch("R . . . . . o =\n# # . Y . . . =\n# # s . j . . D", 3)

test "each kind of protest names its squares" {
  expect protest_lines(cove, squares("F3 G2")) == [
    "Yacht Empire: you have claimed our jetty at E3!",
    "Ferry Company: you have claimed our lane at H1!",
    "Navy: the sea gate at C3 belongs to the Yacht Empire.",
    "Post Office: no corridor leads to F1 or 6 other squares of ours.",
  ]
}

test "the Ferry Company names every square of its lane that's claimed" {
  expect protest_lines(Bay.from_sketch("R = = = = = . . D", 1), [])
    == ["Ferry Company: you have claimed our lane at B1, C1 and D1!"]
}

test "every oyster bed that's missing is listed, and so is the sea gate after them" {
  expect protest_lines(Bay.from_sketch("R o . . D o . o K s", 1), []) == [
    "Ministry of Lunch: the oyster bed at F1 belongs to the Duchy of Dinghy.",
    "Ministry of Lunch: the oyster bed at H1 belongs to the Kayak Khanate.",
    "Navy: the sea gate at J1 belongs to the Kayak Khanate.",
  ]
}

test "one square that's cut off is enough for a protest" {
  expect protest_lines(Bay.from_sketch("R # . . . . D", 0), [])
    == ["Post Office: no corridor leads to C1."]
}

fn expected_protests(plain: Model, buoys: [Place]) -> List<Text> {
  var lines = List<Text>()
  for (x, y) in plain.claimed(buoys, "j") {
    keeper = plain.marked("DKPTY").sorted_by(flag => (flag.0 - x).pow(2) + (flag.1 - y).pow(2))[0]
    lines.push(
      "{nation_title(plain.marks[keeper])}: you have claimed our jetty at {named([(x, y)])}!"
    )
  }

  lane = plain.claimed(buoys, "=")
  if not lane.is_empty() {
    lines.push("Ferry Company: you have claimed our lane at {named(lane)}!")
  }

  for place in plain.unclaimed(buoys, "os") {
    subject = if plain.marks[place] == 'o' {
      "Ministry of Lunch: the oyster bed"
    } else {
      "Navy: the sea gate"
    }

    lines.push("{subject} at {named([place])} {owned_by(plain.owner(buoys, place))}.")
  }

  cut_off = plain.cut_off(buoys)
  opening = "Post Office: no corridor leads to {named(cut_off.first_items(1))}"
  match cut_off.size {
    0 => {}
    1 => lines.push("{opening}.")
    2 => lines.push("{opening} or 1 other square of ours.")
    else => lines.push("{opening} or {cut_off.size - 1} other squares of ours.")
  }

  lines
}

test "the protests that are printed are the model's, all of them and no others" {
  (bay, buoys) = samples.story_layout(each(0..samples.count))
  expected = expected_protests(Model.of(bay), buoys.map(to_place))
  (_, printed) = unwrapped(situation(bay, buoys)).cut_text("Protests: ")
  expect printed == if expected.is_empty() { "none." } else { "- {expected.join(" - ")}" }
}

test "the chart above the protests is for the same buoys" {
  expect situation(cove, squares("F3 G2")).starts_with(chart.draw(cove, squares("F3 G2")))
}

test "a tie is reported as a tie" {
  expect protest_lines(Bay.from_sketch("R . o . D", 1), [])
    == ["Ministry of Lunch: the oyster bed at C1 is tied, so it's nobody's."]
}

test "a win has no protests" {
  expect situation(Bay.from_sketch("R . o . D", 3), squares("B1 D1"))
    .ends_with("Buoys: B1 and D1, with 1 in the boat.\nProtests: none.")
}
