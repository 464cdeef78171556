// Puts protests and refusals into words.
import ./bay { Bay }
import ./chart
import ./game { Refusal }
import ./ownership { owner }
import ./prose { listed, paragraph }
import ./protests { protests }
import ./square { Square }

// The chart, the buoys and the protests.
pub fn situation(bay: Bay, buoys: [Square]) -> Text {
  anchored = if buoys.is_empty() { "none anchored" } else { listed(buoys) }
  var lines: List<Text> = [
    chart.draw(bay, buoys),
    "",
    "Buoys: {anchored}, with {bay.buoy_supply - buoys.size} in the boat.",
  ]
  complaints = protest_lines(bay, buoys)
  lines.push(if complaints.is_empty() { "Protests: none." } else { "Protests:" })
  for complaint in complaints { lines.push(paragraph("- {complaint}", indent: "  ")) }
  lines.join("\n")
}

fn protest_lines(bay: Bay, buoys: [Square]) -> List<Text> {
  found = protests(bay, buoys)
  var lines = List<Text>(), lane = List<Square>()
  for square in found.incidents {
    if bay.terrain.get(square) == :ferry_lane {
      lane.push(square)
    } else {
      lines.push("{jetty_keeper(bay, square)}: you have claimed our jetty at {square}!")
    }
  }

  if not lane.is_empty() {
    lines.push("Ferry Company: you have claimed our lane at {listed(lane)}!")
  }

  for square in found.unclaimed {
    subject = if bay.terrain.get(square) == :sea_gate {
      "Navy: the sea gate"
    } else {
      "Ministry of Lunch: the oyster bed"
    }

    lines.push("{subject} at {square} {allegiance(bay, buoys, square)}.")
  }

  if found.cut_off.first() is some(first) {
    others = found.cut_off.size - 1
    rest = if others == 0 {
      ""
    } else {
      " or {others.with_noun("other square", "other squares")} of ours"
    }

    lines.push("Post Office: no corridor leads to {first}{rest}.")
  }

  lines
}

// Says who owns a square of water, in words that follow its name.
pub fn allegiance(bay: Bay, buoys: [Square], square: Square) -> Text {
  nation = owner(bay, buoys, square) else return "is tied, so it's nobody's"
  "belongs to the {nation.title}"
}

// A jetty is kept by the neighbor whose flag is nearest to it.
fn jetty_keeper(bay: Bay, jetty: Square) -> Text {
  flag = bay.neighbors.min_by(neighbor => neighbor.square.squared_distance(jetty))
    else panic("a bay with a jetty can only be won if it has a neighbor")
  flag.nation.title
}

pub fn refusal(reason: Refusal) -> Text {
  match reason {
    :off_the_chart(square) => "{square} is off the chart."
    :not_open_water(square, terrain) => "A buoy needs open water, and {square} is {terrain.title}."
    :occupied(square) => "There's already a flag at {square}."
    :no_buoy_there(square) => "You have no buoy at {square}."
    :named_twice(square) => "That order names {square} twice."
    :too_few_buoys => "There aren't enough buoys left in the boat. Lift one, or move one."
    :beyond_supply(supply) => "This bay gives you only {supply.with_noun("buoy", "buoys")}."
  }
}
