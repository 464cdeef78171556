// Answers the player's questions about the chart, without solving it for them.
import ./bay { Bay, Flag }
import ./chart
import ./game { obstacle }
import ./ownership { all_flags, is_ours, would_claim }
import ./prose { listed, paragraph }
import ./report
import ./solver { incidents_from, is_safe }
import ./square { Square }

// Marks each of the squares by whether a buoy there would cause an incident.
fn marked_chart(bay: Bay, buoys: [Square], squares: [Square]) -> Text {
  var marks = Map<Square, Text>()
  for square in squares {
    marks[square] = if is_safe(bay, square) { " + " } else { " x " }
  }

  key = "+ a buoy could go here    x a buoy here would cause an incident"
  "{chart.draw(bay, buoys, marks)}\n\n{key}"
}

fn free_anchorages(bay: Bay, buoys: [Square]) -> List<Square> {
  bay.terrain.keys().filter(square => obstacle(bay, buoys, square) is none)
}

// Shows everywhere that a buoy could or couldn't go.
pub fn whole_bay(bay: Bay, buoys: [Square]) -> Text {
  marked_chart(bay, buoys, free_anchorages(bay, buoys))
}

// Shows where a buoy would have to go to claim the target.
pub fn approaches(bay: Bay, buoys: [Square], target: Square) -> Text {
  if not bay.is_wet(target) { return unownable(bay, target) }
  claimants = free_anchorages(bay, buoys).filter(square => would_claim(bay, square, target))
  if claimants.is_empty() { return "No free square is near enough to claim {target}." }
  "{marked_chart(bay, buoys, claimants)}\nA buoy on any marked square would claim {target}."
}

fn unownable(bay: Bay, square: Square) -> Text {
  if bay.terrain.has(square) {
    "{square} is dry land, which nobody here wants."
  } else {
    report.refusal(:off_the_chart(square))
  }
}

// Shows the arithmetic behind a square's owner, and what a buoy there would do.
pub fn explain(bay: Bay, buoys: [Square], square: Square) -> Text {
  if not bay.is_wet(square) { return unownable(bay, square) }
  var lines: List<Text> = [
    "{square} {report.allegiance(bay, buoys, square)}. Each nation's nearest flag:",
  ]
  flags = all_flags(bay, buoys).sorted_by(flag => flag.square.squared_distance(square))
  for i, flag in flags {
    if flags[..i].all(nearer => nearer.nation != flag.nation) {
      lines.push(measurement(flag, square))
    }
  }

  if obstacle(bay, buoys, square) is none { lines.push(paragraph(forecast(bay, buoys, square))) }
  lines.join("\n")
}

fn measurement(flag: Flag, square: Square) -> Text {
  across = (flag.square.column - square.column).abs()
  down = (flag.square.row - square.row).abs()
  label = "{flag.nation.title} at {flag.square}"
  "  {label.pad_end(27)} {across}² + {down}² = {flag.square.squared_distance(square)}"
}

fn forecast(bay: Bay, buoys: [Square], anchorage: Square) -> Text {
  incidents = incidents_from(bay, anchorage)
  if not incidents.is_empty() {
    return "A buoy here would cause an incident at {listed(incidents)}."
  }

  prizes = bay.squares_with(:required)
    .filter(square => would_claim(bay, anchorage, square) and not is_ours(bay, buoys, square))
  gain = if prizes.is_empty() { "" } else { ", and would win you {listed(prizes)}" }
  "A buoy here would cause no incident{gain}."
}
