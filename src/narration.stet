// Puts the voyage into words: the welcome, an arrival, a win, the list of bays and the farewell.
import ./atlas { first_uncharted, is_charted, story }
import ./chart
import ./command
import ./prose { listed, paragraph }
import ./protests { wins }
import ./report
import ./voyage { Voyage }

const rules = """
  Every patch of water belongs to whoever has the nearest flag, and a tie is
  nobody's. Anchor your buoys so that your waters hold every oyster bed and the
  sea gate, hold no ferry lane or jetty, and are in one piece, side to side.
  """

pub fn welcome(voyage: Voyage, dropped_line: Int? = none) -> Text {
  notice = if dropped_line is some(number) {
    "Line {number} of the log had no line ending, so it was dropped.\n"
  } else {
    ""
  }

  invitation = if voyage.orders.is_empty() {
    "Type a square, such as E4, to anchor a buoy there. Type help for the rest."
  } else {
    "Welcome back. The log shows {tally(voyage)}. Type bays for the list."
  }

  "THE REPUBLIC OF ROWBOAT\n\n{rules}\n\n{chart.legend}\n\n{arrival(voyage)}\n\n{notice}{invitation}"
}

pub fn help() -> Text { "{rules}\n\n{chart.legend}\n\n{command.help}" }

pub fn farewell(voyage: Voyage) -> Text { "The Republic ships its oars, with {tally(voyage)}." }

fn tally(voyage: Voyage) -> Text { "{voyage.bays_won.size.with_noun("bay", "bays")} won" }

// `passed` counts the won bays that a `next` sailed past on the way.
pub fn arrival(voyage: Voyage, passed: Int = 0) -> Text {
  preface = if passed > 0 {
    "You sail past {passed.with_noun("bay", "bays")} that you have won.\n\n"
  } else {
    ""
  }

  puzzle = voyage.here.puzzle
  "{preface}Bay {voyage.number}: {puzzle.title}\n{paragraph(puzzle.briefing)}\n\n{situation(voyage)}"
}

// What `look` prints.
pub fn situation(voyage: Voyage) -> Text {
  text = report.situation(voyage.here.game.bay, voyage.here.game.buoys)
  if not wins(voyage.here.game.bay, voyage.here.game.buoys) { return text }
  finale = if voyage.bays_won.count(is_charted) == story.size {
    "With every charted bay won, the Republic has a seat at the United Nations.\nIt is asked to leave its oars outside.\n"
  } else {
    ""
  }

  "{text}\n\n*** The Republic is recognized in {voyage.here.puzzle.title}! ***\n{finale}{way_on(voyage)}"
}

pub fn way_on(voyage: Voyage) -> Str {
  if voyage.can_sail_on() {
    "Type next to sail on."
  } else {
    "No unwon bay lies ahead. Type bays for the list."
  }
}

pub fn bays(voyage: Voyage) -> Text {
  under_way = voyage.bays_under_way()
  (charted_bays(voyage, under_way) + uncharted_bays(voyage, under_way)).join("\n")
}

// A row for each bay of the story.
fn charted_bays(voyage: Voyage, under_way: Map<Int, Size>) -> List<Text> {
  var lines = List<Text>()
  for index, puzzle in story {
    number = index + 1
    supply = puzzle.bay.buoy_supply.with_noun("buoy", "buoys")
    progress = if voyage.bays_won.has(number) {
      ", won"
    } else if under_way.get(number) is some(count) {
      ", {count} anchored"
    } else {
      ""
    }

    here = if number == voyage.number { " (you are here)" } else { "" }
    lines.push("{number}  {puzzle.title.pad_end(24)} {supply}{progress}{here}")
  }

  lines
}

// Sentences about the rest, which name only the bays that there's something to say of.
fn uncharted_bays(voyage: Voyage, under_way: Map<Int, Size>) -> List<Text> {
  var lines: List<Text> = [
    "Bays {first_uncharted} and up are uncharted. Sail to any number you like.",
  ]
  discoveries = uncharted_among(voyage.bays_won.keys())
  if not discoveries.is_empty() {
    lines.push(paragraph("Of those, you have won {listed(discoveries)}."))
  }

  unfinished = uncharted_among(under_way.keys())
  if not unfinished.is_empty() {
    noun = if unfinished.size == 1 { "bay" } else { "bays" }
    lines.push(paragraph("You have buoys out in {noun} {listed(unfinished)}."))
  }

  if not is_charted(voyage.number) {
    lines.push("You are in bay {voyage.number}, {voyage.here.puzzle.title}.")
  }

  lines
}

fn uncharted_among(numbers: [Int]) -> List<Int> {
  numbers.filter(number => not is_charted(number)).sorted()
}
