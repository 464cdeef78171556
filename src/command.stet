// Reads a line that the player typed.
import ./square { Square }

pub type BayNumber = Int where it >= 1

pub type Command =
  | toggle(List<Square>)
  | anchor(List<Square>)
  | lift(List<Square>)
  | move(from: Square, to: Square)
  | clear
  | undo
  | look
  | survey(Square?)
  | why(Square)
  | hint
  | bays
  | sail_to(BayNumber)
  | next
  | help
  | quit

pub const help = """
  anchor E4     anchor a buoy on open water (or several: anchor E4 G2)
  lift E4       take a buoy back into the boat
  move E4 F5    move a buoy
  E4            short for anchor E4, or for lift E4 if your buoy is there
  undo, clear   take back the last move, or lift every buoy
  look          draw the borders and list the protests
  survey        mark where a buoy could go, and where it would cause an incident
  survey F3     mark just the places from which a buoy would claim F3
  why F3        show the distances that decide F3, and what a buoy there does
  hint          ask the pilot for a nudge, and again for the exact square
  bays          list the bays
  bay 3         sail to bay 3, won or not
  next          sail to the first bay after this one that you haven't won
  save FILE     write the voyage to a new log, and keep it up from then on
                (to resume it another day, start the game with --log FILE)
  help, quit
  """

// Returns the rest of the line if it begins with the word save. That isn't a Command, since it's
// no part of the game, and its name keeps its case and commas.
pub fn file_to_save(line: Str) -> Str? {
  words = line.lower_ascii().replace(",", " ")
  if words.words().first() != "save" { return none }
  line[(try words.find_bytes("save")) + "save".size..].trim()
}

// Returns none if the line isn't a command.
pub fn parse(line: Str) -> Command? {
  lowered = line.lower_ascii().replace(",", " ")
  words = lowered.words().list()
  match words {
    [] | ["look"] | ["map"] => :look
    ["anchor", _, ..] => :anchor(try parse_squares(words[1..]))
    ["lift", _, ..] => :lift(try parse_squares(words[1..]))
    ["move", from, to] | ["move", from, "to", to] =>
      :move(try Square.parse(from), try Square.parse(to))
    ["clear"] => :clear
    ["undo"] => :undo
    ["survey"] => :survey(none)
    ["survey", square] => :survey(try Square.parse(square))
    ["why", square] => :why(try Square.parse(square))
    ["hint"] => :hint
    ["bays"] => :bays
    ["bay", number] => :sail_to(try BayNumber.of(try number.to_int()))
    ["next"] => :next
    ["help"] | ["?"] => :help
    ["quit"] | ["exit"] | ["q"] => :quit
    else => :toggle(try parse_squares(words))
  }
}

pub fn order_to_sail(number: BayNumber) -> Text {
  claim if parse(result) returns order { order == :sail_to(number) }

  line = "bay {number}"
  prove line.bytes.word_list() == ["bay".bytes, decimal(number)]
  line
}

// One "and" may come between any two squares, as it does in the lists that the game prints.
fn parse_squares(words: [Str]) -> List<Square>? {
  var squares = List<Square>()
  for i, word in words {
    if word == "and" and 0 < i < words.size - 1 and words[i - 1] != "and" { continue }
    squares.push(try Square.parse(word))
  }

  squares
}
