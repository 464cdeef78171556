// Draws a bay and its borders. Each square is three characters wide, and there's a row and a
// column between squares for the borders, which makes a square look about as tall as it's wide.
import ./bay { Bay, Nation, Terrain }
import ./ownership { owner }
import ./protests { protests }
import ./square { Square, column_letter }

// The Republic's border is heavy, and its neighbors' are light.
type Stroke = blank | light | heavy

// By the stroke that goes up, and then in base 3 by those that go right, down and left.
const junctions: List<List<Char>> = [
  " ╴╸╷┐┑╻┒┓╶─╾┌┬┭┎┰┱╺╼━┍┮┯┏┲┳".char_list(),
  "╵┘┙│┤┥╽┧┪└┴┵├┼┽┟╁╅┕┶┷┝┾┿┢╆╈".char_list(),
  "╹┚┛╿┦┩┃┨┫┖┸┹┞╀╃┠╂╉┗┺┻┡╄╇┣╊╋".char_list(),
]

fn junction(up: Stroke, right: Stroke, down: Stroke, left: Stroke) -> Text {
  "{junctions[Int(up)][Int(right) * 9 + Int(down) * 3 + Int(left)]}"
}

type Status = ours | cut_off | foreign | unowned

table symbol(terrain: Terrain, status: Status) -> Str {
  :land       | _                 => "▒▒▒"
  :water      | :ours             => " ~ "
  :water      | :cut_off          => " ? "
  :water      | :foreign          => " . "
  :water      | :unowned          => " : "
  :oysters    | :ours or :cut_off => "~O~"
  :oysters    | _                 => " O "
  :sea_gate   | :ours or :cut_off => "~S~"
  :sea_gate   | _                 => " S "
  :ferry_lane | :ours or :cut_off => "!=!"
  :ferry_lane | _                 => "==="
  :jetty      | :ours or :cut_off => "!#!"
  :jetty      | _                 => "###"
}

pub const legend = """
  (R) your rowboat     O  oyster bed: claim it    ~  yours, inside the heavy line
  (*) your buoy        S  sea gate: claim it      ?  yours, but cut off
  [D] a rival flag    === ferry lane: keep off    .  a neighbor's
  ▒▒▒ land            ### jetty: keep off         :  tied, so nobody's
  """

// What's drawn in a square.
data Tile { text: Text, owner: Nation?, is_land: Bool }

fn tiles(bay: Bay, buoys: [Square], marks: Map<Square, Text>) -> Map<(Int, Int), Tile> {
  cut_off = protests(bay, buoys).cut_off
  var drawn = Map<(Int, Int), Tile>()
  for square, terrain in bay.terrain {
    nation = owner(bay, buoys, square)
    status: Status = match nation {
      none => :unowned
      some(:rowboat) => if cut_off.has(square) { :cut_off } else { :ours }
      some(_) => :foreign
    }

    text = flag_symbol(bay, buoys, square) else marks.get(square) else symbol(terrain, status)
    drawn[(square.column, square.row)] = Tile { text, owner: nation, is_land: terrain == :land }
  }

  drawn
}

fn flag_symbol(bay: Bay, buoys: [Square], square: Square) -> Text? {
  if square == bay.rowboat { return "(R)" }
  if buoys.has(square) { return "(*)" }
  flag = try bay.neighbors.first_where(neighbor => neighbor.square == square)
  "[{Char(flag.nation.initial)}]"
}

fn border(a: Nation?, b: Nation?) -> Stroke {
  if a == b { :blank } else if a == :rowboat or b == :rowboat { :heavy } else { :light }
}

// Returns the line above a row of squares, and the row's own line.
fn draw_row(drawn: Map<(Int, Int), Tile>, width: Int, row: Int) -> (Text, Text) {
  var above = "", line = ""
  for column in 0..=width {
    north_west = drawn.get((column - 1, row - 1)) else off_chart
    north = drawn.get((column, row - 1)) else off_chart
    west = drawn.get((column - 1, row)) else off_chart
    here = drawn.get((column, row)) else off_chart
    up = border(north_west.owner, north.owner)
    right = border(north.owner, here.owner)
    down = border(west.owner, here.owner)
    left = border(north_west.owner, west.owner)
    is_inland = north_west.is_land and north.is_land and west.is_land and here.is_land
    above.add(if is_inland { "▒" } else { junction(up, right, down, left) })
    above.add(
      if north.is_land and here.is_land {
        "▒▒▒"
      } else {
        junction(:blank, right, :blank, right).repeat(3)
      }
    )
    line.add(if west.is_land and here.is_land { "▒" } else { junction(down, :blank, down, :blank) })
    line.add(here.text)
  }

  (above, line)
}

const off_chart = Tile { text: "   ", owner: none, is_land: false }

// Each of the `marks` is three characters, which replace its square's symbol unless a flag is
// there.
pub fn draw(bay: Bay, buoys: [Square], marks: Map<Square, Text> = Map()) -> Text {
  drawn = tiles(bay, buoys, marks)
  var letters = "  "
  for column in 0..bay.width { letters.add("   {column_letter(column)}") }
  var lines: List<Text> = [letters]
  for row in 0..=bay.height {
    (above, line) = draw_row(drawn, bay.width, row)
    lines.push("   {above}".trim_end())
    number = "{row + 1}"
    if row < bay.height {
      lines.push("{number.pad_start(2)} {line.trim_suffix("  ")}{number}")
    }
  }

  lines.push(letters)
  lines.join("\n")
}
