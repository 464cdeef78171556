import ./helpers { at, squares, to_place }
import ./model { Model, Place }
import ./samples

const cove = Bay.from_sketch("R . . . . . o =\n# # . Y . . . =\n# # s . j . . D", 3)

test "borders, ties and cut-off waters are drawn" {
  expect draw(cove, squares("F1")) == """
         A   B   C   D   E   F   G   H
       ┏━━━━━━━┱───────┲━━━━━━━━━━━┓
     1 ┃(R)  ~ ┃ .   . ┃ ?  (*) ~O~┃===  1
       ┗━━━━━━━┩       ┗━━━┓   ┏━━━╃───┐
     2  ▒▒▒▒▒▒▒│ .  [Y]  . ┃ ? ┃ : │===│ 2
        ▒▒▒▒▒▒▒│           ┡━━━╃───┘   │
     3  ▒▒▒▒▒▒▒│ S   .  ###│ : │ .  [D]│ 3
               └───────────┘   └───────┘
         A   B   C   D   E   F   G   H
    """
}

test "incidents stand out" {
  expect draw(cove, squares("F3")).contains("!#!")
  expect draw(cove, squares("G2")).contains("!=!")
}

test "a sea gate or an oyster bed that's yours is drawn as yours, even if it's cut off" {
  expect draw(Bay.from_sketch("R s o . . D o s", 0), [])
    .contains("┃(R) ~S~ ~O~┃ .   .  [D]  O   S │")
  expect draw(Bay.from_sketch("R # s o . . . D", 0), []).contains("┃(R)┃▒▒▒┃~S~ ~O~┃")
}

test "a mark replaces water, but not a flag" {
  marks = Map<Square, Text>.of_pairs([(at("A1"), " + "), (at("B1"), " x ")])
  expect draw(cove, [], marks).contains("┃(R)  x ┃")
}

fn expected_symbol(plain: Model, buoys: [Place], cut_off: [Place], place: Place) -> Text {
  nation = plain.owner(buoys, place)
  match (plain.marks[place], nation == 'R') {
    ('#', _) => "▒▒▒"
    ('R', _) => "(R)"
    ('o', true) => "~O~"
    ('o', false) => " O "
    ('s', true) => "~S~"
    ('s', false) => " S "
    ('=', true) => "!=!"
    ('=', false) => "==="
    ('j', true) => "!#!"
    ('j', false) => "###"
    ('.', _) if buoys.has(place) => "(*)"
    ('.', true) => if cut_off.has(place) { " ? " } else { " ~ " }
    ('.', false) => if nation is none { " : " } else { " . " }
    (initial, _) => "[{Char(initial)}]"
  }
}

test "every square, and the border on each of its sides, is drawn as the model has it" {
  (bay, anchored) = samples.story_layout(each(0..samples.count))
  plain = Model.of(bay)
  buoys = anchored.map(to_place)
  cut_off = plain.cut_off(buoys)
  owners = Map.of(plain.marks.keys(), place => (place, plain.owner(buoys, place) else ' '))

  // The chart leaves off the blanks at the end of a line.
  picture = draw(bay, anchored).lines().map(line => line.pad_end(80).char_list())
  for (column, row), nation in owners {
    (x, y) = (5 + 4 * column, 2 + 2 * row)  // the middle of the square
    expect picture[y][x - 1..x + 2]
      == expected_symbol(plain, buoys, cut_off, (column, row)).char_list()
    for (across, down) in [(-1, 0), (1, 0), (0, -1), (0, 1)] {
      beyond = owners.get((column + across, row + down)) else ' '
      is_inland =
        plain.marks[(column, row)] == '#' and plain.marks.get((column + across, row + down)) == '#'
      (heavy, light) = if down == 0 { ("┃", "│") } else { ("━", "─") }
      expect "{picture[y + down][x + 2 * across]}"
        == if nation == beyond {
          if is_inland { "▒" } else { " " }
        } else {
          if nation == 'R' or beyond == 'R' { heavy } else { light }
        }
    }
  }
}

// The box-drawing characters that have a line on each side, going by their names in Unicode.
table Arm | x: Int | y: Int | light: Str                    | heavy: Str {
  up      | 0      | -1     | "│└┕┘┙├┝┟┢┤┥┧┪┴┵┶┷┼┽┾┿╁╅╆╈╵╽" | "┃┖┗┚┛┞┠┡┣┦┨┩┫┸┹┺┻╀╂╃╄╇╉╊╋╹╿"
  right   | 1      | 0      | "─┌┎└┖├┞┟┠┬┭┰┱┴┵┸┹┼┽╀╁╂╃╅╉╶╾" | "━┍┏┕┗┝┡┢┣┮┯┲┳┶┷┺┻┾┿╄╆╇╈╊╋╺╼"
  down    | 0      | 1      | "│┌┍┐┑├┝┞┡┤┥┦┩┬┭┮┯┼┽┾┿╀╃╄╇╷╿" | "┃┎┏┒┓┟┠┢┣┧┨┪┫┰┱┲┳╁╂╅╆╈╉╊╋╻╽"
  left    | -1     | 0      | "─┐┒┘┚┤┦┧┨┬┮┰┲┴┶┸┺┼┾╀╁╂╄╆╊╴╼" | "━┑┓┙┛┥┩┪┫┭┯┱┳┵┷┹┻┽┿╃╅╇╈╉╋╸╾"
}

fn Arm.of(self, drawn: Char) -> Stroke {
  if @heavy.contains("{drawn}") {
    :heavy
  } else if @light.contains("{drawn}") {
    :light
  } else {
    :blank
  }
}

test "each corner joins the borders that meet there, and no others" {
  (bay, buoys) = samples.story_layout(each(0..samples.count))
  picture = draw(bay, buoys).lines().map(line => line.pad_end(80).char_list())
  for y in 1..=1 + 2 * bay.height by 2 {
    for x in 3..=3 + 4 * bay.width by 4 {
      for arm in Arm.all {
        expect arm.of(picture[y][x]) == arm.of(picture[y + arm.y][x + arm.x])
      }
    }
  }
}
