import ./helpers { at, squares }

const cove = Bay.from_sketch("R . . . . . o =\n# # . Y . . . =\n# # s . j . . D", 3)

test "borders, ties and cut-off waters are drawn" {
  expect draw(cove, squares("F1")) == """
         A   B   C   D   E   F   G   H
       ┏━━━━━━━┱───────┲━━━━━━━━━━━┓
     1 ┃(R)  ~ ┃ .   . ┃ ?  (*) ~O~┃===  1
       ┗━━━━━━━┩       ┗━━━┓   ┏━━━╃───┐
     2  ▒▒▒▒▒▒▒│ .  [Y]  . ┃ ? ┃ : │===│ 2
        ▒▒▒▒▒▒▒│           ┡━━━╃───┘   │
     3  ▒▒▒▒▒▒▒│ S   .  ###│ : │ .  [D]│ 3
               └───────────┘   └───────┘
         A   B   C   D   E   F   G   H
    """
}

test "incidents stand out" {
  expect draw(cove, squares("F3")).contains("!#!")
  expect draw(cove, squares("G2")).contains("!=!")
}

test "a mark replaces water, but not a flag" {
  marks = Map<Square, Text>.of_pairs([(at("A1"), " + "), (at("B1"), " x ")])
  expect draw(cove, [], marks).contains("┃(R)  x ┃")
}
