// Whole sittings, word for word. The charts are left out, since chart.tests and survey.tests
// compare them with the model.
import ./session { Session }

// Types each line that begins with "> ", and expects the lines below it as the reply.
fn expect_transcript(expected: Str) {
  var session = Session(), seen = List<Text>()
  for order in expected.lines().filter_map(line => line.strip_prefix("> ")) {
    seen.push("> {order}")
    var is_in_chart = false
    for line in session.respond(order).lines() {
      if line.trim().starts_with("A   B") {
        is_in_chart = not is_in_chart
      } else if not is_in_chart and not line.is_empty() {
        seen.push(line)
      }
    }
  }

  expect seen.join("\n") == expected
}

test "surveys of the whole bay, of a square and of what can't be claimed" {
  expect_transcript("""
    > survey
    + a buoy could go here    x a buoy here would cause an incident
    > survey i4
    + a buoy could go here    x a buoy here would cause an incident
    A buoy on any marked square would claim I4.
    > survey h2
    No free square is near enough to claim H2.
    > survey a1
    A1 is dry land, which nobody here wants.
    > survey z9
    Z9 is off the chart.
    > e3
    Buoys: E3, with 0 in the boat.
    Protests:
    - Navy: the sea gate at I4 is tied, so it's nobody's.
    > survey
    + a buoy could go here    x a buoy here would cause an incident
    > bay 2
    Bay 2: Ferry Narrows
    The ferry has not changed course since 1974. Slip between its lane and the
    Kayak Khanate, and keep the country in one piece.
    Buoys: none anchored, with 2 in the boat.
    Protests:
    - Ministry of Lunch: the oyster bed at G2 belongs to the Kayak Khanate.
    - Navy: the sea gate at J3 belongs to the Tugboat Union.
    > h2
    Buoys: H2, with 1 in the boat.
    Protests:
    - Post Office: no corridor leads to G2 or 9 other squares of ours.
    > SURVEY J3
    + a buoy could go here    x a buoy here would cause an incident
    A buoy on any marked square would claim J3.
    """)
}

test "why, for tied, owned, free and dry squares" {
  expect_transcript("""
    > why f3
    F3 is tied, so it's nobody's. Each nation's nearest flag:
      Pedalo Principality at H2   2² + 1² = 5
      Duchy of Dinghy at G5       1² + 2² = 5
      Republic of Rowboat at C3   3² + 0² = 9
    > why h3
    H3 belongs to the Pedalo Principality. Each nation's nearest flag:
      Pedalo Principality at H2   0² + 1² = 1
      Duchy of Dinghy at G5       1² + 2² = 5
      Republic of Rowboat at C3   5² + 0² = 25
    A buoy here would cause no incident, and would win you F3 and I4.
    > why f2
    F2 belongs to the Pedalo Principality. Each nation's nearest flag:
      Pedalo Principality at H2   2² + 0² = 4
      Republic of Rowboat at C3   3² + 1² = 10
      Duchy of Dinghy at G5       1² + 3² = 10
    A buoy here would cause an incident at F1.
    > why b2
    B2 belongs to the Republic of Rowboat. Each nation's nearest flag:
      Republic of Rowboat at C3   1² + 1² = 2
      Duchy of Dinghy at G5       5² + 3² = 34
      Pedalo Principality at H2   6² + 0² = 36
    A buoy here would cause no incident.
    > why h2
    H2 belongs to the Pedalo Principality. Each nation's nearest flag:
      Pedalo Principality at H2   0² + 0² = 0
      Duchy of Dinghy at G5       1² + 3² = 10
      Republic of Rowboat at C3   5² + 1² = 26
    > why a1
    A1 is dry land, which nobody here wants.
    > why z9
    Z9 is off the chart.
    > e3
    Buoys: E3, with 0 in the boat.
    Protests:
    - Navy: the sea gate at I4 is tied, so it's nobody's.
    > why e3
    E3 belongs to the Republic of Rowboat. Each nation's nearest flag:
      Republic of Rowboat at E3   0² + 0² = 0
      Duchy of Dinghy at G5       2² + 2² = 8
      Pedalo Principality at H2   3² + 1² = 10
    > why g3
    G3 belongs to the Pedalo Principality. Each nation's nearest flag:
      Pedalo Principality at H2   1² + 1² = 2
      Republic of Rowboat at E3   2² + 0² = 4
      Duchy of Dinghy at G5       0² + 2² = 4
    A buoy here would cause no incident.
    > bay 2
    Bay 2: Ferry Narrows
    The ferry has not changed course since 1974. Slip between its lane and the
    Kayak Khanate, and keep the country in one piece.
    Buoys: none anchored, with 2 in the boat.
    Protests:
    - Ministry of Lunch: the oyster bed at G2 belongs to the Kayak Khanate.
    - Navy: the sea gate at J3 belongs to the Tugboat Union.
    > why g4
    G4 is tied, so it's nobody's. Each nation's nearest flag:
      Kayak Khanate at E2         2² + 2² = 8
      Tugboat Union at I6         2² + 2² = 8
      Duchy of Dinghy at D6       3² + 2² = 13
      Republic of Rowboat at B3   5² + 1² = 26
    A buoy here would cause an incident at F5 and G5.
    """)
}

test "hints from an incident to a win, and what doesn't make one vague again" {
  expect_transcript("""
    > f2
    Buoys: F2, with 0 in the boat.
    Protests:
    - Pedalo Principality: you have claimed our jetty at F1!
    - Navy: the sea gate at I4 is tied, so it's nobody's.
    > hint
    Lift F2. A buoy there causes an incident, whatever the others do.
    > move f2 b2
    Buoys: B2, with 0 in the boat.
    Protests:
    - Ministry of Lunch: the oyster bed at F3 is tied, so it's nobody's.
    - Navy: the sea gate at I4 is tied, so it's nobody's.
    > hint
    No winning border keeps that buoy. Lift B2, and you can still win.
    > clear
    Buoys: none anchored, with 1 in the boat.
    Protests:
    - Ministry of Lunch: the oyster bed at F3 is tied, so it's nobody's.
    - Navy: the sea gate at I4 is tied, so it's nobody's.
    > hint
    You can win from here. The pilot would put a buoy somewhere in the patch
    from G1 to I3. Type hint again for the square.
    > why h3
    H3 belongs to the Pedalo Principality. Each nation's nearest flag:
      Pedalo Principality at H2   0² + 1² = 1
      Duchy of Dinghy at G5       1² + 2² = 5
      Republic of Rowboat at C3   5² + 0² = 25
    A buoy here would cause no incident, and would win you F3 and I4.
    > hint
    The pilot sighs, and points at H3.
    > h3
    Buoys: H3, with 0 in the boat.
    Protests: none.
    *** The Republic is recognized in Independence Cove! ***
    Type next to sail on.
    > hint
    The bay is won, and the pilot has gone to lunch.
    > bay 2
    Bay 2: Ferry Narrows
    The ferry has not changed course since 1974. Slip between its lane and the
    Kayak Khanate, and keep the country in one piece.
    Buoys: none anchored, with 2 in the boat.
    Protests:
    - Ministry of Lunch: the oyster bed at G2 belongs to the Kayak Khanate.
    - Navy: the sea gate at J3 belongs to the Tugboat Union.
    > b2 h2
    Buoys: B2 and H2, with 0 in the boat.
    Protests:
    - Post Office: no corridor leads to G2 or 9 other squares of ours.
    > hint
    No winning border keeps all of those buoys together. Lift B2, and you can
    still win.
    > lift b2
    Buoys: H2, with 1 in the boat.
    Protests:
    - Post Office: no corridor leads to G2 or 9 other squares of ours.
    > hint
    You can win from here. The pilot would put a buoy somewhere in the patch
    from D1 to F3. Type hint again for the square.
    > look
    Buoys: H2, with 1 in the boat.
    Protests:
    - Post Office: no corridor leads to G2 or 9 other squares of ours.
    > hint
    The pilot sighs, and points at E3.
    > h4
    Buoys: H2 and H4, with 0 in the boat.
    Protests:
    - Ferry Company: you have claimed our lane at G5 and H5!
    - Post Office: no corridor leads to G2 or 14 other squares of ours.
    > hint
    Lift H4. A buoy there causes an incident, whatever the others do.
    """)
}

test "many protests at once, in the larger bays" {
  expect_transcript("""
    > bay 8
    Bay 8: The Gulf of Recognition
    Every flag on the coast is out, and the treasury has gone on five buoys.
    Draw this border, and they will have to put you on the map.
    Buoys: none anchored, with 5 in the boat.
    Protests:
    - Ministry of Lunch: the oyster bed at I2 is tied, so it's nobody's.
    - Navy: the sea gate at O3 belongs to the Tugboat Union.
    - Ministry of Lunch: the oyster bed at L4 belongs to the Pedalo
      Principality.
    - Ministry of Lunch: the oyster bed at F8 belongs to the Kayak Khanate.
    > g3 f5 j6 n4 k3
    Buoys: G3, F5, J6, N4 and K3, with 0 in the boat.
    Protests:
    - Pedalo Principality: you have claimed our jetty at J5!
    - Ferry Company: you have claimed our lane at E5 and E6!
    - Ministry of Lunch: the oyster bed at I2 is tied, so it's nobody's.
    - Navy: the sea gate at O3 is tied, so it's nobody's.
    - Ministry of Lunch: the oyster bed at F8 is tied, so it's nobody's.
    - Post Office: no corridor leads to J5 or 3 other squares of ours.
    > survey
    + a buoy could go here    x a buoy here would cause an incident
    > clear
    Buoys: none anchored, with 5 in the boat.
    Protests:
    - Ministry of Lunch: the oyster bed at I2 is tied, so it's nobody's.
    - Navy: the sea gate at O3 belongs to the Tugboat Union.
    - Ministry of Lunch: the oyster bed at L4 belongs to the Pedalo
      Principality.
    - Ministry of Lunch: the oyster bed at F8 belongs to the Kayak Khanate.
    > k3
    Buoys: K3, with 4 in the boat.
    Protests:
    - Ministry of Lunch: the oyster bed at I2 is tied, so it's nobody's.
    - Navy: the sea gate at O3 belongs to the Tugboat Union.
    - Ministry of Lunch: the oyster bed at F8 belongs to the Kayak Khanate.
    - Post Office: no corridor leads to I3 or 5 other squares of ours.
    > bay 5
    Bay 5: The Northwest Passage
    The sea lies north, past a long stretch of ferry lane. The Attorney General
    advises that a tie on the lane is perfectly legal.
    Buoys: none anchored, with 3 in the boat.
    Protests:
    - Navy: the sea gate at E1 belongs to the Kayak Khanate.
    - Ministry of Lunch: the oyster bed at F4 belongs to the Kayak Khanate.
    - Ministry of Lunch: the oyster bed at H7 belongs to the Pedalo
      Principality.
    > i3 c4
    Buoys: I3 and C4, with 1 in the boat.
    Protests:
    - Duchy of Dinghy: you have claimed our jetty at B4!
    - Ferry Company: you have claimed our lane at H3!
    - Navy: the sea gate at E1 belongs to the Kayak Khanate.
    - Ministry of Lunch: the oyster bed at F4 belongs to the Kayak Khanate.
    - Ministry of Lunch: the oyster bed at H7 belongs to the Pedalo
      Principality.
    - Post Office: no corridor leads to B3 or 11 other squares of ours.
    """)
}
