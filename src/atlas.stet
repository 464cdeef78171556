// The bays of the Republic's story, from the easiest to the hardest.
import ./bay { Bay }
import ./puzzle { Puzzle }

fn charted(title: Str, briefing: Str, buoys: Size, sketch: Str) -> Puzzle {
  Puzzle.of(title, briefing, Bay.from_sketch(sketch, buoys)) else panic("a charted bay can be won")
}

// As a constant, this is worked out by the build, which stops at a bay that can't be won.
pub const story: List<Puzzle> = [
  charted(
    title: "Independence Cove",
    briefing: "You have a flag, an anthem and two oars. A nation also needs lunch, and a way out. One buoy should do, if it leaves the jetties alone.",
    buoys: 1,
    sketch: """
      # # # # # j # # #
      # . . . . . . P .
      # . R . . o . . .
      # . . . . . . . s
      # # . . . . D . .
      # # # # j # # # #
      """,
  ),
  charted(
    title: "Ferry Narrows",
    briefing: "The ferry has not changed course since 1974. Slip between its lane and the Kayak Khanate, and keep the country in one piece.",
    buoys: 2,
    sketch: """
      # # # # j # # # # #
      # . . . K . o . . .
      # R . . . . . . . s
      # . . . . . . . . .
      # . . . . = = = = =
      # # . D . = . . T .
      # # # # # # # # # #
      """,
  ),
  charted(
    title: "Gull Rock",
    briefing: "A flag's claim carries straight over the rock. A rowboat, as the Navy has established, does not.",
    buoys: 2,
    sketch: """
      # # # j # # # # # # #
      # D . . K . . . . . T
      # . . . # # o . . . .
      # . R . # # # . . . s
      # . . . . # . . . . .
      # # . . . o . . P . .
      # # # # # # # j # # #
      """,
  ),
  charted(
    title: "Regatta Reach",
    briefing: "The Yacht Empire has moored across the way to the sea and is serving drinks. You will have to go around the back.",
    buoys: 3,
    sketch: """
      # # # # # j # # # # # #
      # . . . K . . . # # # #
      # R . . . . . . T j # #
      # . . . . . . o . . o .
      # j . . . . . . . . . .
      # # D . . = = = = Y . .
      # # # . . = . . = . . s
      # # # # # # . P = . . .
      """,
  ),
  charted(
    title: "The Northwest Passage",
    briefing: "The sea lies north, past a long stretch of ferry lane. The Attorney General advises that a tie on the lane is perfectly legal.",
    buoys: 3,
    sketch: """
      # # D . s . . = . . # # #
      # . . . . K . = T . . # #
      # . . . . . . = . . . . #
      # j . . . o . = = = = = #
      # . D . # # . . Y . . . #
      # . . . # # . . . . . . #
      # # . . . P . o . . R . #
      # # # # # # j # # # # # #
      """,
  ),
  charted(
    title: "Summit Sound",
    briefing: "Five powers have gathered to discuss the Rowboat Question. You were not invited, but you are in the middle of the table.",
    buoys: 4,
    sketch: """
      # # # j # # # # # # j # # #
      # . D . . P . . . T . . . #
      # . . . # . . . . . o . . .
      # o . . o . . . . # . . . .
      # j D . . . . R . . . . . .
      # . . . . . . . o . . . = =
      # . . . . # . . . Y . . = #
      # # . K . . P . . . . . = #
      # # # # j # # . s . . # # #
      """,
  ),
  charted(
    title: "The Long Way Round",
    briefing: "You can smell the sea from here. Unfortunately it is on the other side of the ferry.",
    buoys: 4,
    sketch: """
      # # # # j # # # # # # # #
      # . . K . . . o . . . . .
      # . . . . . . . P . . . s
      # D . . . . . . . . . Y .
      # j . . . . # = = = = = =
      # . . . . . # . . . . . .
      # . . . . o . . . . . R .
      # # D . . . . . T . . . .
      # # # # # # # # j # # # #
      """,
  ),
  charted(
    title: "The Gulf of Recognition",
    briefing: "Every flag on the coast is out, and the treasury has gone on five buoys. Draw this border, and they will have to put you on the map.",
    buoys: 5,
    sketch: """
      # # # # # j # # # # # j # # #
      # . . . . . D . o . P . . T .
      # . R . . . . . . . . . . . s
      # . . . . . . . # # . o . . .
      # = = = = . . K # j . . . . Y
      # . D . = . . . . . P . . . .
      # j . . = . . . . . . = = = =
      # # . . = o . . K . . = T . .
      # # # . = . . # j # # # # # .
      """,
  ),
]

// Bays are numbered from 1, and those after the story's are invented.
pub const first_uncharted = story.size + 1

pub fn is_charted(number: Int) -> Bool { number < first_uncharted }
