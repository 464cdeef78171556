# The Republic of Rowboat

Your rowboat has declared independence on a crowded bay, where every patch of water belongs to whoever has the nearest flag, and a tie is nobody's. Anchor a few buoys so that your waters hold every oyster bed (`O`) and the sea gate (`S`), hold no ferry lane (`===`) or jetty (`###`), and are all in one piece.

There are eight bays in the story, and an invented one for every number after that. Build it, and run it in a UTF-8 terminal:

    stet build
    tmp/main

It reads one order from each line. In the first bay, `f2` wins the oysters, but goes too far:

```
     A   B   C   D   E   F   G   H   I
                       ┏━━━┓
 1  ▒▒▒▒▒▒▒▒▒▒▒▒▒▒▒▒▒▒▒┃!#!┃▒▒▒▒▒▒▒▒▒▒▒  1
    ▒▒▒┏━━━━━━━━━━━━━━━┛   ┃   ┌───────┐
 2  ▒▒▒┃ ~   ~   ~   ~  (*)┃ : │[P]  . │ 2
    ▒▒▒┃                   ┃   │       │
 3  ▒▒▒┃ ~  (R)  ~   ~  ~O~┃ : │ .   . │ 3
    ▒▒▒┃           ┏━━━┯━━━┹───┴───┬───┘
 4  ▒▒▒┃ ~   ~   ~ ┃ : │ .   .   . │ S   4
    ▒▒▒┗━━━┓       ┠───┘           └───┐
 5  ▒▒▒▒▒▒▒┃ ~   ~ ┃ .   .  [D]  .   . │ 5
    ▒▒▒▒▒▒▒┗━━━━━━━┩   ┌───────────────┘
 6  ▒▒▒▒▒▒▒▒▒▒▒▒▒▒▒│###│▒▒▒▒▒▒▒▒▒▒▒▒▒▒▒  6
                   └───┘
     A   B   C   D   E   F   G   H   I

Buoys: F2, with 0 in the boat.
Protests:
- Pedalo Principality: you have claimed our jetty at F1!
- Navy: the sea gate at I4 is tied, so it's nobody's.
```

| Order | What it does |
|-|-|
| `anchor E4`, `move E4 F5`, `lift F5` | Handles the buoys. A bare `E4` anchors one, or lifts the one that's there |
| `undo`, `clear` | Takes back the last move, or lifts every buoy |
| `look` | Draws the borders and lists the protests |
| `survey` | Marks where a buoy could go, and where it would cause an incident |
| `survey F3` | Marks just the places from which a buoy would claim F3 |
| `why F3` | Shows the squared distances that decide F3, and for a free square, what a buoy there would do |
| `hint` | Says what to lift, or roughly where to anchor next. Ask again for the exact square |
| `bays`, `bay 3`, `next` | Lists the bays, or sails to another |
| `help`, `quit` | Shows the rules and the chart's legend, or leaves |

## How far it's checked

**Proved,** for every bay and layout, of the calls that return:
- Water belongs to the nation with the strictly nearest flag, by exact squared distance. A tie between nations is nobody's.
- A layout wins exactly when its waters all connect to the rowboat, and hold every required square and no forbidden one.
- The squares under protest are exactly those that are forbidden but claimed, required but unclaimed, or cut off. Wording and drawing them is only tested.
- There are never more buoys out than were supplied, each is alone on open water, and a refused move changes nothing. That a legal move is carried out is only tested.
- A square where a buoy would cause an incident is in no winning layout. Marking those squares on the survey is only tested.

**Checked each time:** a bay is solved with its own buoys before it can be offered, when the program is built for the story, and on arrival for an invented bay. Each solution behind a hint is checked against the rules in the same way.

**Only tested:** that the search finds a win whenever there is one (against trying every layout on small bays), and so that a hint's "no winning border" is true. Also that following the hints wins, that inventing a bay comes to an end, and the reading of orders.
