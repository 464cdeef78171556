# The Republic of Rowboat

This is a territory puzzle for one player, which you play by typing lines in a terminal. Your rowboat has declared independence on a crowded bay, where every patch of water belongs to whoever has the nearest flag, and a tie is nobody's. You win a bay by anchoring a few flagged buoys so that your waters hold every oyster bed (`O`) and the sea gate (`S`), hold no ferry lane (`===`) or jetty (`###`), and are all in one piece.

There are eight charted bays in the story, and an invented, uncharted one for every number after that.

## How to play

Build the game, and run it in a UTF-8 terminal:

    stet build
    tmp/main

Type one order on each line. After each move, the game draws the borders and lists the protests, which are what keeps you from winning. Your rowboat is `(R)`, your buoys are `(*)`, and your waters lie inside the heavy line. In the first bay, typing `f2` wins the oysters, but goes too far:

```
     A   B   C   D   E   F   G   H   I
                       ┏━━━┓
 1  ▒▒▒▒▒▒▒▒▒▒▒▒▒▒▒▒▒▒▒┃!#!┃▒▒▒▒▒▒▒▒▒▒▒  1
    ▒▒▒┏━━━━━━━━━━━━━━━┛   ┃   ┌───────┐
 2  ▒▒▒┃ ~   ~   ~   ~  (*)┃ : │[P]  . │ 2
    ▒▒▒┃                   ┃   │       │
 3  ▒▒▒┃ ~  (R)  ~   ~  ~O~┃ : │ .   . │ 3
    ▒▒▒┃           ┏━━━┯━━━┹───┴───┬───┘
 4  ▒▒▒┃ ~   ~   ~ ┃ : │ .   .   . │ S   4
    ▒▒▒┗━━━┓       ┠───┘           └───┐
 5  ▒▒▒▒▒▒▒┃ ~   ~ ┃ .   .  [D]  .   . │ 5
    ▒▒▒▒▒▒▒┗━━━━━━━┩   ┌───────────────┘
 6  ▒▒▒▒▒▒▒▒▒▒▒▒▒▒▒│###│▒▒▒▒▒▒▒▒▒▒▒▒▒▒▒  6
                   └───┘
     A   B   C   D   E   F   G   H   I

Buoys: F2, with 0 in the boat.
Protests:
- Pedalo Principality: you have claimed our jetty at F1!
- Navy: the sea gate at I4 is tied, so it's nobody's.
```

| Order | What it does |
|-|-|
| `anchor E4`, `move E4 F5`, `lift F5` | These handle the buoys. A bare `E4` anchors one, or lifts the one that's there. You can anchor or lift several, as in `lift F4 and G4`. |
| `undo`, `clear` | The first takes back the last move in this bay, and the second lifts every buoy. |
| `look` | This draws the borders and lists the protests. |
| `survey` | This marks where a buoy could go, and where it would cause an incident by claiming a lane or a jetty. |
| `survey F3` | This marks just the places from which a buoy would claim F3. |
| `why F3` | This shows the squared distances that decide F3, and for a free square, what a buoy there would do. |
| `hint` | This says what to lift, or roughly where to anchor next. Ask again for the exact square. |
| `bays` | This lists the bays, with your wins and where you have buoys out. |
| `bay 3` | This sails to any bay, won or not. Each starts with no buoys out, and then keeps its buoys and its moves to undo. |
| `next` | This sails to the first bay after this one that you haven't won, charted or uncharted. It never goes back to an earlier one. |
| `save FILE` | This writes the voyage so far to a new log, and keeps it up from then on. |
| `help`, `quit` | The first shows the rules and the chart's legend, and the second leaves. |

## Carrying on another day

Quitting loses the voyage unless you keep a ship's log. Type `save voyage.log` during play, or start with `--log voyage.log`, which resumes the voyage in that file and keeps it up, or starts a new log if the file is missing or empty. You get back the bay that you were in, the bays won, and every bay's buoys and moves to undo. `save` never replaces a file, and without it or `--log` no file is touched.

This example starts with no voyage.log. The first run wins the first bay with `h3` and keeps a log, and the second resumes it. `tail` leaves out the charts.

```
$ printf 'h3\nquit\n' | tmp/main --log voyage.log | tail -n 9
Buoys: H3, with 0 in the boat.
Protests: none.

*** The Republic is recognized in Independence Cove! ***
Type next to sail on.


The Republic ships its oars, with 1 bay won.

$ cat voyage.log
Ship's log of the Republic of Rowboat
h3
$ printf 'quit\n' | tmp/main --log voyage.log | tail -n 5
Welcome back. The log shows 1 bay won. Type bays for the list.


The Republic ships its oars, with 1 bay won.

```

A log is plain text, which you can edit between sittings. After its heading, each line is an order that moves buoys or sails, in any spelling that you could type:

    Ship's log of the Republic of Rowboat
    h3
    next
    anchor h2 and e3
    undo

In a log, `next` always means the very next number, won or not, so older logs come back as you left them. When you type a `next` that passes bays, it's logged by where it took you, as in `bay 5`.

Each order is on the disk before it's answered, and if it can't be written the game ends with status 1. A last line with no ending can't be told from an order that was cut short, so it's dropped, and the welcome says so. `--log` refuses a file, with status 1 and the reason, if it lacks the heading, has any other kind of line or an order that the game would refuse, can't be read or written, or is being kept by another run. A refused file is left as it was.

If the log is moved, removed, replaced or edited during play, it's no longer being kept. Type `save` and a name that's free, and the whole voyage is written there and kept up. Until then, an order that would be logged ends the game with status 1 and no reply, and so does quitting. Touching the log, backing it up or changing its permissions does no harm.

### Limits
- Quotes in a `save` name are part of the name, so type `save my voyage.log` without them.
- If you mistype the name after `--log`, the game starts a new log without saying so.
- A log with a byte-order mark, which some editors add, is refused as having no heading.
- Resuming takes about 10 ms for each uncharted bay that you have visited.
- A `save` that can't lock its new file leaves it behind, though it says that the log can't be written.
- Some edits aren't noticed at once. An order goes by the file's size and times, so it can miss an edit that keeps the size and comes in the same instant as an earlier order: within a tick of the disk's clock, which is a few milliseconds, or two seconds on FAT. It can also miss one that doesn't move the times, such as a write through a memory mapping. Orders are then still added to the edited log. `save` and quitting compare every byte, so they notice those edits too, and miss only a change that's made as they read the file, or later.

## What is proved, and what is only tested

A proof holds for every bay and layout, but a test only tries some. The proofs don't cover which move a line asks for, such as which buoys `clear` lifts, or the words and charts that are printed. They don't rule out a crash, or say how long anything takes. `stet prove` checks the proofs, and `stet test --scripts` runs the tests.

### Borders and wins
**Proved.** Water belongs to the nation with the strictly nearest flag, by exact squared distance, and a tie is nobody's. A layout wins exactly when its waters all connect to the rowboat, and hold every required square and no forbidden one. The squares under protest are exactly those that break that rule. A move that wins a bay marks it as won, nothing but a winning layout there can, and it stays won.

**Only tested.** The chart, the protests' wording, `survey` and `why` are compared with a plain model of the rules, on 200 layouts.

### Moves
**Proved.** There are never more buoys out than were supplied, and each is alone on open water. A legal move is carried out exactly. Any other changes nothing, and is refused for a reason that's true. Undo brings back the layout from before the last move that changed it in this bay, and unless it's refused, always changes which squares hold buoys.

**Only tested.** Long sittings are compared with a plain model, to check that each line is taken for the right order. Other tests check how refusals are worded, and that a list of squares that the game prints can be typed back.

### Bays and sailing
**Proved.** The bay that you're in can be won, and only with all of its buoys. A bay keeps its buoys, their order and its moves to undo, whatever you do elsewhere. Typing `next` takes you to the first bay ahead that you haven't won, or changes nothing if there's none. The line that's chosen to follow a win says to type `next` just when that would sail.

**Only tested.** Tests check what an arrival and `bays` say, how many bays `next` says it passed, and that no other reply tells you to type `next`. Bays 1 to 109 and four far-off ones are pinned, so that a number always gives the same bay. Only tests show that inventing a bay comes to an end, and what it puts there.

### Hints
**Proved.** The search for a win comes to an end and misses none, and what it finds wins with as few more buoys as possible. A square where a buoy would cause an incident is in no win. A hint says that the bay is won just when it is, and asks you to lift just when no win keeps all of your buoys. It then picks exactly the buoys that cause incidents, or if there are none, as few as will let you win. A square that it points at is free, and is in a win with all of your buoys.

**Only tested.** Tests check that a hint's words name the squares that it picked, that its rough patch holds the exact square, that typing `lift` and its list lifts just those buoys, and that following one hint after another wins.

### What a log holds
**Proved.** An order is kept for the log exactly when it changes a layout or the current bay. Replaying that one line, from the same point, has just the effect on the voyage that the order had. No line of a log does anything to a layout or a win that typing it wouldn't, where a log's `next` counts as `bay` and the following number.

**Only tested.** That a whole log brings back the voyage, to the last answered order or the one under way, is tried with simulated kills, power cuts, failing disks and racing runs, and with a real kill. A log of 100,000 orders in 100 bays has to open within five seconds, and not be read again for each order.

### The log's file
**Proved.** With a log, a reply is printed only after the step that puts new orders on the disk has succeeded, and quitting only succeeds after the open file has been read back and found to match the run's own copy. A run that has kept up a log only ends with status 0 if all that it printed has been written. Resuming notes a dropped line just when it cuts the file.

**Only tested.** Tests check that the right orders are written, that the run's copy is the whole voyage, and that the welcome reports a dropped line by its number. They check which files `--log` and `save` refuse, and that those are left as they were. They also check that an order, `save` and quitting notice a log that was moved, removed, replaced or edited, and aren't stopped by a touch, a backup or new permissions.
