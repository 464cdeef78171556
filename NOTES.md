# Notes

## Open questions about the spec
- Should a log that's moved away or edited, and then put back just as it was, count as kept again? It does, even if a `save` was refused in between, since it holds the whole voyage and can't be told from one that was only touched.

## Rules that must always hold
1. A patch of water belongs to the nation with the nearest flag, by exact squared distance. If nations tie, it's nobody's.
2. I win exactly when my waters are in one piece, hold every oyster bed and the sea gate, and hold no ferry lane or jetty.
3. Every protest is true, and nothing that keeps me from winning goes unlisted.
4. Every bay can be won with the buoys that I'm given.
5. I never have more buoys out than I was given, each is alone on open water, and a refused move changes nothing. The reason that I'm given for it is true.
6. Hints never lie: a square that's ruled out is in no winning layout, and following the hints wins the bay.
7. When I come back to a bay, my buoys and the moves that I can undo are just as I left them, whatever I did elsewhere.
8. I can type `lift` and a hint's list of buoys, as the hint words it, and exactly those are lifted.
9. An undo that isn't refused always changes which squares hold my buoys.
10. However I stop, my log brings back every bay just as it was after the last answered order, or after the order then under way.
11. No log, however edited, gives me a layout or a win that play couldn't.
12. A file that's refused is left exactly as it was.
13. Typing `next` never takes me to a bay that I've won, and never passes one that I haven't.
14. A bay that I pass keeps its buoys and its moves to undo.
15. If I quit with a log and status 0, it holds my whole voyage, within README.md's limit on noticing edits.
16. The welcome reports a dropped line just when there was one.
17. I'm told to type `next` only when it would sail.

## Other rules
- A nation's own flags don't tie. Only a tie between different nations leaves water to nobody.
- Squares connect when they share a side, and not when they meet only at a corner.
- The "corridor to the sea" is a required square, the sea gate. A winning territory is connected, so it holds a corridor from the rowboat to that gate.
- Nobody owns land. Distances are measured straight over it, but a corridor can't cross it, or a tied square.
- A buoy can go on any open water that has no flag, even in a neighbor's waters, but not on an oyster bed, the sea gate, the ferry lane or a jetty.
- Every bay needs all of its buoys.
- An order that names several squares is one move, which is made, refused or undone as a whole. Buoys are lifted before any are anchored, so `E4 F5` moves the buoy at E4. An order that would lift or anchor at one square twice is refused.
- An order is refused for the first of its squares that can't be lifted or anchored. If that's for want of a buoy, and the order anchors more squares than the bay's whole supply, the reply only gives the supply. Squares that it lifts don't count, and one that it names twice counts twice.
- Buoys are listed in the order that they were anchored. Moving a buoy to its own square, like `clear` with none out, prints what `look` would, keeps that order and leaves nothing to undo.
- Sailing isn't a move. `undo` takes back the last move made in this bay, even on an earlier visit, and never sails.
- Orders ignore case and commas, except in the name after `save`. An empty line is `look`, and the end of the input is `quit`.
- In a list of squares, after `anchor`, after `lift` or bare, one `and` between any two squares is ignored. Anywhere else it makes the order unknown.
- A hint first asks for the buoys that cause incidents to be lifted, and then for as few others as it can.
- A jetty's protest comes from the neighbor whose flag is nearest to it.
- Any bay can be visited at any time, and only a first visit starts with no buoys out. A number always gives the same bay.
- Arriving prints the heading, the briefing and what `look` would, and the next hint counts as a first asking. Naming the bay that you're in does the same.
- If `next` passes any bays, the arrival follows "You sail past 1 bay that you have won." (or "2 bays", and so on) and an empty line. With no unwon bay ahead, the reply is just "This is the edge of the world.", and nothing changes, not even the next hint.
- A winning layout is followed by "Type next to sail on.", or if `next` would be refused, by "No unwon bay lies ahead. Type bays for the list."
- A bay stays won for the rest of the voyage, even if its buoys are moved. Wins from a log count in `bays`, `next`, the finale and the farewell.
- `bays` shows the unwon bays that have buoys out: a charted one as "2 buoys, 1 anchored", and the uncharted ones in rising order, after the uncharted wins.
- No file is touched without `--log` or `save`.
- After resuming, the next hint is a first asking. The welcome ends with "Welcome back" if the log holds any whole order, even one that changed nothing.
- `save` isn't a move, and doesn't affect hints. It's refused for the first of these: a log is being kept, there's no name, the file exists, or it can't be written.
- The name is all that follows the word `save`, trimmed, so a comma there is part of it. It can be any path, and `~` isn't expanded.
- `save` writes the whole voyage or no file. If the new file then can't be synced or locked, the reply is that it can't be written, and the file stays, though it isn't kept up.
- Play adds a line to the log for just those orders that change a layout or the current bay, as they were typed, except that a `next` that passes bays is written as `bay` and the number that it reached. Each is on the disk before its reply is printed. If it can't be written, or the log has been moved, removed, replaced or changed meanwhile, the run ends with status 1 and no reply, and leaves the file as it is. So does a run with a log whose replies can't be written, even the farewell, though a closed pipe ends it quietly with 141.
- A log that has been moved, removed, replaced or changed during play isn't being kept, and nor is one that can no longer be read. `save` then works as if there were no log, and writes earlier sittings too. Until one succeeds, `quit` and the end of the input end the run with status 1 and no farewell. Orders that wouldn't be logged are answered as usual.
- Only a log's bytes count as a change, so touching it, backing it up or changing its permissions doesn't stop play. But a copy in its place is a replacement.
- A log may hold an order that changes nothing, such as `clear` with no buoys out, but not one that the game would refuse, such as `undo` with no move to take back. Its lines may end in LF or CR LF. A `next` there means the very next number, even if it's added by hand.
- A last line with no ending is ignored, whatever it holds, and is dropped once the rest of the log has been accepted. Directly above the welcome's last line comes "Line 2 of the log had no line ending, so it was dropped.", where the heading is line 1.
- A log of 100,000 orders in 100 bays opens within five seconds, and doesn't slow play.
