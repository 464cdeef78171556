# Notes

## Rules that must always hold
1. A patch of water belongs to the nation with the nearest flag, by exact squared distance. If nations tie, it's nobody's.
2. I win exactly when my waters are in one piece, hold every oyster bed and the sea gate, and hold no ferry lane or jetty.
3. Every protest is true, and nothing that keeps me from winning goes unlisted.
4. Every bay can be won with the buoys that I'm given.
5. I never have more buoys out than I was given, each is alone on open water, and a refused move changes nothing. The reason that I'm given for it is true.
6. Hints never lie: a square that's ruled out is in no winning layout, and following the hints wins the bay. If I type `lift` and a hint's list of buoys, as the hint words it, exactly those are lifted.
7. A bay that I leave or pass keeps its buoys and its moves to undo just as they were, whatever I do elsewhere.
8. An undo that isn't refused always changes which squares hold my buoys.
9. Typing `next` never takes me to a bay that I've won, and never passes one that I haven't. I'm told to type it only when it would sail.
10. However I stop, my log brings back every bay just as it was after the last answered order, or after the order then under way. If I quit with status 0, it holds my whole voyage, within README.md's limit on noticing edits.
11. No log, however edited, gives me a layout or a win that play couldn't.
12. A file that's refused is left exactly as it was.
13. The welcome reports a dropped line just when there was one.

## Other rules

### Waters
- A nation's own flags don't tie with each other.
- Squares connect when they share a side, and not when they meet only at a corner.
- The spec's "corridor to the sea" is the way from the rowboat to the sea gate, which a winning territory holds because it's connected.
- Nobody owns land. Distances are measured straight over it, but a corridor can't cross it, or a tied square.
- A jetty's protest comes from the neighbor whose flag is nearest to it.

### Orders
- Orders ignore case and commas. An empty line is `look`, and the end of the input is `quit`.
- In a list of squares, after `anchor`, after `lift` or bare, one `and` between any two squares is ignored. Anywhere else it makes the order unknown.
- A buoy can go on any open water that has no flag, even in a neighbor's waters, but not on an oyster bed, the sea gate, the ferry lane or a jetty.
- An order that names several squares is one move, which is made, refused or undone as a whole. Buoys are lifted before any are anchored, so `E4 F5` moves the buoy at E4. An order that would lift or anchor at one square twice is refused.
- An order is refused for the first of its squares that can't be lifted or anchored. If that's for want of a buoy, and the order anchors more squares than the bay's whole supply, the reply only gives the supply. Squares that it lifts don't count, and one that it names twice counts twice.
- Buoys are listed in the order that they were anchored. Moving a buoy to its own square, like `clear` with none out, prints what `look` would, keeps that order and leaves nothing to undo.
- Neither sailing nor `save` is a move, so `undo` takes back neither.

### Sailing and winning
- Arriving prints the heading, the briefing and what `look` would. Naming the bay that you're in does the same.
- The first hint after arriving or resuming counts as a first asking. `save` doesn't affect hints.
- If `next` passes any bays, the arrival follows "You sail past 1 bay that you have won." (or "2 bays", and so on) and an empty line. With no unwon bay ahead, the reply is just "This is the edge of the world.", and nothing changes, not even the next hint.
- A winning layout is followed by "Type next to sail on.", or if `next` would be refused, by "No unwon bay lies ahead. Type bays for the list."
- Wins from a log count in `bays`, `next`, the finale and the farewell.
- `bays` shows an unwon charted bay that has buoys out as "2 buoys, 1 anchored", and lists such uncharted ones in rising order, after the uncharted wins.

### The log
- `save` is refused for the first of these: a log is being kept, there's no name, the file exists, or it can't be written.
- The name is all that follows the word `save`, trimmed, so its case and commas are kept. It can be any path, and `~` isn't expanded.
- `save` writes the whole voyage, with any earlier sittings, or no file. If the new file then can't be synced or locked, the reply is that it can't be written, and the file stays but isn't kept up.
- Play writes an order as it was typed. A log may also hold one that changes nothing, such as `clear` with no buoys out, and its lines may end in LF or CR LF.
- The welcome ends with "Welcome back" if the log holds any whole order, even one that changed nothing.
- A last line with no ending is dropped whatever it holds, once the rest of the log has been accepted. Directly above the welcome's last line comes "Line 2 of the log had no line ending, so it was dropped.", where the heading is line 1.
- A log that can no longer be read isn't being kept, and a copy in its place counts as a replacement. A run that ends because its log isn't being kept leaves the file as it is.
- A log that's moved away or edited, and then put back exactly as it was, counts as kept again, even if a `save` was refused in between.
- A run with a log ends with status 1 if its replies can't be written, even the farewell. But a closed pipe ends any run quietly, with 141.
