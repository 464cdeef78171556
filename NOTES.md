# Notes

## Open questions about the spec
None.

## Rules that must always hold
1. A patch of water belongs to the nation with the nearest flag, by exact squared distance. If nations tie, it's nobody's.
2. I win exactly when my waters are in one piece, hold every oyster bed and the sea gate, and hold no ferry lane or jetty.
3. Every protest is true, and nothing that keeps me from winning goes unlisted.
4. Every bay can be won with the buoys that I'm given.
5. I never have more buoys out than I was given, each is alone on open water, and a refused move changes nothing. The reason that I'm given for it is true.
6. Hints never lie: a square that's ruled out is in no winning layout, and following the hints wins the bay.
7. When I come back to a bay, my buoys and the moves that I can undo are just as I left them, whatever I did elsewhere.
8. I can type `lift` and a hint's list of buoys, as the hint words it, and exactly those are lifted.
9. An undo that isn't refused always changes which squares hold my buoys.

## Other rules
- A nation's own flags don't tie. Only a tie between different nations leaves water to nobody.
- Squares connect when they share a side, and not when they meet only at a corner.
- The "corridor to the sea" is a required square, the sea gate. A winning territory is connected, so it holds a corridor from the rowboat to that gate.
- Nobody owns land. Distances are measured straight over it, but a corridor can't cross it, or a tied square.
- A buoy can go on any open water that has no flag, even in a neighbor's waters, but not on an oyster bed, the sea gate, the ferry lane or a jetty.
- Every bay needs all of its buoys.
- An order that names several squares is one move, which is made, refused or undone as a whole. Buoys are lifted before any are anchored, so `E4 F5` moves the buoy at E4. An order that would lift or anchor at one square twice is refused.
- An order is refused for the first of its squares that can't be lifted or anchored. If that's for want of a buoy, and the order anchors more squares than the bay's whole supply, the reply only gives the supply. Squares that it lifts don't count, and one that it names twice counts twice.
- Buoys are listed in the order that they were anchored. Moving a buoy to its own square, like `clear` with none out, prints what `look` would, keeps that order and leaves nothing to undo.
- Sailing isn't a move. `undo` takes back the last move made in this bay, even on an earlier visit, and never sails.
- Orders ignore case and commas. An empty line is `look`, and the end of the input is `quit`.
- In a list of squares, after `anchor`, after `lift` or bare, one `and` between any two squares is ignored. Anywhere else it makes the order unknown.
- A hint first asks for the buoys that cause incidents to be lifted, and then for as few others as it can.
- A jetty's protest comes from the neighbor whose flag is nearest to it.
- Any bay can be visited at any time, and only a first visit starts with no buoys out. A number always gives the same bay.
- Arriving prints the heading, the briefing and what `look` would, and the next hint counts as a first asking. Naming the bay that you're in does the same.
- A bay stays won for the rest of the sitting, even if its buoys are moved. Nothing is saved between runs.
