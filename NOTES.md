# Notes

## Open questions about the spec
- **Is it a tie when both nearest flags are the same nation's?** Taken as no. Water belongs to "whoever" has the nearest flag, so only a tie between different nations leaves it to nobody. Otherwise two of your own buoys could cut your corridor in half.
- **Do squares that meet only at a corner connect?** Taken as no. They have to share a side.
- **What is "a corridor to the sea"?** Taken as a required square, the sea gate. A winning territory is connected, so it then holds a corridor from the rowboat to that gate.
- **Is `move E4 E4` a move?** Taken as lifting that buoy and anchoring it again, so it goes to the end of the list. If that reorders the list, the next `undo` only puts the order back, and the chart doesn't change. It could be ignored instead.
- **Should sailing keep your buoys?** Taken as no. Even `bay 3` while you're in bay 3 starts it afresh, and `undo` can't bring the buoys back. Each bay could remember its layout instead.

## Rules that must always hold
1. A patch of water belongs to the nation with the nearest flag, by exact squared distance. If nations tie, it's nobody's.
2. I win exactly when my waters are in one piece, hold every oyster bed and the sea gate, and hold no ferry lane or jetty.
3. Every protest is true, and nothing that keeps me from winning goes unlisted.
4. Every bay can be won with the buoys that I'm given.
5. I never have more buoys out than I was given, each is alone on open water, and a refused move changes nothing. The reason that I'm given for it is true.
6. Hints never lie: a square that's ruled out is in no winning layout, and following the hints wins the bay.

## Other rules
- Nobody owns land. Distances are measured straight over it, but a corridor can't cross it, or a tied square.
- A buoy can go on any open water that has no flag, even in a neighbor's waters, but not on an oyster bed, the sea gate, the ferry lane or a jetty.
- Every bay needs all of its buoys.
- An order that names several squares is one move, which is made, refused or undone as a whole. Buoys are lifted before any are anchored, so `E4 F5` moves the buoy at E4. An order that would lift or anchor at one square twice is refused.
- Buoys are listed in the order that they were anchored. `undo` skips a move that left that list as it was, and goes back no further than your arrival in the bay.
- Orders ignore case and commas. An empty line is `look`, and the end of the input is `quit`.
- A hint first asks for the buoys that cause incidents to be lifted, and then for as few others as it can.
- A jetty's protest comes from the neighbor whose flag is nearest to it.
- Any bay can be visited at any time, and starts with no buoys out. A number always gives the same bay.
- A bay stays won for the rest of the sitting, even if its buoys are moved. Nothing is saved between runs.
