#!/bin/sh
# Plays the built program through a pipe.
set -e

printf 'f4\nmove f4 h3\nquit\n' | "$PROGRAM" > out
grep -q 'Navy: the sea gate at I4' out
grep -q 'recognized in Independence Cove' out

# Bytes that aren't text and a line of ten megabytes are refused, and the game goes on.
{ printf '\377\000\n'; head -c 10000000 /dev/zero | tr '\0' x; printf '\nh3'; } | "$PROGRAM" > out
test "$(grep -c "doesn't know that order" out)" = 2
grep -q 'with 1 bay won' out

# The largest bay, with every buoy badly placed, and the last bay that there's a number for.
printf 'bay 8\nb2 c2 d2 e2 b3\nhint\nsurvey\nbay 9223372036854775807\nhint\nnext\n' | "$PROGRAM" > out
grep -q 'No winning border keeps all of those buoys together. Lift B2, C2, D2, E2' out
grep -q 'You can win from here' out
grep -q 'edge of the world' out

# A bay with 2,000 moves to undo is left and visited 1,000 times, and then they're all undone.
{
  yes e4 | head -n 2000
  yes 'next;bay 1' | head -n 1000 | tr ';' '\n'
  yes undo | head -n 2001
} | "$PROGRAM" > out
test "$(grep -c 'no move to take back' out)" = 1
