#!/bin/sh
# Keeps logs with the built program, on a real disk.
set -e
heading="Ship's log of the Republic of Rowboat"

# No file is made without --log or save.
printf 'h3\nnext\nsave\n' | "$PROGRAM" > /dev/null
test -z "$(ls -A)"

# A log of 100,000 orders in 100 bays opens within five seconds. No bay is won, so that every
# layout has to be judged, and most of the moves are in the largest bay.
{
  echo "$heading"
  seq 100 | sed 's/^/bay /'
  printf 'bay 8\nn3 g6 h2 k3\n'
  yes b2 | head -n 99898
} > long.log
printf 'undo\n' | timeout 5 "$PROGRAM" --log long.log > out
grep -q 'Buoys: N3, G6, H2, K3 and B2' out
test "$(wc -l < long.log)" = 100002

# A touch while that log is being replayed doesn't get it refused, even with a line to drop.
printf b2 >> long.log
{ sleep 0.3; touch long.log; echo b2; } | "$PROGRAM" --log long.log > out
grep -q '^Line 100003 of the log had no line ending' out
test "$(wc -l < long.log)" = 100003

# Waits until the file `out` has this many replies that show the buoys.
await_replies() {
  for _ in $(seq 600); do
    if test "$(grep -c '^Buoys: ' out)" = "$1"; then return; fi
    sleep 0.1
  done
  return 1
}

# Play doesn't read that log again for each order, and goes on after a touch, a backup and new
# permissions. But an edit that keeps its length and its time ends the run at the next order.
mkfifo typed
: > out
"$PROGRAM" --log long.log < typed > out 2> error &
player=$!
exec 3> typed
await_replies 1
for count in 101 201; do
  touch long.log
  cp -p long.log backup.log
  chmod 600 long.log
  yes b2 | head -n 100 >&3
  await_replies "$count"
done

if test -r "/proc/$player/io"; then
  test "$(sed -n 's/^rchar: //p' "/proc/$player/io")" -lt $((10 * $(wc -c < long.log)))
fi

sleep 2  # This is the longest tick that a disk's clock has.
sed 's/^bay 50$/bay 51/' long.log > edited.log
touch -r long.log edited.log
cp -p edited.log long.log
echo b2 >&3
exec 3>&-
status=0
wait "$player" || status=$?
test "$status" = 1
await_replies 201
grep -q "can't be kept up: long.log" error
cmp edited.log long.log

# A run is killed while orders pour in. Its log is at most one order ahead of its replies.
mkfifo orders
yes e4 | head -n 1000000 > orders &
"$PROGRAM" --log killed.log < orders > out &
player=$!
for _ in $(seq 300); do
  if grep -q 'Buoys: E4' out; then break; fi
  sleep 0.1
done

status=0
"$PROGRAM" --log killed.log < /dev/null > second 2> error || status=$?
kill -9 "$player"
wait
test "$status" = 1
test ! -s second
grep -q 'killed.log: Another run' error

answered=$(($(grep -c '^Buoys: ' out) - 1))
logged=$(($(wc -l < killed.log) - 1))
test "$logged" = "$answered" || test "$logged" = $((answered + 1))
"$PROGRAM" --log killed.log < /dev/null | grep -q 'Welcome back'

# Nor does the log run on when its replies are being lost.
status=0
printf 'h3\nnext\n' | "$PROGRAM" --log unseen.log > /dev/full 2> error || status=$?
test "$status" = 1
test "$(cat unseen.log)" = "$heading"

# A folder and a named pipe are refused, without waiting.
for name in . orders; do
  status=0
  timeout 20 "$PROGRAM" --log "$name" < /dev/null > out 2> error || status=$?
  test "$status" = 1
  test ! -s out
done

# A name that isn't UTF-8 means the same file to save and to --log.
name=$(printf 'caf\351.log')
printf 'h3\nsave %s\n' "$name" | "$PROGRAM" > out
"$PROGRAM" --log "$name" < /dev/null | grep -q 'The log shows 1 bay won'

# With a log, a run whose output runs out of room ends with status 1, even in the farewell.
(ulimit -f 16; trap '' XFSZ; head -c 100000 /dev/zero > out 2> error) || true
limit=$(wc -c < out)  # Shells differ in the unit of that limit.
for input in 'quit\n' '' 'h3\nquit\n' 'save a.log\n'; do
  case $input in save*) options= ;; *) options='--log a.log' ;; esac
  rm -f a.log
  size=$(printf "$input" | "$PROGRAM" $options | wc -c)
  for missing in 0 1 20 60; do
    rm -f a.log
    head -c $((limit - size + missing)) /dev/zero > out
    status=0
    (ulimit -f 16; printf "$input" | "$PROGRAM" $options >> out 2> error) || status=$?
    if test "$missing" = 0; then
      test "$status" = 0
    else
      test "$status" = 1
      grep -q "^rowboat: The log can't be kept up: standard output: " error
    fi
  done
done
