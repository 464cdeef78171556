#!/bin/sh
# Keeps logs with the built program, on a real disk. Each check runs in an empty folder of its own,
# and stops at the first command that fails. They're listed at the end.
heading="Ship's log of the Republic of Rowboat"

# expect_status STATUS COMMAND...
expect_status() {
  expected=$1
  shift
  status=0
  "$@" || status=$?
  test "$status" = "$expected"
}

# Waits up to a minute for a command to succeed.
await() {
  for _ in $(seq 600); do
    if "$@"; then return; fi
    sleep 0.1
  done
  return 1
}

# How many times the file `out` shows the buoys, which the welcome does too.
count_views() { grep -c '^Buoys: ' out; }

has_views() { test "$(count_views)" = "$1"; }

# A log of 100,000 orders in 100 bays. No bay is won, so that every layout has to be judged, and
# most of the moves are in the largest bay.
write_long_log() {
  {
    echo "$heading"
    seq 100 | sed 's/^/bay /'
    printf 'bay 8\nn3 g6 h2 k3\n'
    yes b2 | head -n 99898
  } > long.log
}

no_file_is_made_without_log_or_save() {
  printf 'h3\nnext\nsave\n' | "$PROGRAM" > /dev/null
  test -z "$(ls -A)"
}

long_log_opens_within_five_seconds() {
  write_long_log
  printf 'undo\n' | timeout 5 "$PROGRAM" --log long.log > out
  grep -q 'Buoys: N3, G6, H2, K3 and B2' out
  test "$(wc -l < long.log)" = 100002
}

touch_during_a_replay_does_no_harm() {
  write_long_log
  printf b2 >> long.log  # Dropping this line is the first thing that's done to the file.
  { sleep 0.3; touch long.log; echo b2; } | "$PROGRAM" --log long.log > out
  grep -q '^Line 100002 of the log had no line ending' out
  test "$(wc -l < long.log)" = 100002
}

# Play goes on after a touch, a backup and new permissions, without reading the log for each order.
# But an edit that keeps its length and its time ends the run at the next order.
only_an_edit_stops_play_on_a_long_log() {
  write_long_log
  mkfifo typed
  : > out
  "$PROGRAM" --log long.log < typed > out 2> error &
  player=$!
  exec 3> typed
  await has_views 1
  for count in 101 201; do
    touch long.log
    cp -p long.log backup.log
    chmod 600 long.log
    yes b2 | head -n 100 >&3
    await has_views "$count"
  done

  if test -r "/proc/$player/io"; then
    test "$(sed -n 's/^rchar: //p' "/proc/$player/io")" -lt $((10 * $(wc -c < long.log)))
  fi

  sleep 2  # This is the longest tick that a disk's clock has.
  sed 's/^bay 50$/bay 51/' long.log > edited.log
  touch -r long.log edited.log
  cp -p edited.log long.log
  echo b2 >&3
  exec 3>&-
  expect_status 1 wait "$player"
  has_views 201
  grep -q "can't be kept up: long.log" error
  cmp edited.log long.log
}

# While orders pour in, a second run is refused. After the kill, the log opens again.
killed_run_has_logged_at_most_one_unanswered_order() {
  mkfifo orders
  : > out
  yes e4 | head -n 1000000 > orders &
  "$PROGRAM" --log a.log < orders > out &
  player=$!
  trap 'kill -9 "$player"' EXIT
  await grep -q 'Buoys: E4' out

  expect_status 1 "$PROGRAM" --log a.log < /dev/null > second 2> error
  test ! -s second
  grep -q 'a.log: Another run' error

  kill -9 "$player"
  trap - EXIT
  wait
  answered=$(($(count_views) - 1))
  logged=$(($(wc -l < a.log) - 1))
  test "$logged" = "$answered" || test "$logged" = $((answered + 1))
  "$PROGRAM" --log a.log < /dev/null | grep -q 'Welcome back'
}

nothing_is_logged_while_replies_are_lost() {
  printf 'h3\nnext\n' | expect_status 1 "$PROGRAM" --log a.log > /dev/full 2> error
  test "$(cat a.log)" = "$heading"
}

folder_or_pipe_is_refused_without_waiting() {
  mkfifo pipe
  for name in . pipe; do
    expect_status 1 timeout 20 "$PROGRAM" --log "$name" < /dev/null > out 2> error
    test ! -s out
  done
}

name_that_is_not_utf8_is_the_same_to_save_and_log() {
  name=$(printf 'caf\351.log')
  printf 'h3\nsave %s\n' "$name" | "$PROGRAM" > out
  "$PROGRAM" --log "$name" < /dev/null | grep -q 'The log shows 1 bay won'
}

# Runs a command that can't make any file longer than a fixed limit.
with_size_limit() (
  ulimit -f 16
  "$@"
)

# This is for a run with a log, even if only the end of its farewell is missing.
output_that_runs_out_of_room_ends_with_status_1() {
  (trap '' XFSZ; with_size_limit head -c 100000 /dev/zero > out 2> error) || true
  limit=$(wc -c < out)  # Shells differ in the unit of that limit.
  for input in 'quit\n' '' 'h3\nquit\n' 'save a.log\n'; do
    case $input in save*) options= ;; *) options='--log a.log' ;; esac
    rm -f a.log
    size=$(printf "$input" | "$PROGRAM" $options | wc -c)
    for missing in 0 1 20 60; do
      rm -f a.log
      head -c $((limit - size + missing)) /dev/zero > out
      printf "$input" |
        expect_status $((missing > 0)) with_size_limit "$PROGRAM" $options >> out 2> error
      if test "$missing" != 0; then
        grep -q "^rowboat: The log can't be kept up: standard output: " error
      fi
    done
  done
}

closed_pipe_ends_quietly_with_status_141() {
  mkfifo pipe
  for options in '' '--log a.log'; do
    head -n 1 < pipe > /dev/null &
    yes look | head -n 10000 | expect_status 141 "$PROGRAM" $options > pipe 2> error
    test ! -s error
    wait
  done
}

result=0
for check in \
  no_file_is_made_without_log_or_save \
  long_log_opens_within_five_seconds \
  touch_during_a_replay_does_no_harm \
  only_an_edit_stops_play_on_a_long_log \
  killed_run_has_logged_at_most_one_unanswered_order \
  nothing_is_logged_while_replies_are_lost \
  folder_or_pipe_is_refused_without_waiting \
  name_that_is_not_utf8_is_the_same_to_save_and_log \
  output_that_runs_out_of_room_ends_with_status_1 \
  closed_pipe_ends_quietly_with_status_141
do
  # The shell would ignore `set -e` if this were the condition of the `if`.
  (set -e; mkdir "$check"; cd "$check"; "$check")
  if test $? != 0; then
    echo "failed: $check" >&2
    result=1
  fi
done

exit "$result"
