# Reviews

Bugs 1 to 3 below have since been fixed. The welcome now reports a dropped line, and the owner has settled that a `next` in a log means the very next number. The other points stand.

## 2027-01-08, at b07e12c

Two bugs, both with a log that's disturbed during play. None was found in the puzzle, the hints or `next`.

### Bugs

**1. After the log is removed, `save` says that it's still kept, and the voyage is lost with no warning.**

    { echo h3; sleep 1; rm v.log; printf 'save rescue.log\nquit\n'; } | tmp/main --log v.log

- Right: `save` writes rescue.log, or else the run ends with status 1, as NOTES.md says for a log that has been removed. That refusal is for when "a log is being kept", and none is.
- Seen: "The log is already kept in v.log.", a farewell with 1 bay won, and status 0. Neither file exists. `save v.log` gets the same reply.

**2. An edit during play that keeps the log's length goes unnoticed, and the log may then be refused.** Start with no v.log. This changes one square in place, as an editor that writes over the file would:

    { printf 'h3\nnext\nh2\n'; sleep 1
      text=$(sed s/h2/g3/ v.log); echo "$text" > v.log
      printf 'e3\nlift h2\n'; } | tmp/main --log v.log
    tmp/main --log v.log

- Right: the first run ends at `e3`, with status 1 and no reply. NOTES.md says so if the log has been "changed meanwhile".
- Seen, three times in three: both orders are answered and logged, and it ends with 2 bays won and status 0. The second run refuses the log: "It goes wrong at line 6. You have no buoy at H2." With `h3` changed to `e4` instead, the log opens, with one win fewer. The edit is noticed if it comes before the run has logged anything.

### For the owner to decide

Each of these is as README.md or NOTES.md says, but could hurt a player who edits a log between sittings.

- If an editor saves the log with no final line ending, its last order is erased from the file without a word. A heading and `h3` resumes with 0 bays won, and `h3` is gone. Should the welcome say what was dropped?
- A `next` added by hand passes no won bay, so the lines after it can land in another bay than if they were typed. That's the open question in NOTES.md.
- A log saved with a byte-order mark is refused with "It doesn't begin with the line…", though in an editor it seems to. Should the mark be accepted, or named?

### What was tried

- 40,000 random orders in 557 bays, against a separate model of ownership, protests, wins, undo, `survey`, `why`, `bays` and `next`, often following the hints. They had 1,072 `next`s that passed bays, 520 at the edge of the world, and 353 kills between orders, each followed by a resume. Nothing differed.
- Logs that were empty, cut short, doubled, in CR LF, or had blank lines or zero bytes. Odd spellings of orders, typed and then resumed.
- `save` and `--log` with links (dangling, looped and through folders), folders, a device, and long or odd names.
- During play: a log moved, removed, replaced, cut or touched, its folder renamed, its link pointed elsewhere, and a second run through a hard link.
- The game piped into itself, fed its own log, and printing into its own log.
- Speed: bays 1 to 5,000 each arrive within 0.08 s, and the slowest of about 1,900 hints took 0.03 s. A log of 100,000 orders on a large territory opens in 1 s, or in 3.2 s if its 100 bays include the 98 slowest of those.

## 2027-01-08, second review, at 9f445b3

One small bug, which loses nothing. The code hasn't changed since the review above, so its two bugs are still open, and matter more.

### Bug

**3. With a log, a farewell that can't be written ends the run with status 101.** In bash, this leaves room in `out` for the welcome, but not for the reply to `quit`:

    size=$(echo quit | tmp/main --log v.log | wc -c)
    head -c $((4096 - size + 20)) /dev/zero > out
    (ulimit -f 4; echo quit | tmp/main --log v.log >> out); echo $?

- Right: status 1, as NOTES.md says for "a run with a log whose replies can't be written". With `look` before `quit`, it is 1.
- Seen, three times in three: "The program couldn't write its standard output.", and status 101, which is also a panic's. The log is intact.

### For the owner to decide

Each of these is as README.md or NOTES.md says, but could hurt a player.

- `save "my voyage.log"` keeps the quotes in the file's name. Next day, `--log "my voyage.log"` starts a new log with the usual welcome and 0 bays won, so the voyage seems lost. Should the welcome say that it has started a new log?
- `quit` or Ctrl-D drops a voyage that has no log, without a warning. The welcome doesn't mention `save`.
- On a disk that can't lock files, `save w.log` says that the log can't be written, yet leaves w.log, and a second try says that it exists. Resumed once locks work, it had 1 of the sitting's 2 wins. Should that file be removed, or the reply name it?
- Resuming takes about 10 ms for each uncharted bay ever visited, with nothing on the screen: 0.9 s for 100 bays, 11 s for 1,000, and 104 s for 10,000. Only 100 are promised.

### What was tried

- 12,152 bays: the story's, those around each power of two up to the last number, and random ones above 5,000. Their 75,986 charts matched a separate model in every square, border and corner, and in each protest's words. Following the hints from a random layout won every bay, with all of its buoys. No line was over 80 columns, and no reply took over 0.14 s.
- A real terminal: Ctrl-D in mid-line, Ctrl-C, Ctrl-S and then a kill, a stop and continue, a hang-up, non-blocking mode, arrow keys and bytes that aren't UTF-8.
- Closed standard streams, lines of 300 MB, odd options, umasks, and a limit on the log's size.
- An error, and then a kill, at each file-system call in turn, for `save` and for a missing, empty, whole or cut-short log. No answered order was lost from a log that was being kept.
- 600 real races for one new name, between two `--log`s, two `save`s, or one of each. Just one run kept the log each time.
- During play: a shorter backup copied over the log, lines added, and its mode, links or attributes changed. No stray order got into an edited log.
- 150 logs written by the build from before `next` passed bays (9b7da25). Each resumes with the same wins, buoys and moves to undo.
- Play after a log with 50,000 moves to undo and 50,000 sailings, which adds about 0.4 s to the start and nothing to a reply. A log of a million orders opens in 7 s.
