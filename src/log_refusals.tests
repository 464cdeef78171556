// The files that --log refuses. Each is left as it was.
import server/scenarios { CommandResult, main_host, read_file_bytes, run_command, write_file }
import ./log_helpers { ask, heading, start_game }
import ./main { on_machine }

with scenarios

fn expect_refusal(reason: Str) {
  before = read_file_bytes("a.log")
  expect run_command("--log a.log", "h3\n")
    == CommandResult { exit_code: 1, stderr: "rowboat: a.log: {reason}\n" }
  expect read_file_bytes("a.log") == before
}

test "a file without the whole heading is refused, and left as it was" {
  on_machine(() => {
    bare = heading.trim()
    write_file("a.log", each("Buy oars.", "Ship's", bare, "{bare}\r", "{bare} \n", "\n{heading}"))
    expect_refusal("It doesn't begin with the line \"{bare}\".")
  })
}

test "a log with a byte-order mark is refused as having no heading" {
  on_machine(() => {
    write_file("a.log", "\u{feff}{heading}h3\n")
    expect_refusal("It doesn't begin with the line \"{heading.trim()}\".")
  })
}

test "a log is refused at its first bad line, and left as it was" {
  on_machine(() => {
    (line, reason) = each(
      ("anchor c3 d3 e3", "This bay gives you only 2 buoys."),
      ("undo", "There's no move to take back."),
      ("", "A log holds only orders that move buoys or sail."),
      ("hint", "A log holds only orders that move buoys or sail."),
    )
    write_file("a.log", concat(["{heading}h3\nnext\n{line}\nwon\n", [0xff]]))
    expect_refusal("It goes wrong at line 4. {reason}")
  })
}

test "a file that can't be read or written is refused" {
  on_machine(() => {
    if each(false, true) { write_file("a.log", heading) }
    main_host().edit_disk(disk => disk.denied.push("a.log"))
    expect_refusal("It can't be read or written: access is denied.")
  })
}

test "a log is refused while another run keeps it" {
  on_machine(() => {
    (arguments, input) = each(("--log a.log", "h3"), ("", "save a.log\nh3"))
    keeper = start_game(arguments)
    expect ask(keeper, input).contains("recognized")
    expect_refusal("Another run is keeping this log.")
    keeper.signal(:kill)
    _ = keeper.wait_for_exit(1s)
    expect run_command("--log a.log").stdout.contains("The log shows 1 bay won.")
  })
}
