// What --log starts and brings back, and what becomes of a last line with no ending.
import server/scenarios { CommandResult, read_file, run_command, write_file }
import ./log_helpers { dropped_notice, heading, last_replies }
import ./main { on_machine }
import ./wins { win_in }

with scenarios

test "a missing or empty file starts a new log, of just the orders that change something" {
  on_machine(() => {
    if each(false, true) { write_file("voyage.log", "") }
    input = "h3\nclear\nclear\nnext\ne3\na1\nd3\nlift d3\nhint\nhint\n"
    expect run_command("--log voyage.log", input) == run_command("", input)
    expect read_file("voyage.log") == "{heading}h3\nclear\nnext\ne3\nd3\nlift d3\n"
  })
}

test "a log that's started in an empty file counts as kept at once" {
  on_machine(() => {
    write_file("v.log", "")
    result = run_command("--log v.log", "save\nh3\nquit\n")
    expect last_replies(result, 2)[0] == "The log is already kept in v.log."
    expect result.exit_code == 0 and read_file("v.log") == "{heading}h3\n"
  })
}

test "a resumed voyage goes on as if it had only arrived in its bay again" {
  on_machine(() => {
    before = "h3\nclear\nnext\ne3\na1\nd3\nlift d3\nhint\nhint\n"
    after = "hint\nbays\nundo\nbay 1\nundo\nundo\nundo\n"
    _ = run_command("--log voyage.log", before)
    resumed = run_command("--log voyage.log", after).stdout
    (welcome, some(replies)) = resumed.cut_text(
      "\nWelcome back. The log shows 1 bay won. Type bays for the list.\n\n"
    ) else panic("it welcomes the player back")
    arrival = "Bay 2: {welcome.cut_text("Bay 2: ").1 else panic("it arrives in bay 2")}"
    expect run_command("", "{before}bay 2\n{after}").stdout.ends_with("\n{arrival}\n{replies}")
  })
}

test "a log can spell its orders any way, and its last one can be cut short" {
  on_machine(() => {
    // This wins the first seven bays, and leaves one buoy of the eighth's win, G3, out of place.
    story = """
      {heading}H3\nnext\nanchor h2 and e3\nnext\nJ3, G5\nnext\ni4 l5 e3\nbay 4\nNEXT\nd1 f3 h6
      clear\nclear\nnext\nj3 c4 i7 f3\nnext\nm2 g2 i7 i2\nundo\nnext\nn3 g6 h2 k3 b2
      move B2 to C2\n
      """.replace("\n", each("\n", "\r\n"))
    write_file("story.log", story + each("bay 1", "bay 1\r", "lif"))
    first = run_command("--log story.log", "undo\nmove b2 g3\n").stdout
    expect first.contains("Buoys: N3, G6, H2, K3 and C2,") and first.contains("shows 7 bays won.")
    expect first.contains("\n\nLine 22 of the log had no line ending, so it was dropped.\nWelcome")
    expect first.count("United Nations") == 1 and first.ends_with("with 8 bays won.\n\n")
    expect read_file("story.log") == "{story}undo\nmove b2 g3\n"

    second = run_command("--log story.log", "bays\nundo\n").stdout
    expect second.contains("Type next to sail on.\n\nWelcome back. The log shows 8 bays won.")
    expect second.count(", won") == 8 and second.contains("Buoys: N3, G6, H2, K3 and B2,")
  })
}

test "a log's orders that change nothing leave nothing to undo" {
  on_machine(() => {
    log = "{heading}clear\nbay 1\nE4\nmove e4 e4\nmove e4 to h3\n".replace("\n", "\r\n")
    write_file("v.log", log)
    result = run_command("--log v.log", "undo\nundo\nundo\nq\nh3\n")
    replies = last_replies(result, 3)
    expect replies[0].contains("Buoys: E4,") and replies[1].contains("Buoys: none anchored,")
    expect replies[2] == "There's no move to take back."
    expect result.exit_code == 0 and result.stdout.ends_with("with 1 bay won.\n\n")
    expect read_file("v.log") == "{log}undo\nundo\n"
  })
}

test "a next in a log goes to the very next bay, even one that's won" {
  on_machine(() => {
    log = "{heading}bay 2\n{win_in(2)}\nbay 1\n{each("next", " NEXT,")}\nlift h2\n"
    write_file("a.log", log)
    resumed = run_command("--log a.log", "undo\n").stdout
    expect resumed.contains("Bay 2: Ferry Narrows") and resumed.contains("Buoys: E3, with 1")
    expect resumed.contains("Buoys: H2 and E3,") and read_file("a.log") == "{log}undo\n"
  })
}

test "a next that passes bays is logged by its destination, and resumes there" {
  on_machine(() => {
    (arguments, ending) = each(("--log a.log", ""), ("", "save a.log\n"))
    _ = run_command(arguments, "Next\n{win_in(2)}\nbay 1\nNext\ng5\n{ending}")
    expect read_file("a.log") == "{heading}Next\n{win_in(2)}\nbay 1\nbay 3\ng5\n"
    resumed = run_command("--log a.log", "bay 1\nnext\n").stdout
    expect resumed.count("Bay 3: Gull Rock") == 2 and resumed.count("Buoys: G5,") == 2
    expect resumed.count("You sail past 1 bay") == 1
  })
}

test "a log with no whole order gets the usual welcome" {
  on_machine(() => {
    (tail, notice) = each(("", ""), ("h3", dropped_notice(2)))
    write_file("a.log", heading + tail)
    usual = run_command("").stdout
    expect run_command("--log a.log")
      == CommandResult { stdout: usual.replace("Type a square,", "{notice}Type a square,") }
  })
}

test "a last line with no ending is dropped, and the welcome says so just once" {
  on_machine(() => {
    write_file("v.log", "{heading}h3")
    expect run_command("--log v.log", "bays\nh3\n").stdout.contains(
      "nobody's.\n\nLine 2 of the log had no line ending, so it was dropped.\nType a square,"
    )
    second = run_command("--log v.log", "next\n").stdout
    expect second.contains("Type next to sail on.\n\nWelcome back. The log shows 1 bay won.")

    write_file("v.log", "{heading}h3\nnext\nh")
    expect run_command("--log v.log", "h2 e3\n").stdout.contains(
      "\n\nLine 4 of the log had no line ending, so it was dropped.\nWelcome back. The log shows 1"
    )
    expect read_file("v.log") == "{heading}h3\nnext\nh2 e3\n"
  })
}

test "resuming takes bytes out of a log just when the welcome says so" (
  ends_in_crlf: List<Bool>,
  rest: List<u8>,
) {
  set_time_limit(120s)
  on_machine(() => {
    var whole = Text(heading)
    for is_crlf in ends_in_crlf {
      whole.add(if is_crlf { "e4\r\n" } else { "e4\n" })
    }

    write_file("a.log", whole)
    usual = run_command("--log a.log").stdout
    expect not usual.contains("dropped")

    tail = concat([each("", "\r", " ", "h3"), rest.filter(byte => byte != '\n')])
    write_file("a.log", concat([whole, tail]))
    notice = if tail.is_empty() { "" } else { dropped_notice(ends_in_crlf.size + 2) }

    last_line = if ends_in_crlf.is_empty() { "Type a square," } else { "Welcome back." }
    expect run_command("--log a.log")
      == CommandResult { stdout: usual.replace(last_line, notice + last_line) }
    expect read_file("a.log") == whole
  })
}
