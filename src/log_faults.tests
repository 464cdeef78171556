// No answered order is lost to a kill, a power cut, a failing disk or another run.
import tasks
import server/scenarios {
  CommandResult, read_file, read_file_bytes, run_command, set_disk_fault, write_file,
}
import ./log_helpers { ask, dropped_notice, expect_unkept, heading, start_game }
import ./main { on_machine }

with scenarios

test "an order that can't be logged ends the run, and gets no reply" {
  on_machine(() => {
    process = start_game("--log a.log")
    expect ask(process, "e4").contains("Buoys: E4")
    set_disk_fault(each(:full, :error))
    expect_unkept(process, "a.log", "move e4 h3")
    expect read_file("a.log") == "{heading}e4\n"
  })
}

// Each of these changes the voyage, and is answered with one line about the buoys.
const course: List<Text> = ["h3", "next", "e3 d3", "undo", "bay 1"]

// What the game prints when it resumes the log, and looks around. If the log was cut short, it has
// to say so, and that line is left out.
fn view_of(name: Str) -> CommandResult {
  contents = read_file_bytes(name) else []
  view = run_command("--log {name}", "bays\nbay 2\nundo\nundo\n")
  if contents.is_empty() or contents.ends_with("\n") { return view }
  notice = dropped_notice(contents.split('\n').count())
  expect view.stdout.count(notice) == 1
  CommandResult { ..view, stdout: view.stdout.replace(notice, "") }
}

fn view_after(order_count: Size) -> CommandResult {
  write_file(
    "model.log",
    heading + course.first_items(order_count).map(order => "{order}\n").join(""),
  )
  view_of("model.log")
}

test "whatever fails, the log has each answered order, and at most one more" {
  set_time_limit(120s)
  on_machine(() => {
    is_cut_short = each(false, true)
    if is_cut_short { write_file("a.log", "{heading}anchor e4 and") }
    played = simulate(() => run_command("--log a.log", course.join("\n")))
    answered = max(played.stdout.count("\nBuoys: ") - 1, 0)  // The welcome has that line too.
    view = view_of("a.log")
    expect view == view_after(answered) or view == view_after(answered + 1)
  })
}

test "whatever fails, save writes the whole voyage or no file" {
  set_time_limit(120s)
  on_machine(() => {
    input = (course[..3] + ["save a.log"] + course[3..]).join("\n")
    played = simulate(() => run_command("", input))
    if played.stdout.contains("now kept") {
      answered = played.stdout.count("\nBuoys: ") - 1
      view = view_of("a.log")
      expect view == view_after(answered) or view == view_after(answered + 1)
    } else if read_file_bytes("a.log") is not none {
      expect view_of("a.log") == view_after(3)
    }
  })
}

test "runs that race for one log lose none of each other's orders" {
  set_time_limit(120s)
  on_machine(() => {
    runs = [("--log a.log", "next\n"), ("--log a.log", "next\n"), ("", "save a.log\nnext\n")]
    results = simulate(
      only: [],
      () => tasks.map(runs, ((arguments, input)) => run_command(arguments, input)),
    )
    keepers =
      results[..2].count(result => result.exit_code == 0) + results[2].stdout.count("now kept")
    expect read_file("a.log") == heading + "next\n".repeat(keepers)
  })
}
