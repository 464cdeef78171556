import sim
import tasks
import server/scenarios {
  CommandResult, HostProcess, read_file, read_file_bytes, run_command, set_disk_fault, write_file,
}
import ./log_helpers {
  Meddling, ask, dropped_notice, edit_first_order, expect_unkept, heading, meddle, start_game,
}

with scenarios

// Runs a scene on a simulated machine, where `run_command` and `start_game` run the real main.
pub fn on_machine(scene: fn()) { scenarios.run(main, autostart: false, scene) }

test "each line is answered as it arrives, until the input ends" {
  on_machine(() => {
    process = start_game("")
    expect process.stdout().contains("Bay 1: Independence Cove")
    expect ask(process, "h3\r").contains("The Republic is recognized")
    expect ask(process, none).contains("with 1 bay won") and process.exit_code() == 0
  })
}

test "nothing after quit is obeyed" {
  on_machine(() => {
    expect run_command("", input: "quit\nh3\n").stdout.ends_with("with 0 bays won.\n\n")
  })
}

test "an order that can't be logged ends the run, and gets no reply" {
  on_machine(() => {
    process = start_game("--log a.log")
    expect ask(process, "e4").contains("Buoys: E4")
    set_disk_fault(each(:full, :error))
    expect_unkept(process, "a.log", "move e4 h3")
    expect read_file("a.log") == "{heading}e4\n"
  })
}

// The last `count` replies before the farewell.
fn last_replies(result: CommandResult, count: Size) -> List<Text> {
  replies = result.stdout.trim().split_text("\n\n\n").list()
  replies[..replies.size - 1].last_items(count).map(reply => Text(reply))
}

test "save writes the voyage so far and keeps it up, and doesn't affect hints" {
  on_machine(() => {
    voyage = "h3\nundo\nbay 12\nl6\nbay 9\nk7 f5\n"
    first = run_command("", "{voyage}hint\nSAVE  My Voyage, 1.log \nhint\nmove k7 h7\n").stdout
    expect first.contains("\nThe log is now kept in My Voyage, 1.log.\n\n\nThe pilot sighs,")
    expect read_file("My Voyage, 1.log") == "{heading}{voyage}move k7 h7\n"

    second = run_command("--log 'My Voyage, 1.log'", "bays\nundo\nh7\nbay 12\nundo\n").stdout
    expect second.contains("Buoys: F5 and H7,") and second.contains("The log shows 1 bay won.")
    expect second.contains("You have buoys out in bays 9 and 12.")
    expect second.contains("Buoys: K7, F5 and H7,") and second.contains("Buoys: L6,")
    expect second.ends_with("with 2 bays won.\n\n")
  })
}

test "save is refused for the first reason that applies, and play goes on" {
  on_machine(() => {
    write_file("notes.txt", "Buy oars.\n")
    refused = "save\nsave notes.txt\nsave .\nsave nowhere/a.log\n"
    expect last_replies(run_command("", "{refused}save /tmp/A.log\nsave\nsave notes.txt\n"), 7) == [
      "Name a file, as in save voyage.log.",
      "There's already a file named notes.txt.",
      "There's already a file named ..",
      "The log can't be written to nowhere/a.log.",
      "The log is now kept in /tmp/A.log.",
      "The log is already kept in /tmp/A.log.",
      "The log is already kept in /tmp/A.log.",
    ]
    expect last_replies(run_command("--log ./b.log", "save other.log\n"), 1)
      == ["The log is already kept in ./b.log."]
    expect read_file("notes.txt") == "Buy oars.\n" and read_file("other.log") is none
  })
}

test "save rescues a voyage whose log was removed, under the old name or another" {
  on_machine(() => {
    process = start_game("--log v.log")
    _ = ask(process, "h3")
    meddle(:remove, "v.log")
    name = each("rescue.log", "v.log")
    expect ask(process, "save {name}") == "The log is now kept in {name}."
    expect ask(process, "quit") == "The Republic ships its oars, with 1 bay won."
    expect process.wait_for_exit(1s) == 0
    expect run_command("--log {name}").stdout.contains("The log shows 1 bay won.")
  })
}

test "quitting with a log that was removed fails, even after a save that's refused" {
  on_machine(() => {
    process = start_game("--log v.log")
    _ = ask(process, "h3")
    meddle(:remove, "v.log")
    if each(false, true) {
      expect ask(process, "save") == "Name a file, as in save voyage.log."
      expect ask(process, "save nowhere/a.log") == "The log can't be written to nowhere/a.log."
    }

    expect_unkept(process, "v.log", "quit")
  })
}

test "a save that finds the disk full leaves no file" {
  on_machine(() => {
    set_disk_fault(:full)
    expect last_replies(run_command("", "h3\nsave a.log\n"), 1)
      == ["The log can't be written to a.log."]
    expect read_file("a.log") is none
  })
}

test "help explains save and --log" {
  on_machine(() => {
    help = run_command("", "help\n").stdout
    expect help.contains("save FILE") and help.contains("--log FILE")
  })
}

// Each of these changes the voyage, and is answered with one line about the buoys.
const course: List<Text> = ["h3", "next", "e3 d3", "undo", "bay 1"]

// What the game prints when it resumes the log, and looks around. If the log was cut short, it has
// to say so, and that line is left out.
fn view_of(name: Str) -> CommandResult {
  contents = read_file_bytes(name) else []
  view = run_command("--log {name}", "bays\nbay 2\nundo\nundo\n")
  if contents.is_empty() or contents.ends_with("\n") { return view }
  notice = dropped_notice(contents.split('\n').count())
  expect view.stdout.count(notice) == 1
  CommandResult { ..view, stdout: view.stdout.replace(notice, "") }
}

fn view_after(order_count: Size) -> CommandResult {
  write_file(
    "model.log",
    heading + course.first_items(order_count).map(order => "{order}\n").join(""),
  )
  view_of("model.log")
}

test "whatever fails, the log has each answered order, and at most one more" {
  set_time_limit(120s)
  on_machine(() => {
    is_cut_short = each(false, true)
    if is_cut_short { write_file("a.log", "{heading}anchor e4 and") }
    played = simulate(() => run_command("--log a.log", course.join("\n")))
    answered = max(played.stdout.count("\nBuoys: ") - 1, 0)  // The welcome has that line too.
    view = view_of("a.log")
    expect view == view_after(answered) or view == view_after(answered + 1)
  })
}

test "whatever fails, save writes the whole voyage or no file" {
  set_time_limit(120s)
  on_machine(() => {
    input = (course[..3] + ["save a.log"] + course[3..]).join("\n")
    played = simulate(() => run_command("", input))
    if played.stdout.contains("now kept") {
      answered = played.stdout.count("\nBuoys: ") - 1
      view = view_of("a.log")
      expect view == view_after(answered) or view == view_after(answered + 1)
    } else if read_file_bytes("a.log") is not none {
      expect view_of("a.log") == view_after(3)
    }
  })
}

test "runs that race for one log lose none of each other's orders" {
  set_time_limit(120s)
  on_machine(() => {
    runs = [("--log a.log", "next\n"), ("--log a.log", "next\n"), ("", "save a.log\nnext\n")]
    results = simulate(
      only: [],
      () => tasks.map(runs, ((arguments, input)) => run_command(arguments, input)),
    )
    keepers =
      results[..2].count(result => result.exit_code == 0) + results[2].stdout.count("now kept")
    expect read_file("a.log") == heading + "next\n".repeat(keepers)
  })
}

type Step = play | look | save_again | save_elsewhere | meddle(Meddling)

// A run with a log, and what the player knows about that file.
data Sitting {
  process: HostProcess,
  name: Text = "a.log",
  voyage: Text,                // what the log should hold
  is_first_file: Bool = true,  // whether the name still leads to the file that the run opened
}

fn Sitting.is_kept(self) -> Bool { @is_first_file and read_file(@name) == @voyage }

fn Sitting.save(edit self, name: Str) {
  (was_kept, before) = (@is_kept(), read_file_bytes(name))
  reply = ask(@process, "save {name}")
  if was_kept {
    expect reply == "The log is already kept in {@name}." and read_file_bytes(name) == before
  } else if before is not none {
    expect reply == "There's already a file named {name}." and read_file_bytes(name) == before
  } else {
    expect reply == "The log is now kept in {name}."
    self = Sitting { process: @process, name, voyage: @voyage }
    expect @is_kept()
  }
}

test "whatever is done to a log, it's said to be kept just when it has the whole voyage" (
  steps: List<Step>,
  is_resumed: Bool,
  types_quit: Bool,
) {
  set_time_limit(120s)
  on_machine(() => {
    voyage = if is_resumed { "{heading}h3\nclear\n" } else { heading }
    if is_resumed { write_file("a.log", voyage) }
    var sitting = Sitting { process: start_game("--log a.log"), voyage }
    for index, step in steps {
      _ = tasks.sleep(1s)
      match step {
        :play => {
          if not sitting.is_kept() { return expect_unkept(sitting.process, sitting.name, "e4") }
          expect ask(sitting.process, "e4").contains("Buoys: ")
          sitting.voyage.add("e4\n")
          expect sitting.is_kept()
        }
        :look => expect ask(sitting.process, "look\nbay 1\na1").count("Buoys: ") == 2
        :save_again => sitting.save(sitting.name)
        :save_elsewhere => sitting.save("{index}.log")
        :meddle(how) => if read_file_bytes(sitting.name) is not none {
          meddle(how, sitting.name)
          if how is :remove | :move_away | :swap_for_copy { sitting.is_first_file = false }
        }
      }
    }

    _ = tasks.sleep(1s)
    ending: Str? = if types_quit { "quit" } else { none }
    if not sitting.is_kept() { return expect_unkept(sitting.process, sitting.name, ending) }
    expect ask(sitting.process, ending).starts_with("The Republic ships its oars")
    expect sitting.process.wait_for_exit(1s) == 0 and sitting.is_kept()
  })
}

// Meddles with the log early in a sitting, and then types an order and quits.
fn expect_stop_just_for_a_change(how: Meddling, order: Str) {
  (arguments, opening, logged) = each(
    ("--log a.log", "", ""),
    ("--log a.log", "look", ""),
    ("--log a.log", "h3", "h3\n"),
    ("", "save a.log", ""),
    ("", "h3\nsave a.log", "h3\n"),
    ("", "save a.log\nh3", "h3\n"),
  )
  process = start_game(arguments)
  expect process.stdout().contains("Bay 1")
  if not opening.is_empty() { _ = ask(process, opening) }
  _ = tasks.sleep(1s)
  meddle(how, "a.log")
  if how is not :write_same_bytes | :touch | :back_up | :deny_access {
    return expect_unkept(process, "a.log", "{order}\nquit")
  }

  replies = ask(process, "{order}\nquit")
  expect replies.starts_with("Bay 2") == (order == "next") and process.exit_code() == 0
  expect replies.contains("recognized") == (order == "h3" and logged.is_empty())
  expect read_file("a.log") == "{heading}{logged}{order}\n"
}

test "a log that's changed stops the next order, and one that's only touched doesn't" {
  set_time_limit(120s)
  how = each(Meddling.remove, :add_line, edit_first_order, :touch)
  on_machine(() => expect_stop_just_for_a_change(how, each("h3", "next")))
}

test "each thing that's done to a log stops the next order just when it changes the log" (
  how: Meddling,
) {
  set_time_limit(120s)
  on_machine(() => expect_stop_just_for_a_change(how, "next"))
}

test "a change in the very middle of an order is noticed by the end of the run" {
  set_time_limit(120s)
  on_machine(() => {
    process = start_game("--log a.log")
    _ = ask(process, "h3")
    operation = each(1..=20)
    how = each(edit_first_order, :remove, :swap_for_copy, :add_line, :cut_last_byte)
    (_, meddled) = sim.pause_at_file_operation(
      operation,
      1m,
      () => ask(process, "next"),
      _ => meddle(how, "a.log"),
    )

    if operation == 1 { expect meddled is not none }
    if operation == 20 { expect meddled is none }  // So no operation was left out.
    process.close_input()
    expect process.wait_for_exit(1s) == if meddled is none { 0 } else { 1 }
  })
}
