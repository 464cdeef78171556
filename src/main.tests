import sim
import tasks
import server/scenarios {
  CommandResult, HostProcess, main_host, read_file, read_file_bytes, run_command, set_disk_fault,
  write_file,
}
import ./log_helpers {
  Meddling, ask, dropped_notice, edit_first_order, expect_unkept, heading, meddle, start_game,
}

with scenarios

// Runs a scene on a simulated machine, where `run_command` and `start_game` run the real main.
pub fn on_machine(scene: fn()) { scenarios.run(main, autostart: false, scene) }

test "each line is answered as it arrives, until the input ends" {
  on_machine(() => {
    process = start_game("")
    expect process.stdout().contains("Bay 1: Independence Cove")
    expect ask(process, "h3\r").contains("The Republic is recognized")
    expect ask(process, none).contains("with 1 bay won") and process.exit_code() == 0
  })
}

test "nothing after quit is obeyed" {
  on_machine(() => {
    expect run_command("", input: "quit\nh3\n").stdout.ends_with("with 0 bays won.\n\n")
  })
}

test "a missing or empty file starts a new log, of just the orders that change something" {
  on_machine(() => {
    if each(false, true) { write_file("voyage.log", "") }
    input = "h3\nclear\nclear\nnext\ne3\na1\nd3\nlift d3\nhint\nhint\n"
    expect run_command("--log voyage.log", input) == run_command("", input)
    expect read_file("voyage.log") == "{heading}h3\nclear\nnext\ne3\nd3\nlift d3\n"
  })
}

test "a resumed voyage goes on as if it had only arrived in its bay again" {
  on_machine(() => {
    before = "h3\nclear\nnext\ne3\na1\nd3\nlift d3\nhint\nhint\n"
    after = "hint\nbays\nundo\nbay 1\nundo\nundo\nundo\n"
    _ = run_command("--log voyage.log", before)
    resumed = run_command("--log voyage.log", after).stdout
    (welcome, some(replies)) = resumed.cut_text(
      "\nWelcome back. The log shows 1 bay won. Type bays for the list.\n\n"
    ) else panic("it welcomes the player back")
    arrival = "Bay 2: {welcome.cut_text("Bay 2: ").1 else panic("it arrives in bay 2")}"
    expect run_command("", "{before}bay 2\n{after}").stdout.ends_with("\n{arrival}\n{replies}")
  })
}

test "a log can spell its orders any way, and its last one can be cut short" {
  on_machine(() => {
    story = """
      {heading}H3\nnext\nanchor h2 and e3\nnext\nJ3, G5\nnext\ni4 l5 e3\nbay 4\nNEXT\nd1 f3 h6
      clear\nclear\nnext\nj3 c4 i7 f3\nnext\nm2 g2 i7 i2\nundo\nnext\nn3 g6 h2 k3 b2
      move B2 to C2\n
      """.replace("\n", each("\n", "\r\n"))
    write_file("story.log", story + each("bay 1", "bay 1\r", "lif"))
    first = run_command("--log story.log", "undo\nmove b2 g3\n").stdout
    expect first.contains("Buoys: N3, G6, H2, K3 and C2,") and first.contains("shows 7 bays won.")
    expect first.contains("\n\nLine 22 of the log had no line ending, so it was dropped.\nWelcome")
    expect first.count("United Nations") == 1 and first.ends_with("with 8 bays won.\n\n")
    expect read_file("story.log") == "{story}undo\nmove b2 g3\n"

    second = run_command("--log story.log", "bays\nundo\n").stdout
    expect second.contains("Type next to sail on.\n\nWelcome back. The log shows 8 bays won.")
    expect second.count(", won") == 8 and second.contains("Buoys: N3, G6, H2, K3 and B2,")
  })
}

test "a next in a log goes to the very next bay, even one that's won" {
  on_machine(() => {
    log = "{heading}bay 2\nh2 e3\nbay 1\n{each("next", " NEXT,")}\nlift h2\n"
    write_file("a.log", log)
    resumed = run_command("--log a.log", "undo\n").stdout
    expect resumed.contains("Bay 2: Ferry Narrows") and resumed.contains("Buoys: E3, with 1")
    expect resumed.contains("Buoys: H2 and E3,") and read_file("a.log") == "{log}undo\n"
  })
}

test "a next that passes bays is logged by its destination, and resumes there" {
  on_machine(() => {
    (arguments, ending) = each(("--log a.log", ""), ("", "save a.log\n"))
    _ = run_command(arguments, "Next\nh2 e3\nbay 1\nNext\ng5\n{ending}")
    expect read_file("a.log") == "{heading}Next\nh2 e3\nbay 1\nbay 3\ng5\n"
    resumed = run_command("--log a.log", "bay 1\nnext\n").stdout
    expect resumed.count("Bay 3: Gull Rock") == 2 and resumed.count("Buoys: G5,") == 2
    expect resumed.count("You sail past 1 bay") == 1
  })
}

test "a log with no whole order gets the usual welcome" {
  on_machine(() => {
    (tail, notice) = each(("", ""), ("h3", dropped_notice(2)))
    write_file("a.log", heading + tail)
    usual = run_command("").stdout
    expect run_command("--log a.log")
      == CommandResult { stdout: usual.replace("Type a square,", "{notice}Type a square,") }
  })
}

test "a last line with no ending is dropped, and the welcome says so just once" {
  on_machine(() => {
    write_file("v.log", "{heading}h3")
    expect run_command("--log v.log", "bays\nh3\n").stdout.contains(
      "nobody's.\n\nLine 2 of the log had no line ending, so it was dropped.\nType a square,"
    )
    second = run_command("--log v.log", "next\n").stdout
    expect second.contains("Type next to sail on.\n\nWelcome back. The log shows 1 bay won.")

    write_file("v.log", "{heading}h3\nnext\nh")
    expect run_command("--log v.log", "h2 e3\n").stdout.contains(
      "\n\nLine 4 of the log had no line ending, so it was dropped.\nWelcome back. The log shows 1"
    )
    expect read_file("v.log") == "{heading}h3\nnext\nh2 e3\n"
  })
}

test "resuming takes bytes out of a log just when the welcome says so" (
  ends_in_crlf: List<Bool>,
  rest: List<u8>,
) {
  set_time_limit(120s)
  on_machine(() => {
    var whole = Text(heading)
    for is_crlf in ends_in_crlf {
      whole.add(if is_crlf { "e4\r\n" } else { "e4\n" })
    }

    write_file("a.log", whole)
    usual = run_command("--log a.log").stdout
    expect not usual.contains("dropped")

    tail = concat([each("", "\r", " ", "h3"), rest.filter(byte => byte != '\n')])
    write_file("a.log", concat([whole, tail]))
    notice = if tail.is_empty() { "" } else { dropped_notice(ends_in_crlf.size + 2) }

    last_line = if ends_in_crlf.is_empty() { "Type a square," } else { "Welcome back." }
    expect run_command("--log a.log")
      == CommandResult { stdout: usual.replace(last_line, notice + last_line) }
    expect read_file("a.log") == whole
  })
}

fn expect_refusal(reason: Str) {
  before = read_file_bytes("a.log")
  expect run_command("--log a.log", "h3\n")
    == CommandResult { exit_code: 1, stderr: "rowboat: a.log: {reason}\n" }
  expect read_file_bytes("a.log") == before
}

test "a file without the whole heading is refused, and left as it was" {
  on_machine(() => {
    bare = heading.trim()
    write_file("a.log", each("Buy oars.", "Ship's", bare, "{bare}\r", "{bare} \n", "\n{heading}"))
    expect_refusal("It doesn't begin with the line \"{bare}\".")
  })
}

test "a log is refused at its first bad line, and left as it was" {
  on_machine(() => {
    (line, reason) = each(
      ("anchor c3 d3 e3", "This bay gives you only 2 buoys."),
      ("undo", "There's no move to take back."),
      ("", "A log holds only orders that move buoys or sail."),
      ("hint", "A log holds only orders that move buoys or sail."),
    )
    write_file("a.log", concat(["{heading}h3\nnext\n{line}\nwon\n", [0xff]]))
    expect_refusal("It goes wrong at line 4. {reason}")
  })
}

test "a file that can't be read or written is refused" {
  on_machine(() => {
    if each(false, true) { write_file("a.log", heading) }
    main_host().edit_disk(disk => disk.denied.push("a.log"))
    expect_refusal("It can't be read or written: access is denied.")
  })
}

test "a log is refused while another run keeps it" {
  on_machine(() => {
    (arguments, input) = each(("--log a.log", "h3"), ("", "save a.log\nh3"))
    keeper = start_game(arguments)
    expect ask(keeper, input).contains("recognized")
    expect_refusal("Another run is keeping this log.")
    keeper.signal(:kill)
    _ = keeper.wait_for_exit(1s)
    expect run_command("--log a.log").stdout.contains("The log shows 1 bay won.")
  })
}

test "an order that can't be logged ends the run, and gets no reply" {
  on_machine(() => {
    process = start_game("--log a.log")
    expect ask(process, "e4").contains("Buoys: E4")
    set_disk_fault(each(:full, :error))
    expect_unkept(process, "a.log", "move e4 h3")
    expect read_file("a.log") == "{heading}e4\n"
  })
}

// The last `count` replies before the farewell.
fn last_replies(result: CommandResult, count: Size) -> List<Text> {
  replies = result.stdout.trim().split_text("\n\n\n").list()
  replies[..replies.size - 1].last_items(count).map(reply => Text(reply))
}

test "save writes the voyage so far and keeps it up, and doesn't affect hints" {
  on_machine(() => {
    voyage = "h3\nundo\nbay 12\nl6\nbay 9\nk7 f5\n"
    first = run_command("", "{voyage}hint\nSAVE  My Voyage, 1.log \nhint\nmove k7 h7\n").stdout
    expect first.contains("\nThe log is now kept in My Voyage, 1.log.\n\n\nThe pilot sighs,")
    expect read_file("My Voyage, 1.log") == "{heading}{voyage}move k7 h7\n"

    second = run_command("--log 'My Voyage, 1.log'", "bays\nundo\nh7\nbay 12\nundo\n").stdout
    expect second.contains("Buoys: F5 and H7,") and second.contains("The log shows 1 bay won.")
    expect second.contains("You have buoys out in bays 9 and 12.")
    expect second.contains("Buoys: K7, F5 and H7,") and second.contains("Buoys: L6,")
    expect second.ends_with("with 2 bays won.\n\n")
  })
}

test "save is refused for the first reason that applies, and play goes on" {
  on_machine(() => {
    write_file("notes.txt", "Buy oars.\n")
    refused = "save\nsave notes.txt\nsave .\nsave nowhere/a.log\n"
    expect last_replies(run_command("", "{refused}save /tmp/A.log\nsave\nsave notes.txt\n"), 7) == [
      "Name a file, as in save voyage.log.",
      "There's already a file named notes.txt.",
      "There's already a file named ..",
      "The log can't be written to nowhere/a.log.",
      "The log is now kept in /tmp/A.log.",
      "The log is already kept in /tmp/A.log.",
      "The log is already kept in /tmp/A.log.",
    ]
    expect last_replies(run_command("--log ./b.log", "save other.log\n"), 1)
      == ["The log is already kept in ./b.log."]
    expect read_file("notes.txt") == "Buy oars.\n" and read_file("other.log") is none
  })
}

test "save rescues a voyage whose log was removed, under the old name or another" {
  on_machine(() => {
    process = start_game("--log v.log")
    _ = ask(process, "h3")
    meddle(:remove, "v.log")
    name = each("rescue.log", "v.log")
    expect ask(process, "save {name}") == "The log is now kept in {name}."
    expect ask(process, "quit") == "The Republic ships its oars, with 1 bay won."
    expect process.wait_for_exit(1s) == 0
    expect run_command("--log {name}").stdout.contains("The log shows 1 bay won.")
  })
}

test "quitting with a log that was removed fails, even after a save that's refused" {
  on_machine(() => {
    process = start_game("--log v.log")
    _ = ask(process, "h3")
    meddle(:remove, "v.log")
    if each(false, true) {
      expect ask(process, "save") == "Name a file, as in save voyage.log."
      expect ask(process, "save nowhere/a.log") == "The log can't be written to nowhere/a.log."
    }

    expect_unkept(process, "v.log", "quit")
  })
}

test "a save that finds the disk full leaves no file" {
  on_machine(() => {
    set_disk_fault(:full)
    expect last_replies(run_command("", "h3\nsave a.log\n"), 1)
      == ["The log can't be written to a.log."]
    expect read_file("a.log") is none
  })
}

test "help explains save and --log" {
  on_machine(() => {
    help = run_command("", "help\n").stdout
    expect help.contains("save FILE") and help.contains("--log FILE")
  })
}

// Each of these changes the voyage, and is answered with one line about the buoys.
const course: List<Text> = ["h3", "next", "e3 d3", "undo", "bay 1"]

// What the game prints when it resumes the log, and looks around. If the log was cut short, it has
// to say so, and that line is left out.
fn view_of(name: Str) -> CommandResult {
  contents = read_file_bytes(name) else []
  view = run_command("--log {name}", "bays\nbay 2\nundo\nundo\n")
  if contents.is_empty() or contents.ends_with("\n") { return view }
  notice = dropped_notice(contents.split('\n').count())
  expect view.stdout.count(notice) == 1
  CommandResult { ..view, stdout: view.stdout.replace(notice, "") }
}

fn view_after(order_count: Size) -> CommandResult {
  write_file(
    "model.log",
    heading + course.first_items(order_count).map(order => "{order}\n").join(""),
  )
  view_of("model.log")
}

test "whatever fails, the log has each answered order, and at most one more" {
  set_time_limit(120s)
  on_machine(() => {
    is_cut_short = each(false, true)
    if is_cut_short { write_file("a.log", "{heading}anchor e4 and") }
    played = simulate(() => run_command("--log a.log", course.join("\n")))
    answered = max(played.stdout.count("\nBuoys: ") - 1, 0)  // The welcome has that line too.
    view = view_of("a.log")
    expect view == view_after(answered) or view == view_after(answered + 1)
  })
}

test "whatever fails, save writes the whole voyage or no file" {
  set_time_limit(120s)
  on_machine(() => {
    input = (course[..3] + ["save a.log"] + course[3..]).join("\n")
    played = simulate(() => run_command("", input))
    if played.stdout.contains("now kept") {
      answered = played.stdout.count("\nBuoys: ") - 1
      view = view_of("a.log")
      expect view == view_after(answered) or view == view_after(answered + 1)
    } else if read_file_bytes("a.log") is not none {
      expect view_of("a.log") == view_after(3)
    }
  })
}

test "runs that race for one log lose none of each other's orders" {
  set_time_limit(120s)
  on_machine(() => {
    runs = [("--log a.log", "next\n"), ("--log a.log", "next\n"), ("", "save a.log\nnext\n")]
    results = simulate(
      only: [],
      () => tasks.map(runs, ((arguments, input)) => run_command(arguments, input)),
    )
    keepers =
      results[..2].count(result => result.exit_code == 0) + results[2].stdout.count("now kept")
    expect read_file("a.log") == heading + "next\n".repeat(keepers)
  })
}

type Step = play | look | save_again | save_elsewhere | meddle(Meddling)

// A run with a log, and what the player knows about that file.
data Sitting {
  process: HostProcess,
  name: Text = "a.log",
  voyage: Text,                // what the log should hold
  is_first_file: Bool = true,  // whether the name still leads to the file that the run opened
}

fn Sitting.is_kept(self) -> Bool { @is_first_file and read_file(@name) == @voyage }

fn Sitting.save(edit self, name: Str) {
  (was_kept, before) = (@is_kept(), read_file_bytes(name))
  reply = ask(@process, "save {name}")
  if was_kept {
    expect reply == "The log is already kept in {@name}." and read_file_bytes(name) == before
  } else if before is not none {
    expect reply == "There's already a file named {name}." and read_file_bytes(name) == before
  } else {
    expect reply == "The log is now kept in {name}."
    self = Sitting { process: @process, name, voyage: @voyage }
    expect @is_kept()
  }
}

test "whatever is done to a log, it's said to be kept just when it has the whole voyage" (
  steps: List<Step>,
  is_resumed: Bool,
  types_quit: Bool,
) {
  set_time_limit(120s)
  on_machine(() => {
    voyage = if is_resumed { "{heading}h3\nclear\n" } else { heading }
    if is_resumed { write_file("a.log", voyage) }
    var sitting = Sitting { process: start_game("--log a.log"), voyage }
    for index, step in steps {
      _ = tasks.sleep(1s)
      match step {
        :play => {
          if not sitting.is_kept() { return expect_unkept(sitting.process, sitting.name, "e4") }
          expect ask(sitting.process, "e4").contains("Buoys: ")
          sitting.voyage.add("e4\n")
          expect sitting.is_kept()
        }
        :look => expect ask(sitting.process, "look\nbay 1\na1").count("Buoys: ") == 2
        :save_again => sitting.save(sitting.name)
        :save_elsewhere => sitting.save("{index}.log")
        :meddle(how) => if read_file_bytes(sitting.name) is not none {
          meddle(how, sitting.name)
          if how is :remove | :move_away | :swap_for_copy { sitting.is_first_file = false }
        }
      }
    }

    _ = tasks.sleep(1s)
    ending: Str? = if types_quit { "quit" } else { none }
    if not sitting.is_kept() { return expect_unkept(sitting.process, sitting.name, ending) }
    expect ask(sitting.process, ending).starts_with("The Republic ships its oars")
    expect sitting.process.wait_for_exit(1s) == 0 and sitting.is_kept()
  })
}

// Meddles with the log early in a sitting, and then types an order and quits.
fn expect_stop_just_for_a_change(how: Meddling, order: Str) {
  (arguments, opening, logged) = each(
    ("--log a.log", "", ""),
    ("--log a.log", "look", ""),
    ("--log a.log", "h3", "h3\n"),
    ("", "save a.log", ""),
    ("", "h3\nsave a.log", "h3\n"),
    ("", "save a.log\nh3", "h3\n"),
  )
  process = start_game(arguments)
  expect process.stdout().contains("Bay 1")
  if not opening.is_empty() { _ = ask(process, opening) }
  _ = tasks.sleep(1s)
  meddle(how, "a.log")
  if how is not :write_same_bytes | :touch | :back_up | :deny_access {
    return expect_unkept(process, "a.log", "{order}\nquit")
  }

  replies = ask(process, "{order}\nquit")
  expect replies.starts_with("Bay 2") == (order == "next") and process.exit_code() == 0
  expect replies.contains("recognized") == (order == "h3" and logged.is_empty())
  expect read_file("a.log") == "{heading}{logged}{order}\n"
}

test "a log that's changed stops the next order, and one that's only touched doesn't" {
  set_time_limit(120s)
  how = each(Meddling.remove, :add_line, edit_first_order, :touch)
  on_machine(() => expect_stop_just_for_a_change(how, each("h3", "next")))
}

test "each thing that's done to a log stops the next order just when it changes the log" (
  how: Meddling,
) {
  set_time_limit(120s)
  on_machine(() => expect_stop_just_for_a_change(how, "next"))
}

test "a change in the very middle of an order is noticed by the end of the run" {
  set_time_limit(120s)
  on_machine(() => {
    process = start_game("--log a.log")
    _ = ask(process, "h3")
    operation = each(1..=20)
    how = each(edit_first_order, :remove, :swap_for_copy, :add_line, :cut_last_byte)
    (_, meddled) = sim.pause_at_file_operation(
      operation,
      1m,
      () => ask(process, "next"),
      _ => meddle(how, "a.log"),
    )

    if operation == 1 { expect meddled is not none }
    if operation == 20 { expect meddled is none }  // So no operation was left out.
    process.close_input()
    expect process.wait_for_exit(1s) == if meddled is none { 0 } else { 1 }
  })
}
