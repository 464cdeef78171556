// A log that someone else disturbs during play counts as kept just when it has the whole voyage.
import sim
import tasks
import server/scenarios { HostProcess, read_file, read_file_bytes, run_command, write_file }
import ./log_helpers {
  Meddling, ask, edit_first_order, expect_unkept, heading, meddle, put_back, start_game,
}
import ./main { on_machine }

with scenarios

// Meddles with the log early in a sitting, and then types an order and quits.
fn expect_stop_just_for_a_change(how: Meddling, order: Str) {
  (arguments, opening, logged) = each(
    ("--log a.log", "", ""),
    ("--log a.log", "look", ""),
    ("--log a.log", "h3", "h3\n"),
    ("", "save a.log", ""),
    ("", "h3\nsave a.log", "h3\n"),
    ("", "save a.log\nh3", "h3\n"),
  )
  process = start_game(arguments)
  expect process.stdout().contains("Bay 1")
  if not opening.is_empty() { _ = ask(process, opening) }
  _ = tasks.sleep(1s)
  meddle(how, "a.log")
  if how is not :write_same_bytes | :touch | :back_up | :deny_access {
    return expect_unkept(process, "a.log", "{order}\nquit")
  }

  replies = ask(process, "{order}\nquit")
  expect replies.starts_with("Bay 2") == (order == "next") and process.exit_code() == 0
  expect replies.contains("recognized") == (order == "h3" and logged.is_empty())
  expect read_file("a.log") == "{heading}{logged}{order}\n"
}

test "a log that's changed stops the next order, and one that's only touched doesn't" {
  set_time_limit(120s)
  how = each(Meddling.remove, :add_line, edit_first_order, :touch)
  on_machine(() => expect_stop_just_for_a_change(how, each("h3", "next")))
}

test "each thing that's done to a log stops the next order just when it changes the log" (
  how: Meddling,
) {
  set_time_limit(120s)
  on_machine(() => expect_stop_just_for_a_change(how, "next"))
}

test "a change in the very middle of an order is noticed by the end of the run" {
  set_time_limit(120s)
  on_machine(() => {
    process = start_game("--log a.log")
    _ = ask(process, "h3")
    operation = each(1..=20)
    how = each(edit_first_order, :remove, :swap_for_copy, :add_line, :cut_last_byte)
    (_, meddled) = sim.pause_at_file_operation(
      operation,
      1m,
      () => ask(process, "next"),
      _ => meddle(how, "a.log"),
    )

    if operation == 1 { expect meddled is not none }
    if operation == 20 { expect meddled is none }  // So no operation was left out.
    process.close_input()
    expect process.wait_for_exit(1s) == if meddled is none { 0 } else { 1 }
  })
}

test "save rescues a voyage whose log was removed, under the old name or another" {
  on_machine(() => {
    process = start_game("--log v.log")
    _ = ask(process, "h3")
    meddle(:remove, "v.log")
    name = each("rescue.log", "v.log")
    expect ask(process, "save {name}") == "The log is now kept in {name}."
    expect ask(process, "quit") == "The Republic ships its oars, with 1 bay won."
    expect process.wait_for_exit(1s) == 0
    expect run_command("--log {name}").stdout.contains("The log shows 1 bay won.")
  })
}

test "quitting with a log that was removed fails, even after a save that's refused" {
  on_machine(() => {
    process = start_game("--log v.log")
    _ = ask(process, "h3")
    meddle(:remove, "v.log")
    if each(false, true) {
      expect ask(process, "save") == "Name a file, as in save voyage.log."
      expect ask(process, "save nowhere/a.log") == "The log can't be written to nowhere/a.log."
    }

    expect_unkept(process, "v.log", "quit")
  })
}

test "a log that's put back as it was counts as kept again, even after a save that's refused" {
  on_machine(() => {
    process = start_game("--log v.log")
    _ = ask(process, "h3")
    how = each(Meddling.move_away, edit_first_order)
    meddle(how, "v.log")
    expect ask(process, "save") == "Name a file, as in save voyage.log."
    put_back(how, "v.log")
    expect ask(process, "save") == "The log is already kept in v.log."
    expect ask(process, "next\nquit").starts_with("Bay 2") and process.exit_code() == 0
    expect read_file("v.log") == "{heading}h3\nnext\n"
  })
}

type Step = play | look | save_again | save_elsewhere | meddle(Meddling)

// A run with a log, and what the player knows about that file.
data Sitting {
  process: HostProcess,
  name: Text = "a.log",
  voyage: Text,                // what the log should hold
  is_first_file: Bool = true,  // whether the name still leads to the file that the run opened
}

fn Sitting.is_kept(self) -> Bool { @is_first_file and read_file(@name) == @voyage }

fn Sitting.save(edit self, name: Str) {
  (was_kept, before) = (@is_kept(), read_file_bytes(name))
  reply = ask(@process, "save {name}")
  if was_kept {
    expect reply == "The log is already kept in {@name}." and read_file_bytes(name) == before
  } else if before is not none {
    expect reply == "There's already a file named {name}." and read_file_bytes(name) == before
  } else {
    expect reply == "The log is now kept in {name}."
    self = Sitting { process: @process, name, voyage: @voyage }
    expect @is_kept()
  }
}

test "whatever is done to a log, it's said to be kept just when it has the whole voyage" (
  steps: List<Step>,
  is_resumed: Bool,
  types_quit: Bool,
) {
  set_time_limit(120s)
  on_machine(() => {
    voyage = if is_resumed { "{heading}h3\nclear\n" } else { heading }
    if is_resumed { write_file("a.log", voyage) }
    var sitting = Sitting { process: start_game("--log a.log"), voyage }
    for index, step in steps {
      _ = tasks.sleep(1s)
      match step {
        :play => {
          if not sitting.is_kept() { return expect_unkept(sitting.process, sitting.name, "e4") }
          expect ask(sitting.process, "e4").contains("Buoys: ")
          sitting.voyage.add("e4\n")
          expect sitting.is_kept()
        }
        :look => expect ask(sitting.process, "look\nbay 1\na1").count("Buoys: ") == 2
        :save_again => sitting.save(sitting.name)
        :save_elsewhere => sitting.save("{index}.log")
        :meddle(how) => if read_file_bytes(sitting.name) is not none {
          meddle(how, sitting.name)
          if how is :remove | :move_away | :swap_for_copy { sitting.is_first_file = false }
        }
      }
    }

    _ = tasks.sleep(1s)
    ending: Str? = if types_quit { "quit" } else { none }
    if not sitting.is_kept() { return expect_unkept(sitting.process, sitting.name, ending) }
    expect ask(sitting.process, ending).starts_with("The Republic ships its oars")
    expect sitting.process.wait_for_exit(1s) == 0 and sitting.is_kept()
  })
}
