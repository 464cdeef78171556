// What the tests of the ship's log share. They play the real main on a simulated machine. Most play
// in the first bay, which `h3` wins and `e4` doesn't.
import file_details
import io
import system
import tasks
import server/scenarios { CommandResult, HostProcess, main_host, read_file_bytes, start_command }

pub const heading = "Ship's log of the Republic of Rowboat\n"

pub fn dropped_notice(line_number: Int) -> Text {
  "Line {line_number} of the log had no line ending, so it was dropped.\n"
}

// The last `count` replies before the farewell.
pub fn last_replies(result: CommandResult, count: Size) -> List<Text> {
  replies = result.stdout.trim().split_text("\n\n\n").list()
  replies[..replies.size - 1].last_items(count).map(reply => Text(reply))
}

// Starts a run that goes on until it's told to stop, and gives it a second to print its welcome.
pub fn start_game(arguments: Str) -> HostProcess {
  process = start_command(arguments)
  _ = tasks.sleep(1s)
  process
}

// Types the lines, or ends the input if they're none. Returns what's printed in the next second,
// without the space around it.
pub fn ask(process: HostProcess, lines: Str?) -> Text {
  _ = tasks.sleep(1s)
  seen = process.stdout().size
  if lines is some(typed) { process.type_text("{typed}\n") } else { process.close_input() }
  _ = tasks.sleep(1s)
  process.stdout()[seen..].trim()
}

// Expects the lines to end the run with an explanation and no reply, and its log to be left alone.
pub fn expect_unkept(process: HostProcess, name: Str, lines: Str?) {
  (printed, contents) = (process.stdout(), read_file_bytes(name))
  _ = ask(process, lines)
  expect process.exit_code() == 1 and process.stdout() == printed
  expect process.stderr().starts_with("rowboat: The log can't be kept up: {name}: ")
  expect read_file_bytes(name) == contents
}

// What someone else might do to a log during play.
pub type Meddling =
  | remove
  | move_away
  | swap_for_copy
  | add_line
  | cut_last_byte
  | edit_byte(at: u8)
  | edit_and_backdate(at: u8)
  | write_same_bytes
  | touch
  | back_up
  | deny_access

// Flips a bit in the first byte after the heading, which turns a first order of `h3` into `i3`.
pub const edit_first_order = Meddling.edit_byte(u8(heading.size))

pub fn meddle(how: Meddling, name: Str) {
  path = system.any_path(name)
  main_host().run_function(() => {
    before = file_details.metadata(path, follow: true) else panic("the log exists")
    if before.mode == 0 { file_details.chmod(path, 0o644) }
    var contents = io.read(path)
    if how is :edit_byte(at) | :edit_and_backdate(at) and not contents.is_empty() {
      contents[Int(at) % contents.size] ^= 1
    }

    now = system.FileTime.of(Clock.now())
    match how {
      :remove => io.remove(path)
      :move_away => io.rename(path, "moved.log")
      :swap_for_copy => io.save(path, contents)
      :add_line => io.open_to_write(path).add("next\n")
      :cut_last_byte => io.open_to_write(path).resize(max(contents.size - 1, 0))
      :edit_byte(_) | :write_same_bytes => io.open_to_write(path).write_at(0, contents)
      :edit_and_backdate(_) => {
        io.open_to_write(path).write_at(0, contents)
        file_details.set_times(path, before.modified, before.accessed)
      }
      :touch => file_details.set_times(path, now, now)
      :back_up => {
        io.copy_file(path, "copy.bak")
        io.remove("link.bak")
        file_details.make_hard_link(path, "link.bak")
      }
      :deny_access => file_details.chmod(path, 0)
    }
  })
}

// Takes back `move_away` or `edit_byte`, which flips the same bit again.
pub fn put_back(how: Meddling, name: Str) {
  if how is not :move_away { return meddle(how, name) }
  main_host().run_function(() => io.rename("moved.log", system.any_path(name)))
}
