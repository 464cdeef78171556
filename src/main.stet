// The Republic of Rowboat. This is the only module that reads orders or prints.
import cli
import io
import system
import ./command
import ./narration { welcome }
import ./session { Session }
import ./ships_log { ShipsLog }

// A territory puzzle. Type one order on each line, or help to list them.
data Options {
  log: cli.File?,  // resume the voyage in FILE and keep it up, or start a new log there
}

Options is cli.Cli { log as "--log FILE" }

fn main() -> u8 {
  options = cli.read<Options>("rowboat") catch e { return cli.report(e) }
  file = options.log else return play(Session(), log: none, dropped_line: none)
  resumed = ships_log.resume(file.text(), file.path()) catch e {
    return report_failure("{file.text()}: {e.reason}")
  }

  play(Session(resumed.voyage), resumed.log, resumed.dropped_line)
}

fn play(take session: Session, take log: ShipsLog?, dropped_line: Int?) -> u8 {
  // With a log, a run only ends well if all that it printed has been written.
  claim result != 0
    or ShipsLog.keep_up never called
    or after Console.print(_) returned _ { Stdout.flush returned :done }

  var input = io.stdin()
  Console.print("{welcome(session.voyage, dropped_line)}\n")
  while not session.is_over {
    invariant log is not none or ShipsLog.keep_up never called

    line = input.read_line() catch e { return io.report(1, "rowboat: {e}") }

    // This decoding lets `save` name a file whose name isn't UTF-8, as --log can.
    order = if line is some(bytes) { system.decode_file_name(bytes) } else { "quit" }
    answer(order, edit session, edit log) catch e { return report_unkept_log(e) }
  }

  if log is not none {
    flush_replies() catch e { return report_unkept_log(e) }
  }

  0
}

fn answer(order: Str, edit session: Session, edit log: ShipsLog?) {
  // With a log, no reply is printed until the log has been kept up, and no earlier reply is still
  // in a buffer by then.
  claim before Console.print(_) { (old log) is none or ShipsLog.keep_up returned _ }
  claim before Session.respond(_, _) { ShipsLog.keep_up never called }
  claim before ShipsLog.keep_up(_, _) { Stdout.flush returned :done }
  claim log is not none or ShipsLog.keep_up never called

  // With a log, the run only comes to its end once the whole file has been checked.
  claim if succeeds and session.is_over and log is not none {
    last ShipsLog.verify_every_byte returned _
  }

  reply = if command.file_to_save(order) is some(name) {
    save(name, session, edit log)
  } else {
    session.respond(order)
  }

  if edit log is some(kept) {
    flush_replies()
    kept.keep_up(session.voyage.orders)
    if session.is_over { kept.verify_every_byte() }
  }

  Console.print("\n{reply}\n")
}

fn save(name: Str, session: Session, edit log: ShipsLog?) -> Text {
  if log is some(kept) and kept.is_intact() { return "The log is already kept in {kept.name}." }
  if name.is_empty() { return "Name a file, as in save voyage.log." }
  flush_replies()
  log = ships_log.create(name, session.voyage.orders) catch e {
    if e.reason == :exists { return "There's already a file named {name}." }
    return "The log can't be written to {name}."
  }

  "The log is now kept in {name}."
}

// If earlier replies were still in a buffer, the log could get many orders ahead of them.
fn flush_replies() {
  if Stdout.flush() is :failed(reason) { fail io.error("standard output", reason) }
}

// For a log that fails during play, as opposed to one that's refused at the start.
fn report_unkept_log(cause: io.Error) -> u8 {
  report_failure("The log can't be kept up: {cause.unquoted()}")
}

// Prints the message on standard error, and returns the status to exit with.
fn report_failure(message: Str) -> u8 { io.report(1, "rowboat: {system.unquoted_line(message)}") }
