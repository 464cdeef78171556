// The Republic of Rowboat. This is the only module that reads or prints.
import cli
import io
import ./session { Session }

// A territory puzzle. Type one order on each line, or help to list them.
data Options {}

Options is cli.Cli

fn main() -> u8 {
  _ = cli.read<Options>("rowboat") catch e { return cli.report(e) }
  var session = Session(), input = io.stdin()
  Console.print("{session.welcome()}\n")
  while not session.is_over {
    line = input.read_line() catch e { return io.report(1, "rowboat: {e}") }
    order = if line is some(bytes) { bytes.utf8_lossy() } else { "quit" }
    Console.print("\n{session.respond(order)}\n")
  }

  0
}
