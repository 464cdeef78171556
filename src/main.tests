// The program's input and output. The tests of its log are in the log_*.tests files.
import server/scenarios { read_file, run_command }
import ./helpers { unwrapped }
import ./log_helpers { ask, heading, last_replies, start_game }

with scenarios

// Runs a scene on a simulated machine, where `run_command` and `start_game` run the real main.
pub fn on_machine(scene: fn()) { scenarios.run(main, autostart: false, scene) }

test "each line is answered as it arrives, until the input ends" {
  on_machine(() => {
    process = start_game("")
    expect process.stdout().contains("Bay 1: Independence Cove")
    expect ask(process, "h3\r").contains("The Republic is recognized")
    expect ask(process, none).contains("with 1 bay won") and process.exit_code() == 0
  })
}

test "nothing after quit is obeyed" {
  on_machine(() => {
    expect run_command("", input: "quit\nh3\n").stdout.ends_with("with 0 bays won.\n\n")
  })
}

test "help explains next, save and --log" {
  on_machine(() => {
    help = unwrapped(last_replies(run_command("", "help\n"), 1)[0])
    expect help.contains("next sail to the first bay after this one that you haven't won")
    expect help.contains("save FILE") and help.contains("--log FILE")
  })
}

test "an order's other names work, a near miss doesn't, and quotes are part of a log's name" {
  on_machine(() => {
    input = "help\n?\nmap\n\nwhy\nanchor\nbay 0\na27\nh3.\nsave \"my voyage.log\"\nexit\nh3\n"
    result = run_command("", input)
    replies = last_replies(result, 10)
    expect replies[0].starts_with("Every patch of water") and replies[1] == replies[0]
    expect replies[2].contains("Buoys: none anchored,") and replies[3] == replies[2]
    for reply in replies[4..9] {
      expect reply == "The crew doesn't know that order. Type help for the list."
    }

    expect replies[9] == `The log is now kept in "my voyage.log".`
    expect result.exit_code == 0 and result.stdout.ends_with("with 0 bays won.\n\n")
    expect read_file(`"my voyage.log"`) == heading
  })
}
