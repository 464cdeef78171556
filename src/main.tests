import server/scenarios { becomes_true, run_command, start_command }

test "each line is answered as it arrives, until the input ends" with scenarios {
  scenarios.run(main, autostart: false, () => {
    process = start_command("")
    expect becomes_true(1s, () => process.stdout().contains("Bay 1: Independence Cove"))
    process.type_text("h3\r\n")
    expect becomes_true(1s, () => process.stdout().contains("The Republic is recognized"))
    process.close_input()
    expect process.wait_for_exit(1s) == 0
    expect process.stdout().contains("with 1 bay won")
  })
}

test "nothing after quit is obeyed" with scenarios {
  scenarios.run(main, autostart: false, () => {
    expect run_command("", input: "quit\nh3\n").stdout.ends_with("with 0 bays won.\n\n")
  })
}
