// What `save` writes, and when it's refused.
import server/scenarios { read_file, run_command, set_disk_fault, write_file }
import ./log_helpers { heading, last_replies }
import ./main { on_machine }

with scenarios

test "save writes the voyage so far and keeps it up, and doesn't affect hints" {
  on_machine(() => {
    voyage = "h3\nundo\nbay 12\nl6\nbay 9\nk7 f5\n"
    first = run_command("", "{voyage}hint\nSAVE  My Voyage, 1.log \nhint\nmove k7 h7\n").stdout
    expect first.contains("\nThe log is now kept in My Voyage, 1.log.\n\n\nThe pilot sighs,")
    expect read_file("My Voyage, 1.log") == "{heading}{voyage}move k7 h7\n"

    second = run_command("--log 'My Voyage, 1.log'", "bays\nundo\nh7\nbay 12\nundo\n").stdout
    expect second.contains("Buoys: F5 and H7,") and second.contains("The log shows 1 bay won.")
    expect second.contains("You have buoys out in bays 9 and 12.")
    expect second.contains("Buoys: K7, F5 and H7,") and second.contains("Buoys: L6,")
    expect second.ends_with("with 2 bays won.\n\n")
  })
}

test "save is refused for the first reason that applies, and play goes on" {
  on_machine(() => {
    write_file("notes.txt", "Buy oars.\n")
    refused = "save\nsave notes.txt\nsave .\nsave nowhere/a.log\n"
    expect last_replies(run_command("", "{refused}save /tmp/A.log\nsave\nsave notes.txt\n"), 7) == [
      "Name a file, as in save voyage.log.",
      "There's already a file named notes.txt.",
      "There's already a file named ..",
      "The log can't be written to nowhere/a.log.",
      "The log is now kept in /tmp/A.log.",
      "The log is already kept in /tmp/A.log.",
      "The log is already kept in /tmp/A.log.",
    ]
    expect last_replies(run_command("--log ./b.log", "save other.log\n"), 1)
      == ["The log is already kept in ./b.log."]
    expect read_file("notes.txt") == "Buy oars.\n" and read_file("other.log") is none
  })
}

test "a save that finds the disk full leaves no file" {
  on_machine(() => {
    set_disk_fault(:full)
    expect last_replies(run_command("", "h3\nsave a.log\n"), 1)
      == ["The log can't be written to a.log."]
    expect read_file("a.log") is none
  })
}
