// These helpers run the real main on a simulated machine. The tests that use them are in
// src/end_to_end/, with a file for each subject.
import json
import server/scenarios { CommandResult, run_command }

// Runs a test's commands on a machine that has an empty index in the folder `i`.
pub fn with_index(options: Str = "", scene: fn()) {
  scenarios.run(main, autostart: false, () => {
    expect output("i init {options}") == ""
    scene()
  })
}

// Runs a command that has to succeed, and returns what it printed.
pub fn output(arguments: Str, input: Str = "") -> Text {
  ran = run_command(arguments, input: input)
  expect (ran.exit_code, ran.stderr) == (0, "")
  ran.stdout
}

pub fn store(id: Str, text: Str) { expect output("i put {id}", text) == "" }

pub fn found_ids(arguments: Str) -> Text { output("i search --ids {arguments}").lines().join(" ") }

pub fn put_line(id: Str, text: Str) -> Text {
  "\{\"op\":\"put\",\"id\":{json.quote(id)},\"text\":{json.quote(text)}}\n"
}

pub fn remove_line(id: Str) -> Text { "\{\"op\":\"remove\",\"id\":{json.quote(id)}}\n" }

pub const nothing_found = CommandResult { exit_code: 1 }

pub fn failure(message: Str) -> CommandResult {
  CommandResult { exit_code: 2, stderr: "revgrep: {message}\n" }
}
