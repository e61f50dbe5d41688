// These tests run the real main on a simulated machine.
import server/scenarios { CommandResult, run_command, write_file }

// Runs a test's commands on a machine that has an empty index in the folder `i`.
fn with_index(options: Str = "", scene: fn()) {
  scenarios.run(main, autostart: false, () => {
    expect output("i init {options}") == ""
    scene()
  })
}

// Runs a command that has to succeed, and returns what it printed.
fn output(arguments: Str, input: Str = "") -> Text {
  ran = run_command(arguments, input: input)
  expect (ran.exit_code, ran.stderr) == (0, "")
  ran.stdout
}

fn store(id: Str, text: Str) { expect output("i put {id}", text) == "" }

fn failure(message: Str) -> CommandResult {
  CommandResult { exit_code: 2, stderr: "revgrep: {message}\n" }
}

test "documents are put, edited and removed" with scenarios {
  with_index(scene: () => {
    store("c1", "Looks good")
    write_file("fix.diff", "-a\r\n+b\r\n")
    expect output("i put p1 fix.diff") == ""
    store("c1", "One more thing")
    expect output("i get c1") == "One more thing"
    expect output("i get p1") == "-a\r\n+b\r\n"

    expect output("i remove c1 never-there") == ""
    expect run_command("i get c1")
      == CommandResult { exit_code: 1, stderr: "revgrep: there's no document c1\n" }
  })
}

test "mistakes are reported" with scenarios {
  with_index(scene: () => {
    expect run_command("typo put a") == failure("there's no index in typo")
    expect run_command("i put a missing") == failure("\"missing\": no such file or folder")
    expect run_command("i put 'a\tb'").stderr.contains("no control characters")
    expect run_command("j init --segment-size 0").exit_code == 2
    expect output("--help").contains("usage")

    write_file("i/manifest", "something else")
    expect run_command("i get a") == failure("i/manifest is damaged")
  })
}
