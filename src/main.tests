// These tests run the real main on a simulated machine.
import json
import server/scenarios { CommandResult, run_command, write_file }

// Runs a test's commands on a machine that has an empty index in the folder `i`.
fn with_index(options: Str = "", scene: fn()) {
  scenarios.run(main, autostart: false, () => {
    expect output("i init {options}") == ""
    scene()
  })
}

// Runs a command that has to succeed, and returns what it printed.
fn output(arguments: Str, input: Str = "") -> Text {
  ran = run_command(arguments, input: input)
  expect (ran.exit_code, ran.stderr) == (0, "")
  ran.stdout
}

fn store(id: Str, text: Str) { expect output("i put {id}", text) == "" }

fn failure(message: Str) -> CommandResult {
  CommandResult { exit_code: 2, stderr: "revgrep: {message}\n" }
}

test "documents are put, edited and removed" with scenarios {
  with_index(scene: () => {
    store("c1", "Looks good")
    write_file("fix.diff", "-a\r\n+b\r\n")
    expect output("i put p1 fix.diff") == ""
    store("c1", "One more thing")
    expect output("i get c1") == "One more thing"
    expect output("i get p1") == "-a\r\n+b\r\n"

    expect output("i remove c1 never-there") == ""
    expect run_command("i get c1")
      == CommandResult { exit_code: 1, stderr: "revgrep: there's no document c1\n" }
  })
}

test "mistakes are reported" with scenarios {
  with_index(scene: () => {
    expect run_command("typo put a") == failure("there's no index in typo")
    expect run_command("i put a missing") == failure("\"missing\": no such file or folder")
    expect run_command("i put 'a\tb'").stderr.contains("no control characters")
    expect run_command("j init --segment-size 0").exit_code == 2
    expect output("--help").contains("usage")

    write_file("i/manifest", "something else")
    expect run_command("i get a") == failure("i/manifest is damaged")
  })
}

test "a search shows the matching lines of live documents, in the order of their ids"
    with scenarios {
  with_index(scene: () => {
    store("p1", "@@ -1 +1 @@\n-x = parse_hdr(b)?;\n+x = parse_header(b)?;\n")
    store("c1", "Why not\nparse_head?")
    expect output("i search rse_hea") == "c1\t2\tparse_head?\np1\t3\t+x = parse_header(b)?;\n"
    expect output("i search ')?;' --ids") == "p1\n"
    expect output("i search '-x ='") == "p1\t2\t-x = parse_hdr(b)?;\n"
    expect output("i search -l ''") == "c1\np1\n"
    expect run_command("i search -- --ids") == CommandResult { exit_code: 1 }

    store("c1", "Thanks, parse_header is clearer")
    expect output("i remove p1") == ""
    expect output("i search rse_hea") == "c1\t1\tThanks, parse_header is clearer\n"
    expect run_command("i search Why") == CommandResult { exit_code: 1 }
  })
}

test "a comment can't send commands to a terminal, but a pipe gets its bytes" with scenarios {
  with_index(scene: () => {
    store("c1", "\tx\u{1b}[2J\r\n")
    expect output("i search x") == "c1\t1\t\tx\u{1b}[2J\r\n"
    expect run_command("i search x", has_terminal: true).stdout == "c1\t1\t\tx\u{fffd}[2J\n"
  })
}

test "explain and status describe each segment" with scenarios {
  with_index(scene: () => {
    store("a", "abcd abc")
    store("b", "abcd bcd")
    expect output("i explain abcd").lines() == [
      `segment 1: "bcd" at 1 (1), "abc" at 0 (2); 1 document to check`,
      `segment 2: "abc" at 0 (1), "bcd" at 1 (2); 1 document to check`,
    ]

    expect output("i remove a") == ""
    expect output("i status") == "segment 1: 0 live, 1 masked\nsegment 2: 1 live, 0 masked\n"
    expect output("i explain ''")
      == "segment 1: scan; 0 documents to check\nsegment 2: scan; 1 document to check\n"
    expect output("i explain '\"é'").starts_with(`segment 1: "\"\xc3\xa9" at 0 (0);`)
  })
}

test "a merge changes no answer" with scenarios {
  with_index(scene: () => {
    for (id, text) in [("b", "one"), ("a", "once"), ("b", "only")] { store(id, text) }
    expect output("i search on") == "a\t1\tonce\nb\t1\tonly\n"
    expect output("i merge") == ""
    expect output("i search on") == "a\t1\tonce\nb\t1\tonly\n"
    expect output("i status") == "segment 4: 2 live, 0 masked\n"
  })
}

fn put_line(id: Str, text: Str) -> Text {
  "\{\"op\":\"put\",\"id\":{json.quote(id)},\"text\":{json.quote(text)}}\n"
}

fn remove_line(id: Str) -> Text { "\{\"op\":\"remove\",\"id\":{json.quote(id)}}\n" }

test "a batch is applied in order" with scenarios {
  with_index(scene: () => {
    store("a", "old")
    edits = [put_line("b", "old"), remove_line("a"), "\n", put_line("b", "first\nsecond é")]
    expect output("i apply", edits.join("")) == ""
    expect output("i search ''") == "b\t1\tfirst\nb\t2\tsecond é\n"
  })
}

test "a batch with a bad line changes nothing" with scenarios {
  with_index("--segment-size 1", () => {
    store("a", "old")
    for bad in ["not JSON", `{"op":"put","id":"b"}`, `{"op":"move","id":"b"}`, put_line("", "x")] {
      ran = run_command("i apply", input: put_line("a", "new") + bad)
      expect ran.exit_code == 2 and ran.stderr.starts_with("revgrep: line 2: ")
      expect output("i search ''") == "a\t1\told\n"
    }
  })
}
