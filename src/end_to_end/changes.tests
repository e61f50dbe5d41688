// Puts, removals, batches and merges, when nothing goes wrong but the input.
import server/scenarios { CommandResult, run_command, write_file }
import /src/main { failure, output, put_line, remove_line, store, with_index }

test "documents are put, edited and removed" with scenarios {
  with_index(scene: () => {
    store("c1", "Looks good")
    write_file("fix.diff", "-a\r\n+b\r\n")
    expect output("i put p1 fix.diff") == ""
    store("c1", "One more thing")
    expect output("i get c1") == "One more thing"
    expect output("i get p1") == "-a\r\n+b\r\n"

    expect output("i remove c1 never-there") == ""
    expect run_command("i get c1")
      == CommandResult { exit_code: 1, stderr: "revgrep: there's no document c1\n" }
  })
}

test "mistakes are reported" with scenarios {
  with_index(scene: () => {
    expect run_command("typo put a") == failure("there's no index in typo")
    expect run_command("i put a missing") == failure("\"missing\": no such file or folder")
    expect run_command("i put 'a\tb'").stderr.contains("no control characters")
    expect run_command("j init --segment-size 0").exit_code == 2
    expect output("--help").contains("usage")

    write_file("i/manifest", "something else")
    expect run_command("i get a") == failure("i/manifest is damaged")
  })
}

test "a batch is applied in order" with scenarios {
  with_index(scene: () => {
    store("a", "old")
    edits = [put_line("b", "old"), remove_line("a"), "\n", put_line("b", "first\nsecond é")]
    expect output("i apply", edits.join("")) == ""
    expect output("i search ''") == "b\t1\tfirst\nb\t2\tsecond é\n"
  })
}

test "a batch with a bad line changes nothing" with scenarios {
  with_index("--segment-size 1", () => {
    store("a", "old")
    for bad in ["not JSON", `{"op":"put","id":"b"}`, `{"op":"move","id":"b"}`, put_line("", "x")] {
      ran = run_command("i apply", input: put_line("a", "new") + bad)
      expect ran.exit_code == 2 and ran.stderr.starts_with("revgrep: line 2: ")
      expect output("i search ''") == "a\t1\told\n"
    }
  })
}

test "an id with half a surrogate pair isn't taken for another" with scenarios {
  line = each(`{"op":"put","id":"c\ud800","text":"theirs"}`, `{"op":"remove","id":"c\udce9"}`)
  with_index(scene: () => {
    store("c\u{fffd}", "ours")
    ran = run_command("i apply", input: line)
    expect output("i search ''") == "c\u{fffd}\t1\tours\n"
    expect ran == failure(`line 1: "id": has half of a surrogate pair`)
  })
}

test "a comment that was cut inside an emoji is kept, and an id may have a whole one"
    with scenarios {
  with_index(scene: () => {
    expect output("i apply", `{"op":"put","id":"c\ud83d\ude00\ufffd","text":"cut \ud83d"}`) == ""
    expect output("i search cut") == "c\u{1f600}\u{fffd}\t1\tcut \u{fffd}\n"
  })
}

test "a merge changes no answer" with scenarios {
  with_index(scene: () => {
    for (id, text) in [("b", "one"), ("a", "once"), ("b", "only")] { store(id, text) }
    expect output("i search on") == "a\t1\tonce\nb\t1\tonly\n"
    expect output("i merge") == ""
    expect output("i search on") == "a\t1\tonce\nb\t1\tonly\n"
    expect output("i status") == "segment 4: 2 live, 0 masked\n"
  })
}

test "a removed document doesn't come back in a merge" with scenarios {
  with_index(scene: () => {
    puts = [
      put_line("kept", List.filled_by(300, i => "{i + 1}\n").join("")),
      put_line("pw", "version secret\n"),
    ]

    expect output("i apply", puts.join("")) == ""
    expect output("i remove pw") == "" and output("i merge") == ""
    expect run_command("i get pw")
      == CommandResult { exit_code: 1, stderr: "revgrep: there's no document pw\n" }
  })
}

test "a batch, a put from a file and a refused batch leave exactly what was accepted"
    with scenarios {
  with_index(scene: () => {
    edits = [
      `{"op": "put", "id": "c2", "text": "first form"}`,
      "",
      `{"op": "put", "id": "c10", "text": "Too na\u00efve?", "author": "ann"}`,
      `{"op": "put", "id": "p1", "text": "a na\u00efve patch\n"}`,
      `{"op": "remove", "id": "never-there"}`,
      `{"op": "put", "id": "c2", "text": "Not na\u00efve.\n"}`,
    ]

    expect output("i apply", edits.join("\n") + "\n") == ""
    patch = "-a = f(x);\r\n+a = g(x);\r\n done"
    write_file("fix.diff", patch)
    expect output("i put p1 fix.diff") == ""

    refused = run_command("i apply", input: remove_line("c2") + `{"op": "put", "id": "c3"}` + "\n")
    expect (refused.exit_code, refused.stdout) == (2, "") and refused.stderr.contains("line 2")

    expect output("i status") == "segment 1: 2 live, 1 masked\nsegment 2: 1 live, 0 masked\n"
    expect output("i search -- '-a = f(x);\r\n+'") == "p1\t1\t-a = f(x);\r\np1\t2\t+a = g(x);\r\n"
    expect output("i get p1") == patch
    expect output("i explain ïv").lines() == [
      `segment 1: "\xc3\xafv" at 0 (3); 2 documents to check`,
      `segment 2: "\xc3\xafv" at 0 (0); 0 documents to check`,
    ]
  })
}
