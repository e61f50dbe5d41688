// What `search` and `explain` print, with -i, --in and --after too.
import server/scenarios { CommandResult, run_command }
import /src/main { found_ids, nothing_found, output, put_line, store, with_index }

// Three repositories. One comment has been edited.
pub fn with_repositories(segment_size: Int, scene: fn()) {
  with_index("--segment-size {segment_size}", () => {
    puts = [
      put_line("web/pr/2/c1", "TODO old form"),
      put_line("api/pr/1/c1", "TODO: retry\nfine\ntodo later\n"),
      put_line("api/pr/1/p1", "-parse_hdr(b)\n+parseHeader(b) // ToDo\n"),
      put_line("api2/pr/1/c1", "Todo in api2"),
      put_line("web/pr/10/c1", "todo: É \{x}\nnot: é [x]\n"),
      put_line("web/pr/2/c2", "toDO twice, TODO\n"),
      put_line("web/pr/2/c3", "last todo"),
      put_line("web/pr/2/c1", "Fine: é \{x}"),
    ]

    expect output("i apply", puts.join("")) == ""
    scene()
  })
}

test "a search shows the matching lines of live documents, in the order of their ids"
    with scenarios {
  with_index(scene: () => {
    store("p1", "@@ -1 +1 @@\n-x = parse_hdr(b)?;\n+x = parse_header(b)?;\n")
    store("c1", "Why not\nparse_head?")
    expect output("i search rse_hea") == "c1\t2\tparse_head?\np1\t3\t+x = parse_header(b)?;\n"
    expect output("i search ')?;' --ids") == "p1\n"
    expect output("i search '-x ='") == "p1\t2\t-x = parse_hdr(b)?;\n"
    expect output("i search -l ''") == "c1\np1\n"
    expect run_command("i search -- --ids") == CommandResult { exit_code: 1 }

    store("c1", "Thanks, parse_header is clearer")
    expect output("i remove p1") == ""
    expect output("i search rse_hea") == "c1\t1\tThanks, parse_header is clearer\n"
    expect run_command("i search Why") == CommandResult { exit_code: 1 }
  })
}

test "a comment can't send commands to a terminal, but a pipe gets its bytes" with scenarios {
  with_index(scene: () => {
    store("c1", "\tx\u{1b}[2J\r\n")
    expect output("i search x") == "c1\t1\t\tx\u{1b}[2J\r\n"
    expect run_command("i search x", has_terminal: true).stdout == "c1\t1\t\tx\u{fffd}[2J\n"
  })
}

test "long ids, long lines, high numbers and large documents are all printed whole" with scenarios {
  id = "i".repeat(each(1, 32, 33, 5000))
  texts = List.filled_by(1100, i => "{".".repeat(if i % 100 == 0 { 120 + i / 100 } else { 2 })} x")
  with_index(scene: () => {
    store(id, texts.join("\n"))
    expected = List.filled_by(texts.size, i => "{id}\t{i + 1}\t{texts[i]}\n").join("")
    expect output("i search x") == expected and output("i search ''") == expected
  })
}

test "a job's lines stay whole and in order once it has no room for them" with scenarios {
  query = each("a", "''")
  ids = List.filled_by(5, i => "{i}" + ".".repeat(if i == 3 { 0 } else { 4000 }))
  with_index(scene: () => {
    expect output("i apply", ids.map(id => put_line(id, "a\n".repeat(1500))).join("")) == ""
    expected = ids.flat_map(id => List.filled_by(1500, i => "{id}\t{i + 1}\ta\n"))
    expect output("i search {query}") == expected.join("")
  })
}

test "only the letters A to Z match in any case, and lines are printed as they were stored"
    with scenarios {
  with_repositories(each(1, 1 << 20), () => {
    expect output("i search --ignore-case 'é \{X}'") == "web/pr/2/c1\t1\tFine: é \{x}\n"
    expect output("i search -i --in web/pr/2/ --in api/ --in api/pr/1/c --in WEB/ --limit 3 todo")
        .lines()
      == [
        "api/pr/1/c1\t1\tTODO: retry",
        "api/pr/1/c1\t3\ttodo later",
        "api/pr/1/p1\t2\t+parseHeader(b) // ToDo",
        "web/pr/2/c2\t1\ttoDO twice, TODO",
      ]

    expect found_ids("-i --after api/pr/1/d --limit 3 dO")
      == "api/pr/1/p1 api2/pr/1/c1 web/pr/10/c1"
    expect run_command("i search -i --in api2 W", has_terminal: true) == nothing_found
    expect run_command("i search -i --in api2 t", has_terminal: true).stdout
      == "api2/pr/1/c1\t1\tTodo in api2\n"
  })
}

test "a long query matches in any case, in a document that's too large to make lines for at once"
    with scenarios {
  (id, line) = ("i".repeat(5000), "Long".repeat(20))
  query = each("lONG", "lONG".repeat(20)[..])
  with_index(scene: () => {
    store(id, "{line}\nshort\n".repeat(50))
    expect output("i search -i {query}")
      == List.filled_by(50, i => "{id}\t{2 * i + 1}\t{line}\n").join("")
  })
}

test "a search takes in just the ids under its prefixes, each once" with scenarios {
  with_repositories(each(1, 1 << 20), () => {
    expect found_ids("--in api ''") == "api/pr/1/c1 api/pr/1/p1 api2/pr/1/c1"
    expect found_ids("--in api/ ''") == "api/pr/1/c1 api/pr/1/p1"
    expect output("i search --in web/pr/2/c3 --in api/pr/1/c --in api/ --in api/ todo")
      == "api/pr/1/c1\t3\ttodo later\nweb/pr/2/c3\t1\tlast todo\n"
    expect run_command("i search --in WEB/ --in pr/ --in web/pr/2/c33 ''") == nothing_found
  })
}

test "a search goes on after any id, even one that isn't there or under a prefix" with scenarios {
  with_repositories(each(1, 1 << 20), () => {
    expect found_ids("--after web/pr/10/c1 todo") == "web/pr/2/c3"
    expect found_ids("--after api/pr/1/d --in api ''") == "api/pr/1/p1 api2/pr/1/c1"
    expect found_ids("--after b --in api --in web/pr/1 ''") == "web/pr/10/c1"
    expect run_command("i search --in web/ --after web/pr/2/c2 TODO") == nothing_found
  })
}

test "a prefix or an id to go on from may begin with a dash" with scenarios {
  with_index(scene: () => {
    for id in ["--ids", "-l", "a"] { store("-- {id}", "text") }
    expect output("i search --after --ids --in -l text") == "-l\t1\ttext\n"
  })
}

test "a prefix or an id to go on from has to be a valid id" with scenarios {
  with_repositories(each(1, 1 << 20), () => {
    for wrong in ["--in ''", "--in=", "--in 'a\tb'", "--after ''", "--after 'a\u{2028}'", "--in"] {
      ran = run_command("i search todo --in api/ {wrong}")
      expect (ran.exit_code, ran.stdout) == (2, "")
    }
  })
}

test "explain and status describe each segment" with scenarios {
  with_index(scene: () => {
    store("a", "abcd abc")
    store("b", "abcd bcd")
    expect output("i explain abcd").lines() == [
      `segment 1: "bcd" at 1 (1), "abc" at 0 (2); 1 document to check`,
      `segment 2: "abc" at 0 (1), "bcd" at 1 (2); 1 document to check`,
    ]

    expect output("i remove a") == ""
    expect output("i status") == "segment 1: 0 live, 1 masked\nsegment 2: 1 live, 0 masked\n"
    expect output("i explain ''")
      == "segment 1: scan; 0 documents to check\nsegment 2: scan; 1 document to check\n"
    expect output("i explain '\"é'").starts_with(`segment 1: "\"\xc3\xa9" at 0 (0);`)
  })
}

test "explain counts the documents under its prefixes, and all of each piece" with scenarios {
  with_index(scene: () => {
    expect output("i apply", ["a/1", "a/2", "a/3", "b/1"].map(id => put_line(id, "abc")).join(""))
      == ""
    expect output("i remove a/2") == ""
    expect output("i explain --in a/ abc") == "segment 1: \"abc\" at 0 (4); 2 documents to check\n"
    expect output("i explain --in c abc") == "segment 1: \"abc\" at 0 (4); 0 documents to check\n"
    expect output("i explain --in a/2 --in b ''") == "segment 1: scan; 1 document to check\n"
    expect run_command("i explain --in '' abc").exit_code == 2
  })
}

test "explain in any case shows a piece as it was typed, with all of its spellings' counts"
    with scenarios {
  with_repositories(1 << 20, () => {
    expect output("i explain -i --in api/ Tod")
      == "segment 1: \"Tod\" at 0 (8); 2 documents to check\n"
  })
}
