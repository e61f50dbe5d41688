// Where --limit and --max-lines end a page, and how the next one goes on.
import server/scenarios { CommandResult, read_file_bytes, run_command, write_file }
import /src/fixtures { AtMost }
import /src/main { found_ids, nothing_found, output, put_line, store, with_index }
import ./searching { with_repositories }

pub type Number = Int where 0 <= it < 12

pub fn after_option(after: Text?) -> Text { after.map(id => " --after {id}") else "" }

// Returns the next page, and moves `after` on to its last id. Returns none after the last page.
pub fn next_page(arguments: Str, edit after: Text?) -> Text? {
  ran = run_command("i search {arguments}{after_option(after)}")
  if ran == nothing_found { return none }
  expect (ran.exit_code, ran.stderr) == (0, "")
  last_line = ran.stdout.lines().last() else panic("the page has no id to go on from")
  after = copy last_line.cut('\t').0
  ran.stdout
}

test "a page has its first documents, each with all of its lines" with scenarios {
  with_repositories(each(1, 1 << 20), () => {
    expect output("i search --limit 1 e")
      == "api/pr/1/c1\t1\tTODO: retry\napi/pr/1/c1\t2\tfine\n" + "api/pr/1/c1\t3\ttodo later\n"
    expect found_ids("--limit 2 --after api/pr/1/c1 o") == "api/pr/1/p1 api2/pr/1/c1"
    expect found_ids("--limit {"9".repeat(30)} todo") == found_ids("todo")
    expect run_command("i search --in web/ --after web/pr/2/c2 --limit 20 TODO") == nothing_found
  })
}

test "a limit has to be a whole number of at least 1" with scenarios {
  with_repositories(each(1, 1 << 20), () => {
    for wrong in ["0", "00", "-1", "1.5", "1e3", "' 1'", "''", "two", "-{"9".repeat(30)}"] {
      ran = run_command("i search --limit {wrong} todo")
      expect (ran.exit_code, ran.stdout) == (2, "")
    }
  })
}

test "a page is filled by its lines, with any other options" with scenarios {
  with_index("--segment-size {each(1, 1 << 20)}", () => {
    puts = [
      put_line("web/pr/1/c1", "TODO old form\nTODO too\n"),
      put_line("api/pr/1/c1", "TODO: retry\nfine\nTODO: log it\n"),
      put_line("api/pr/1/c2", "todo later\nsee the TODO"),
      put_line("api/pr/2/p1", "+// TODO one\n+// TODO two, TODO three\n"),
      put_line("web/pr/1/c0", ""),
      put_line("web/pr/2/c1", "last TODO"),
      put_line("web/pr/1/c1", "One TODO is left"),
    ]

    expect output("i apply", puts.join("")) == ""
    first = "api/pr/1/c1\t1\tTODO: retry\napi/pr/1/c1\t3\tTODO: log it\n"
    expect output("i search --max-lines 3 TODO") == first + "api/pr/1/c2\t2\tsee the TODO\n"
    expect output("i search --max-lines 3 --limit 20 --after api/pr/1/c2 TODO")
      == "api/pr/2/p1\t1\t+// TODO one\napi/pr/2/p1\t2\t+// TODO two, TODO three\n"
        + "web/pr/1/c1\t1\tOne TODO is left\n"
    expect output("i search -i --in api/ --limit 2 --max-lines 50 todo")
      == first + "api/pr/1/c2\t1\ttodo later\napi/pr/1/c2\t2\tsee the TODO\n"
    expect output("i search --ids --max-lines 1 --max-lines 4 ''")
      == "api/pr/1/c1\napi/pr/1/c2\napi/pr/2/p1\nweb/pr/1/c0\n"
    expect run_command("i search --in web/pr/1/c0 --max-lines 5 ''") == nothing_found
    expect output("i search --max-lines {"9".repeat(30)} TODO") == output("i search TODO")
  })
}

test "a page of lines stops short of a long document, which is then a page by itself"
    with scenarios {
  with_index(scene: () => {
    puts = [
      put_line("a", "bump the version\n"),
      put_line("b", "version 1\nversion 2\nfine\nversion 3\n"),
      put_line("kept", List.filled_by(300, i => "{i + 1}\n").join("")),
      put_line("pw", "version secret\n"),
    ]

    expect output("i apply", puts.join("")) == ""
    expect output("i remove pw") == "" and output("i merge") == ""
    expect output("i search --max-lines 3 version") == "a\t1\tbump the version\n"
    expect output("i search --max-lines 2 --after a version")
      == "b\t1\tversion 1\nb\t2\tversion 2\nb\t4\tversion 3\n"
  })
}

test "a page of lines cuts no document, and leaps over none" with scenarios {
  (query, has_terminal) = (each("x", "''", "'x\n'"), each(false, true))

  // With the long ids, the lines of b and d are made only as they're printed.
  tail = ".".repeat(each(0, 5000))
  with_index("--segment-size {each(1, 1 << 20)}", () => {
    var shown = Map<Text, Text>()
    for (id, line_count, width) in [("a", 2, 1), ("b", 3, 2000), ("c", 1, 1), ("d", 2, 2000)] {
      line = "x".repeat(width)
      store("{id}{tail}", "{line}\n".repeat(line_count))
      shown[id] = List.filled_by(line_count, i => "{id}{tail}\t{i + 1}\t{line}\n").join("")
    }

    for (options, ids) in [
      ("1", "a"),
      ("2", "a"),
      ("4", "a"),
      ("5", "a b"),
      ("7", "a b c"),
      ("8", "a b c d"),
      ("2 --after a{tail}", "b"),
      ("4 --after a{tail}", "b c"),
    ] {
      expect run_command("i search --max-lines {options} {query}", has_terminal: has_terminal)
        == CommandResult { stdout: ids.words().map(id => copy shown[id]).join("") }
    }
  })
}

test "only search takes a number of lines, which is a whole number of at least 1" with scenarios {
  with_repositories(1 << 20, () => {
    for wrong in ["0", "00", "-1", "+1", "1.5", "1e3", "' 1'", "''", "two", ""] {
      ran = run_command("i search todo --max-lines {wrong}")
      expect (ran.exit_code, ran.stdout) == (2, "") and ran.stderr.contains("--max-lines")
    }

    expect run_command("i explain --max-lines 1 todo").exit_code == 2
    expect output("i search --help").contains("--max-lines N")
  })
}

test "an empty document is only on a page of ids" with scenarios {
  with_index(scene: () => {
    for (id, text) in [("a", ""), ("b", "\n"), ("c", "")] { store(id, text) }
    expect output("i search --limit 1 ''") == "b\t1\t\n"
    expect run_command("i search --limit 1 ''", has_terminal: true).stdout == "b\t1\t\n"
    expect run_command("i search --limit 1 --after b ''") == nothing_found
    expect output("i search --after b ''") == "" and found_ids("--limit 2 ''") == "a b"
  })
}

test "a page reads no further than it needs to, nor anything long before it" with scenarios {
  with_index(scene: () => {
    puts = List.filled_by(40, i => put_line(i.zero_pad(2), "form\n" + ".".repeat(200_000)))
    expect output("i apply", puts.join("")) == ""
    var damaged = read_file_bytes("i/1.segment") else panic("the segment is missing")
    for ordinal in [1, 38] { damaged[ordinal * 200_000 + 100_000] ^= 1 }
    write_file("i/1.segment", damaged)

    expect run_command("i search --after 10 form").exit_code == 2
    expect run_command("i search --limit 12 form").exit_code == 2
    expect output("i search --after 10 --limit 2 form") == "11\t1\tform\n12\t1\tform\n"
    expect output("i search --after 10 --max-lines 2 form") == "11\t1\tform\n12\t1\tform\n"

    // Here each document has two lines, so the page ends with room to spare.
    expect output("i search --after 10 --max-lines 3 'm\n.'")
      == "11\t1\tform\n11\t2\t{".".repeat(200_000)}\n"
  })
}

// A document that's put has so many lines that match, or else only one that doesn't.
type Change = put(Number, line_count: Number) | put_other(Number) | remove(Number) | merge

// Makes the change, and returns the id that it touched and how many of its lines now match.
fn make(change: Change) -> (Text, Int)? {
  match change {
    :put(n, line_count) => {
      store("c{n}", "form\n".repeat(line_count))
      return ("c{n}", line_count)
    }
    :put_other(n) => store("c{n}", "other")
    :remove(n) => expect output("i remove c{n}") == ""
    :merge => expect output("i merge") == ""
  }

  if change is :put_other(n) | :remove(n) { ("c{n}", 0) } else { none }
}

test "whatever changes between pages, each document comes once and whole, or was touched" (
  between_pages: AtMost<6, AtMost<6, Change>>,
  size: Number,
) with scenarios {
  option = each("--limit {size % 3 + 1}", "--max-lines {size + 1}")
  merges_midway = each(false, true)
  with_index("--segment-size 100", () => {
    var line_counts = Map.of(List.filled_by(12, n => n), n => ("c{n}", n % 4 + 1))
    puts = line_counts.map((id, count) => put_line(id, "form\n".repeat(count)))
    expect output("i apply", puts.join("")) == ""
    var untouched = Set.of(line_counts.keys()), shown = Set<Text>()
    var after: Text? = none, page_count = 0
    while next_page("{option} form", edit after) is some(page) {
      ids = page.lines().map(line => copy line.cut('\t').0)
      for id in Set.of(ids) {
        expect not shown.has(id) and ids.count(other => other == id) == line_counts[id]
        shown.add(id)
      }

      for change in between_pages.get(page_count) else [] {
        (id, line_count) = make(change) else continue
        line_counts[id] = line_count
        _ = untouched.swap_remove(id)
      }

      if merges_midway and page_count == 2 { _ = make(:merge) }
      page_count += 1
    }

    expect shown.has_all(untouched)
  })
}
