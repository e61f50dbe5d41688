// These tests run the real main on a simulated machine, as do those in src/end_to_end/.
import file_details
import json
import sim
import server/scenarios {
  CommandResult, HostProcess, main_host, read_file_bytes, run_command, start_command, write_file,
}
import ./end_to_end/disk {
  copy_folder, files_in, make_link, mode_of, names_in, rename, set_mode, with_two_indexes,
}
import ./fixtures { AtMost }
import ./model

// Runs a test's commands on a machine that has an empty index in the folder `i`.
pub fn with_index(options: Str = "", scene: fn()) {
  scenarios.run(main, autostart: false, () => {
    expect output("i init {options}") == ""
    scene()
  })
}

// Runs a command that has to succeed, and returns what it printed.
pub fn output(arguments: Str, input: Str = "") -> Text {
  ran = run_command(arguments, input: input)
  expect (ran.exit_code, ran.stderr) == (0, "")
  ran.stdout
}

pub fn store(id: Str, text: Str) { expect output("i put {id}", text) == "" }

pub fn found_ids(arguments: Str) -> Text { output("i search --ids {arguments}").lines().join(" ") }

pub fn put_line(id: Str, text: Str) -> Text {
  "\{\"op\":\"put\",\"id\":{json.quote(id)},\"text\":{json.quote(text)}}\n"
}

pub fn remove_line(id: Str) -> Text { "\{\"op\":\"remove\",\"id\":{json.quote(id)}}\n" }

const nothing_found = CommandResult { exit_code: 1 }

pub fn failure(message: Str) -> CommandResult {
  CommandResult { exit_code: 2, stderr: "revgrep: {message}\n" }
}

test "documents are put, edited and removed" with scenarios {
  with_index(scene: () => {
    store("c1", "Looks good")
    write_file("fix.diff", "-a\r\n+b\r\n")
    expect output("i put p1 fix.diff") == ""
    store("c1", "One more thing")
    expect output("i get c1") == "One more thing"
    expect output("i get p1") == "-a\r\n+b\r\n"

    expect output("i remove c1 never-there") == ""
    expect run_command("i get c1")
      == CommandResult { exit_code: 1, stderr: "revgrep: there's no document c1\n" }
  })
}

test "mistakes are reported" with scenarios {
  with_index(scene: () => {
    expect run_command("typo put a") == failure("there's no index in typo")
    expect run_command("i put a missing") == failure("\"missing\": no such file or folder")
    expect run_command("i put 'a\tb'").stderr.contains("no control characters")
    expect run_command("j init --segment-size 0").exit_code == 2
    expect output("--help").contains("usage")

    write_file("i/manifest", "something else")
    expect run_command("i get a") == failure("i/manifest is damaged")
  })
}

test "a search shows the matching lines of live documents, in the order of their ids"
    with scenarios {
  with_index(scene: () => {
    store("p1", "@@ -1 +1 @@\n-x = parse_hdr(b)?;\n+x = parse_header(b)?;\n")
    store("c1", "Why not\nparse_head?")
    expect output("i search rse_hea") == "c1\t2\tparse_head?\np1\t3\t+x = parse_header(b)?;\n"
    expect output("i search ')?;' --ids") == "p1\n"
    expect output("i search '-x ='") == "p1\t2\t-x = parse_hdr(b)?;\n"
    expect output("i search -l ''") == "c1\np1\n"
    expect run_command("i search -- --ids") == CommandResult { exit_code: 1 }

    store("c1", "Thanks, parse_header is clearer")
    expect output("i remove p1") == ""
    expect output("i search rse_hea") == "c1\t1\tThanks, parse_header is clearer\n"
    expect run_command("i search Why") == CommandResult { exit_code: 1 }
  })
}

test "a comment can't send commands to a terminal, but a pipe gets its bytes" with scenarios {
  with_index(scene: () => {
    store("c1", "\tx\u{1b}[2J\r\n")
    expect output("i search x") == "c1\t1\t\tx\u{1b}[2J\r\n"
    expect run_command("i search x", has_terminal: true).stdout == "c1\t1\t\tx\u{fffd}[2J\n"
  })
}

test "explain and status describe each segment" with scenarios {
  with_index(scene: () => {
    store("a", "abcd abc")
    store("b", "abcd bcd")
    expect output("i explain abcd").lines() == [
      `segment 1: "bcd" at 1 (1), "abc" at 0 (2); 1 document to check`,
      `segment 2: "abc" at 0 (1), "bcd" at 1 (2); 1 document to check`,
    ]

    expect output("i remove a") == ""
    expect output("i status") == "segment 1: 0 live, 1 masked\nsegment 2: 1 live, 0 masked\n"
    expect output("i explain ''")
      == "segment 1: scan; 0 documents to check\nsegment 2: scan; 1 document to check\n"
    expect output("i explain '\"é'").starts_with(`segment 1: "\"\xc3\xa9" at 0 (0);`)
  })
}

test "a merge changes no answer" with scenarios {
  with_index(scene: () => {
    for (id, text) in [("b", "one"), ("a", "once"), ("b", "only")] { store(id, text) }
    expect output("i search on") == "a\t1\tonce\nb\t1\tonly\n"
    expect output("i merge") == ""
    expect output("i search on") == "a\t1\tonce\nb\t1\tonly\n"
    expect output("i status") == "segment 4: 2 live, 0 masked\n"
  })
}

test "a batch is applied in order" with scenarios {
  with_index(scene: () => {
    store("a", "old")
    edits = [put_line("b", "old"), remove_line("a"), "\n", put_line("b", "first\nsecond é")]
    expect output("i apply", edits.join("")) == ""
    expect output("i search ''") == "b\t1\tfirst\nb\t2\tsecond é\n"
  })
}

test "a batch with a bad line changes nothing" with scenarios {
  with_index("--segment-size 1", () => {
    store("a", "old")
    for bad in ["not JSON", `{"op":"put","id":"b"}`, `{"op":"move","id":"b"}`, put_line("", "x")] {
      ran = run_command("i apply", input: put_line("a", "new") + bad)
      expect ran.exit_code == 2 and ran.stderr.starts_with("revgrep: line 2: ")
      expect output("i search ''") == "a\t1\told\n"
    }
  })
}

test "an id with half a surrogate pair isn't taken for another" with scenarios {
  line = each(`{"op":"put","id":"c\ud800","text":"theirs"}`, `{"op":"remove","id":"c\udce9"}`)
  with_index(scene: () => {
    store("c\u{fffd}", "ours")
    ran = run_command("i apply", input: line)
    expect output("i search ''") == "c\u{fffd}\t1\tours\n"
    expect ran == failure(`line 1: "id": has half of a surrogate pair`)
  })
}

test "a comment that was cut inside an emoji is kept, and an id may have a whole one"
    with scenarios {
  with_index(scene: () => {
    expect output("i apply", `{"op":"put","id":"c\ud83d\ude00\ufffd","text":"cut \ud83d"}`) == ""
    expect output("i search cut") == "c\u{1f600}\u{fffd}\t1\tcut \u{fffd}\n"
  })
}

test "long ids, long lines, high numbers and large documents are all printed whole" with scenarios {
  id = "i".repeat(each(1, 32, 33, 5000))
  texts = List.filled_by(1100, i => "{".".repeat(if i % 100 == 0 { 120 + i / 100 } else { 2 })} x")
  with_index(scene: () => {
    store(id, texts.join("\n"))
    expected = List.filled_by(texts.size, i => "{id}\t{i + 1}\t{texts[i]}\n").join("")
    expect output("i search x") == expected and output("i search ''") == expected
  })
}

test "a job's lines stay whole and in order once it has no room for them" with scenarios {
  query = each("a", "''")
  ids = List.filled_by(5, i => "{i}" + ".".repeat(if i == 3 { 0 } else { 4000 }))
  with_index(scene: () => {
    expect output("i apply", ids.map(id => put_line(id, "a\n".repeat(1500))).join("")) == ""
    expected = ids.flat_map(id => List.filled_by(1500, i => "{id}\t{i + 1}\ta\n"))
    expect output("i search {query}") == expected.join("")
  })
}

// Three repositories. One comment has been edited.
fn with_repositories(segment_size: Int, scene: fn()) {
  with_index("--segment-size {segment_size}", () => {
    puts = [
      put_line("web/pr/2/c1", "TODO old form"),
      put_line("api/pr/1/c1", "TODO: retry\nfine\ntodo later\n"),
      put_line("api/pr/1/p1", "-parse_hdr(b)\n+parseHeader(b) // ToDo\n"),
      put_line("api2/pr/1/c1", "Todo in api2"),
      put_line("web/pr/10/c1", "todo: É \{x}\nnot: é [x]\n"),
      put_line("web/pr/2/c2", "toDO twice, TODO\n"),
      put_line("web/pr/2/c3", "last todo"),
      put_line("web/pr/2/c1", "Fine: é \{x}"),
    ]

    expect output("i apply", puts.join("")) == ""
    scene()
  })
}

test "a search takes in just the ids under its prefixes, each once" with scenarios {
  with_repositories(each(1, 1 << 20), () => {
    expect found_ids("--in api ''") == "api/pr/1/c1 api/pr/1/p1 api2/pr/1/c1"
    expect found_ids("--in api/ ''") == "api/pr/1/c1 api/pr/1/p1"
    expect output("i search --in web/pr/2/c3 --in api/pr/1/c --in api/ --in api/ todo")
      == "api/pr/1/c1\t3\ttodo later\nweb/pr/2/c3\t1\tlast todo\n"
    expect run_command("i search --in WEB/ --in pr/ --in web/pr/2/c33 ''") == nothing_found
  })
}

test "a search goes on after any id, even one that isn't there or under a prefix" with scenarios {
  with_repositories(each(1, 1 << 20), () => {
    expect found_ids("--after web/pr/10/c1 todo") == "web/pr/2/c3"
    expect found_ids("--after api/pr/1/d --in api ''") == "api/pr/1/p1 api2/pr/1/c1"
    expect found_ids("--after b --in api --in web/pr/1 ''") == "web/pr/10/c1"
    expect run_command("i search --in web/ --after web/pr/2/c2 TODO") == nothing_found
  })
}

test "a prefix or an id to go on from may begin with a dash" with scenarios {
  with_index(scene: () => {
    for id in ["--ids", "-l", "a"] { store("-- {id}", "text") }
    expect output("i search --after --ids --in -l text") == "-l\t1\ttext\n"
  })
}

test "a prefix or an id to go on from has to be a valid id" with scenarios {
  with_repositories(each(1, 1 << 20), () => {
    for wrong in ["--in ''", "--in=", "--in 'a\tb'", "--after ''", "--after 'a\u{2028}'", "--in"] {
      ran = run_command("i search todo --in api/ {wrong}")
      expect (ran.exit_code, ran.stdout) == (2, "")
    }
  })
}

test "explain counts the documents under its prefixes, and all of each piece" with scenarios {
  with_index(scene: () => {
    expect output("i apply", ["a/1", "a/2", "a/3", "b/1"].map(id => put_line(id, "abc")).join(""))
      == ""
    expect output("i remove a/2") == ""
    expect output("i explain --in a/ abc") == "segment 1: \"abc\" at 0 (4); 2 documents to check\n"
    expect output("i explain --in c abc") == "segment 1: \"abc\" at 0 (4); 0 documents to check\n"
    expect output("i explain --in a/2 --in b ''") == "segment 1: scan; 1 document to check\n"
    expect run_command("i explain --in '' abc").exit_code == 2
  })
}

test "a page has its first documents, each with all of its lines" with scenarios {
  with_repositories(each(1, 1 << 20), () => {
    expect output("i search --limit 1 e")
      == "api/pr/1/c1\t1\tTODO: retry\napi/pr/1/c1\t2\tfine\n" + "api/pr/1/c1\t3\ttodo later\n"
    expect found_ids("--limit 2 --after api/pr/1/c1 o") == "api/pr/1/p1 api2/pr/1/c1"
    expect found_ids("--limit {"9".repeat(30)} todo") == found_ids("todo")
    expect run_command("i search --in web/ --after web/pr/2/c2 --limit 20 TODO") == nothing_found
  })
}

test "a limit has to be a whole number of at least 1" with scenarios {
  with_repositories(each(1, 1 << 20), () => {
    for wrong in ["0", "00", "-1", "1.5", "1e3", "' 1'", "''", "two", "-{"9".repeat(30)}"] {
      ran = run_command("i search --limit {wrong} todo")
      expect (ran.exit_code, ran.stdout) == (2, "")
    }
  })
}

test "an empty document is only on a page of ids" with scenarios {
  with_index(scene: () => {
    for (id, text) in [("a", ""), ("b", "\n"), ("c", "")] { store(id, text) }
    expect output("i search --limit 1 ''") == "b\t1\t\n"
    expect run_command("i search --limit 1 ''", has_terminal: true).stdout == "b\t1\t\n"
    expect run_command("i search --limit 1 --after b ''") == nothing_found
    expect output("i search --after b ''") == "" and found_ids("--limit 2 ''") == "a b"
  })
}

test "a page is filled by its lines, with any other options" with scenarios {
  with_index("--segment-size {each(1, 1 << 20)}", () => {
    puts = [
      put_line("web/pr/1/c1", "TODO old form\nTODO too\n"),
      put_line("api/pr/1/c1", "TODO: retry\nfine\nTODO: log it\n"),
      put_line("api/pr/1/c2", "todo later\nsee the TODO"),
      put_line("api/pr/2/p1", "+// TODO one\n+// TODO two, TODO three\n"),
      put_line("web/pr/1/c0", ""),
      put_line("web/pr/2/c1", "last TODO"),
      put_line("web/pr/1/c1", "One TODO is left"),
    ]

    expect output("i apply", puts.join("")) == ""
    first = "api/pr/1/c1\t1\tTODO: retry\napi/pr/1/c1\t3\tTODO: log it\n"
    expect output("i search --max-lines 3 TODO") == first + "api/pr/1/c2\t2\tsee the TODO\n"
    expect output("i search --max-lines 3 --limit 20 --after api/pr/1/c2 TODO")
      == "api/pr/2/p1\t1\t+// TODO one\napi/pr/2/p1\t2\t+// TODO two, TODO three\n"
        + "web/pr/1/c1\t1\tOne TODO is left\n"
    expect output("i search -i --in api/ --limit 2 --max-lines 50 todo")
      == first + "api/pr/1/c2\t1\ttodo later\napi/pr/1/c2\t2\tsee the TODO\n"
    expect output("i search --ids --max-lines 1 --max-lines 4 ''")
      == "api/pr/1/c1\napi/pr/1/c2\napi/pr/2/p1\nweb/pr/1/c0\n"
    expect run_command("i search --in web/pr/1/c0 --max-lines 5 ''") == nothing_found
    expect output("i search --max-lines {"9".repeat(30)} TODO") == output("i search TODO")
  })
}

test "a page of lines cuts no document, and leaps over none" with scenarios {
  (query, has_terminal) = (each("x", "''", "'x\n'"), each(false, true))

  // With the long ids, the lines of b and d are made only as they're printed.
  tail = ".".repeat(each(0, 5000))
  with_index("--segment-size {each(1, 1 << 20)}", () => {
    var shown = Map<Text, Text>()
    for (id, line_count, width) in [("a", 2, 1), ("b", 3, 2000), ("c", 1, 1), ("d", 2, 2000)] {
      line = "x".repeat(width)
      store("{id}{tail}", "{line}\n".repeat(line_count))
      shown[id] = List.filled_by(line_count, i => "{id}{tail}\t{i + 1}\t{line}\n").join("")
    }

    for (options, ids) in [
      ("1", "a"),
      ("2", "a"),
      ("4", "a"),
      ("5", "a b"),
      ("7", "a b c"),
      ("8", "a b c d"),
      ("2 --after a{tail}", "b"),
      ("4 --after a{tail}", "b c"),
    ] {
      expect run_command("i search --max-lines {options} {query}", has_terminal: has_terminal)
        == CommandResult { stdout: ids.words().map(id => copy shown[id]).join("") }
    }
  })
}

test "only search takes a number of lines, which is a whole number of at least 1" with scenarios {
  with_repositories(1 << 20, () => {
    for wrong in ["0", "00", "-1", "+1", "1.5", "1e3", "' 1'", "''", "two", ""] {
      ran = run_command("i search todo --max-lines {wrong}")
      expect (ran.exit_code, ran.stdout) == (2, "") and ran.stderr.contains("--max-lines")
    }

    expect run_command("i explain --max-lines 1 todo").exit_code == 2
    expect output("i search --help").contains("--max-lines N")
  })
}

fn after_option(after: Text?) -> Text { after.map(id => " --after {id}") else "" }

// Returns the next page, and moves `after` on to its last id. Returns none after the last page.
fn next_page(arguments: Str, edit after: Text?) -> Text? {
  ran = run_command("i search {arguments}{after_option(after)}")
  if ran == nothing_found { return none }
  expect (ran.exit_code, ran.stderr) == (0, "")
  last_line = ran.stdout.lines().last() else panic("the page has no id to go on from")
  after = copy last_line.cut('\t').0
  ran.stdout
}

type Number = Int where 0 <= it < 12

type Change = put(Number, has_query: Bool) | remove(Number) | merge

test "whatever changes between pages of lines, each document comes once and whole" (
  between_pages: AtMost<6, AtMost<6, (Number, Number)>>,
  max_lines: Number,
) with scenarios {
  with_index("--segment-size 100", () => {
    var line_counts = Map.of(List.filled_by(12, n => n), n => ("c{n}", n % 4 + 1))
    puts = line_counts.map((id, count) => put_line(id, "form\n".repeat(count)))
    expect output("i apply", puts.join("")) == ""
    var untouched = Set.of(line_counts.keys()), shown = Set<Text>()
    var after: Text? = none, page_count = 0
    while next_page("--max-lines {max_lines + 1} form", edit after) is some(page) {
      ids = page.lines().map(line => copy line.cut('\t').0)
      for id in Set.of(ids) {
        expect not shown.has(id) and ids.count(other => other == id) == line_counts[id]
        shown.add(id)
      }

      for (n, count) in between_pages.get(page_count) else [] {
        store("c{n}", "form\n".repeat(count))
        line_counts["c{n}"] = count
        _ = untouched.swap_remove("c{n}")
      }

      if page_count == 2 { expect output("i merge") == "" }
      page_count += 1
    }

    expect shown.has_all(untouched)
  })
}

test "whatever changes between pages, none repeats a document or skips an untouched one" (
  between_pages: AtMost<6, AtMost<6, Change>>,
  limit: Number,
) with scenarios {
  with_index("--segment-size 100", () => {
    all_ids = List.filled_by(12, n => "c{n}")
    expect output("i apply", all_ids.map(id => put_line(id, "one form")).join("")) == ""
    var untouched = Set.of(all_ids), shown = List<Text>(), after: Text? = none, page_count = 0
    while next_page("--limit {limit % 3 + 1} form", edit after) is some(page) {
      shown.append(page.lines().map(line => copy line.cut('\t').0))
      for change in between_pages.get(page_count) else [] {
        match change {
          :put(n, has_query) => store("c{n}", if has_query { "new form" } else { "other" })
          :remove(n) => expect output("i remove c{n}") == ""
          :merge => expect output("i merge") == ""
        }

        if change is :put(n, _) | :remove(n) { _ = untouched.swap_remove("c{n}") }
      }

      page_count += 1
    }

    expect Set.of(shown).size == shown.size and Set.of(shown).has_all(untouched)
  })
}

test "a page reads no further than it needs to, nor anything long before it" with scenarios {
  with_index(scene: () => {
    puts = List.filled_by(40, i => put_line(i.zero_pad(2), "form\n" + ".".repeat(200_000)))
    expect output("i apply", puts.join("")) == ""
    var damaged = read_file_bytes("i/1.segment") else panic("the segment is missing")
    for ordinal in [1, 38] { damaged[ordinal * 200_000 + 100_000] ^= 1 }
    write_file("i/1.segment", damaged)

    expect run_command("i search --after 10 form").exit_code == 2
    expect run_command("i search --limit 12 form").exit_code == 2
    expect output("i search --after 10 --limit 2 form") == "11\t1\tform\n12\t1\tform\n"
    expect output("i search --after 10 --max-lines 2 form") == "11\t1\tform\n12\t1\tform\n"

    // Here each document has two lines, so the page ends with room to spare.
    expect output("i search --after 10 --max-lines 3 'm\n.'")
      == "11\t1\tform\n11\t2\t{".".repeat(200_000)}\n"
  })
}

test "explain in any case shows a piece as it was typed, with all of its spellings' counts"
    with scenarios {
  with_repositories(1 << 20, () => {
    expect output("i explain -i --in api/ Tod")
      == "segment 1: \"Tod\" at 0 (8); 2 documents to check\n"
  })
}

test "only the letters A to Z match in any case, and lines are printed as they were stored"
    with scenarios {
  with_repositories(each(1, 1 << 20), () => {
    expect output("i search --ignore-case 'é \{X}'") == "web/pr/2/c1\t1\tFine: é \{x}\n"
    expect output("i search -i --in web/pr/2/ --in api/ --in api/pr/1/c --in WEB/ --limit 3 todo")
        .lines()
      == [
        "api/pr/1/c1\t1\tTODO: retry",
        "api/pr/1/c1\t3\ttodo later",
        "api/pr/1/p1\t2\t+parseHeader(b) // ToDo",
        "web/pr/2/c2\t1\ttoDO twice, TODO",
      ]

    expect found_ids("-i --after api/pr/1/d --limit 3 dO")
      == "api/pr/1/p1 api2/pr/1/c1 web/pr/10/c1"
    expect run_command("i search -i --in api2 W", has_terminal: true) == nothing_found
    expect run_command("i search -i --in api2 t", has_terminal: true).stdout
      == "api2/pr/1/c1\t1\tTodo in api2\n"
  })
}

test "a long query matches in any case, in a document that's too large to make lines for at once"
    with scenarios {
  (id, line) = ("i".repeat(5000), "Long".repeat(20))
  query = each("lONG", "lONG".repeat(20)[..])
  with_index(scene: () => {
    store(id, "{line}\nshort\n".repeat(50))
    expect output("i search -i {query}")
      == List.filled_by(50, i => "{id}\t{2 * i + 1}\t{line}\n").join("")
  })
}

// Each pair after the line feed differs as a capital letter does from a small one.
table Character | text: Str {
  capital_a     | "A"
  small_a       | "a"
  capital_z     | "Z"
  small_z       | "z"
  line_feed     | "\n"
  bracket       | "["
  brace         | "\{"
  capital_e     | "É"
  small_e       | "é"
}

fn text_of(characters: [Character]) -> Text { characters.map(character => character.text).join("") }

// With so few, ids and prefixes often begin with each other.
type Name = List<Bool> where 1 <= it.size <= 3

fn id_of(name: Name) -> Text {
  name.map(is_capital => if is_capital { "R" } else { "r" }).join("")
}

data Asked {
  ids: Bool,
  ignores_case: Bool,
  prefixes: AtMost<6, Name>,
  after: Name?,
  limit: Number,
  max_lines: Number,
  has_both_limits: Bool,
  source: Number,
}

test "with any options, a search is the model's, and so are its pages laid end to end" (
  batches: AtMost<6, AtMost<6, (Name, List<Character>?)>>,
  searches: AtMost<6, Asked>,
) with scenarios {
  with_index("--segment-size {each(40, 1 << 20)}", () => {
    var live = Map<Text, Text>(), texts: List<Text> = [""]
    for edits in batches {
      var input = ""
      for (name, characters) in edits {
        if characters is some(given) {
          live[id_of(name)] = text_of(given)
          texts.push(text_of(given.last_items(1 + texts.size % 5)))
          input.add(put_line(id_of(name), text_of(given)))
        } else {
          _ = live.swap_remove(id_of(name))
          input.add(remove_line(id_of(name)))
        }
      }

      expect output("i apply", input) == ""
    }

    for asked in searches {
      expect_as_model(live, texts[asked.source % texts.size], asked)
    }
  })
}

fn expect_as_model(live: Map<Text, Text>, query: Str, asked: Asked) {
  var after = asked.after.map(name => id_of(name)), arguments = "'{query}'"
  prefixes = asked.prefixes.first_items(3).map(name => id_of(name))
  for prefix in prefixes { arguments.add(" --in {prefix}") }
  if asked.ids { arguments.add(" --ids") }
  if asked.ignores_case { arguments.add(" -i") }
  expected = model.printed(live, query, model.Options {
    ids: asked.ids,
    ignores_case: asked.ignores_case,
    prefixes: prefixes.map(prefix => copy prefix.bytes),
    after: after.map(id => copy id.bytes) else [],
  })

  expect run_command("i search {arguments}{after_option(after)}")
    == CommandResult { exit_code: u8(expected.is_empty()), stdout: expected.join("") }

  limit = asked.limit % 3 + 1
  outputs = expected.filter(shown => not shown.is_empty())
  expect_pages_of_lines(arguments, after, outputs, asked)
  for page in outputs.chunks(limit) {
    expect next_page("{arguments} --limit {limit}", edit after) == page.join("")
  }

  expect next_page("{arguments} --limit {limit}", edit after) is none
}

fn expect_pages_of_lines(arguments: Str, start: Text?, outputs: [Text], asked: Asked) {
  max_lines = asked.max_lines + 1
  limit: Int? = if asked.has_both_limits { asked.limit % 3 + 1 } else { none }
  paged = "{arguments} --max-lines {max_lines}{limit.map(n => " --limit {n}") else ""}"
  var after = copy start, rest = outputs
  while not rest.is_empty() {
    count = model.page_size(rest, limit, max_lines)
    expect next_page(paged, edit after) == rest[..count].join("")
    rest = rest[count..]
  }

  expect next_page(paged, edit after) is none
}

test "every command takes any spelling of the index's folder" with scenarios {
  index = each("site/i/.", "site/i/", "./site/i/./", "site/./i/./.", "site//i//.")
  with_index(scene: () => {
    expect output("{index} init --segment-size 1") == ""
    expect output("{index} put a", "old form") == ""
    expect output("{index} apply", put_line("b", "form b") + put_line("c", "form c")) == ""
    expect output("{index} remove a") == "" and output("{index} merge") == ""
    expect output("{index} init") == ""
    expect output("site/i search form") == "b\t1\tform b\nc\t1\tform c\n"
    for command in ["search form", "get b", "explain form", "status"] {
      expect output("{index} {command}") == output("site/i {command}")
    }
  })
}

test "an index is the same by any path, and a change to one that isn't there fails" with scenarios {
  with_index(scene: () => {
    expect output("site/live init") == ""
    puts = [
      put_line("a", "bump the version\n"),
      put_line("b", "version 1\nversion 2\nfine\nversion 3\n"),
      put_line("kept", List.filled_by(300, i => "{i + 1}\n").join("")),
      put_line("pw", "version secret\n"),
    ]

    expect output("./site/live/ apply", puts.join("")) == ""
    expect output("site/../site/live remove pw") == ""
    expect output("site/live/. merge") == ""
    expect output("site/live search --max-lines 3 version") == "a\t1\tbump the version\n"
    expect output("site/live search --max-lines 2 --after a version")
      == "b\t1\tversion 1\nb\t2\tversion 2\nb\t4\tversion 3\n"
    expect run_command("site/live get pw")
      == CommandResult { exit_code: 1, stderr: "revgrep: there's no document pw\n" }
    expect run_command("site/moved put late", input: "x")
      == failure("there's no index in site/moved")
  })
}

fn no_longer_at(index: Str) -> CommandResult {
  failure("the index is no longer at {index}: it was moved, replaced or deleted during this change")
}

fn start_waiting(command: Str) -> HostProcess {
  process = start_command(command)
  expect process.wait_for_exit(1s) is none
  process
}

fn finish(process: HostProcess, input: Str) -> CommandResult {
  process.type_text(input)
  process.close_input()
  exit_code = process.wait_for_exit(1m) else panic("it didn't end")
  CommandResult { exit_code, stdout: process.stdout(), stderr: process.stderr() }
}

test "a change doesn't undo those that were made to an index that has taken its place"
    with scenarios {
  with_index(scene: () => {
    store("pw", "secret")
    late = start_waiting("i apply")
    copy_folder("i", "new")
    rename("i", "old")
    rename("new", "i")
    store("kept", "text ".repeat(1000))
    expect output("i remove pw") == ""

    ran = finish(late, put_line("late", "x"))
    expect found_ids("''") == "kept" and output("old search -l ''") == "pw\n"
    expect ran == no_longer_at("i")
  })
}

fn state_of(index: Str) -> Text { output("{index} search form") + output("{index} status") }

// What becomes of the index at a place when another takes its place.
type Replacement = moved_away | link_switched | deleted

// Puts a copy of `ours` at `place`, and one of `theirs` beside it.
fn set_up(place: Str, how: Replacement) {
  copy_folder("theirs", "{place}.new")
  if how is not :link_switched { return copy_folder("ours", place) }

  copy_folder("ours", "{place}.old")
  for (target, link) in [("{place}.old", "{place}"), ("{place}.new", "{place}.link")] {
    make_link(target, link)
  }
}

fn replace_index(place: Str, how: Replacement) {
  match how {
    :link_switched => return rename("{place}.link", place)
    :moved_away => rename(place, "{place}.old")
    :deleted => main_host().run_function(() => io.remove_tree("./{place}"))
  }

  rename("{place}.new", place)
}

test "wherever its index is replaced, a change is kept or says that it wasn't, and harms neither"
    with scenarios {
  set_time_limit(120s)
  (command, how) = (each("put a edit", "remove b", "apply batch", "merge"), each(Replacement.all))
  with_two_indexes(() => {
    for index in ["ours", "theirs"] {
      copy_folder(index, "{index}.changed")
      expect output("{index}.changed {command}") == ""
    }

    (before, after) = (state_of("ours"), state_of("ours.changed"))
    for operation in 1..Int.max_value() {
      place = "at{operation}"
      set_up(place, how)
      (ran, paused) = sim.pause_at_file_operation(
        operation,
        1m,
        () => run_command("{place} {command}"),
        _ => {
          was_finished = state_of(place) == after and names_in(place) == names_in("ours.changed")
          replace_index(place, how)
          was_finished
        },
      )

      was_finished = paused else break
      if files_in(place) == files_in("theirs") {
        expect ran == no_longer_at(place) or (ran == CommandResult {} and was_finished)
      } else {
        // It hadn't begun, and took its turn on the new index.
        expect ran == CommandResult {} and state_of(place) == state_of("theirs.changed")
      }

      if how is not :deleted { expect [before[..], after].has(state_of("{place}.old")) }
    }
  })
}

test "wherever its index is replaced, a command that reads answers from one of the two"
    with scenarios {
  (command, how) = (each("search form", "get b", "explain ours", "status"), each(Replacement.all))
  with_two_indexes(() => {
    answers = ["ours", "theirs"].map(index => run_command("{index} {command}"))
    for operation in 1..Int.max_value() {
      place = "at{operation}"
      set_up(place, how)
      (ran, paused) = sim.pause_at_file_operation(
        operation,
        1m,
        () => run_command("{place} {command}"),
        _ => replace_index(place, how),
      )

      expect answers.has(ran)
      if paused is none { break }
    }
  })
}

test "a change notices a restore into its own folder" with scenarios {
  with_two_indexes(() => {
    late = start_waiting("ours apply")
    copy_folder("theirs", "ours")
    expect finish(late, put_line("z", each("form", "a long form ".repeat(9)[..])))
      == no_longer_at("ours")
    expect files_in("ours") == files_in("theirs")
  })
}

test "the changes that were waiting for a deleted index leave the next one alone" with scenarios {
  with_two_indexes(() => {
    (late, waiting) = (start_waiting("ours apply"), start_waiting("ours remove b"))
    main_host().run_function(() => io.remove_tree("ours"))
    expect output("ours init") == ""
    files = files_in("ours")
    expect finish(late, put_line("z", "form")) == no_longer_at("ours")
    expect finish(waiting, "") == no_longer_at("ours") and files_in("ours") == files
  })
}

test "wherever its folder is replaced, init leaves the new index alone" with scenarios {
  with_two_indexes(() => {
    for operation in 1..Int.max_value() {
      place = "at{operation}"
      copy_folder("theirs", "{place}.new")
      write_file("{place}/notes", "not an index yet")
      (ran, paused) = sim.pause_at_file_operation(
        operation,
        1m,
        () => run_command("{place} init"),
        _ => replace_index(place, :moved_away),
      )

      if paused is none { break }
      expect ran == CommandResult {} or ran == no_longer_at(place)
      expect files_in(place) == files_in("theirs")
    }
  })
}

test "the manifest or a segment may be a link to another place in the folder" with scenarios {
  (name, target) = each(
    ("1.segment", "store/file"),
    ("1.segment", "./alias/../store//again"),
    ("1.segment", "/here/ours/alias/file"),
    ("manifest", "./alias/again"),
    ("manifest", "/here/ours/store/file"),
    ("manifest", "../ours/store/file"),
    ("manifest", "/here/current/store/file"),
  )

  index = each("ours", "current")
  with_two_indexes(() => {
    main_host().run_function(() => io.make_folders("ours/store"))
    rename("ours/{name}", "ours/store/file")
    for (to, at) in [("ours", "current"), ("store", "ours/alias"), ("file", "ours/store/again")] {
      make_link(to, at)
    }

    make_link(target, "ours/{name}")
    expect output("{index} put b edit") == ""
    expect output("{index} search form") == "a\t1\tform a of ours\nb\t1\tthe second form\n"
    expect main_host().run_function(() => file_details.link_target("ours/{name}")) == target.bytes
  })
}

test "a link in the folder can't lead out of it, or around in a loop" with scenarios {
  (target, problem) = each(
    ("../theirs/manifest", "access is denied"),
    ("/here/theirs/manifest", "access is denied"),
    ("manifest", "the path or the operation is invalid"),
  )

  with_two_indexes(() => {
    rename("ours/manifest", "ours/aside")
    make_link(target, "ours/manifest")
    for command in ["status", "remove a"] {
      ran = run_command("ours {command}")
      expect ran.exit_code == 2 and ran.stderr.ends_with("\"ours/manifest\": {problem}\n")
    }
  })
}

test "an index can be searched by someone who may not list its folder" with scenarios {
  with_two_indexes(() => {
    set_mode("ours", 0o111)
    expect output("ours search 'm b'") == "b\t1\tform b of ours\n"
  })
}

test "a merge keeps private text private" with scenarios {
  with_index(scene: () => {
    for id in ["a", "b"] { store(id, "secret ".repeat(200)) }
    for name in names_in("i") { set_mode("i/{name}", 0o600) }
    expect output("i merge") == ""
    expect names_in("i") == ["3.segment", "manifest"] and mode_of("i/3.segment") == 0o600
  })
}

test "whatever the change and the umask, no new file is ever more open than the manifest"
    with scenarios {
  set_time_limit(120s)
  command = each("put a edit", "apply batch", "merge")
  (mode, umask) = each((0o600, 0o022), (0o640, 0o000), (0o664, 0o077))
  with_two_indexes(() => {
    old_names = names_in("ours")
    main_host().edit_disk(disk => { disk.default_umask = umask })
    for operation in 1..Int.max_value() {
      place = "at{operation}"
      copy_folder("ours", place)
      for name in old_names {
        set_mode("{place}/{name}", if name == "manifest" { mode } else { 0o644 })
      }

      (ran, paused) = sim.pause_at_file_operation(
        operation,
        1m,
        () => run_command("{place} {command}"),
        _ => for name in names_in(place).filter(name => not old_names.has(name)) {
          expect mode_of("{place}/{name}") is some(found) and found & ~mode == 0
        },
      )

      expect ran == CommandResult {} and names_in(place) != old_names
      for name in names_in(place) {
        is_old_segment = name != "manifest" and old_names.has(name)
        expect mode_of("{place}/{name}") == if is_old_segment { 0o644 } else { mode }
      }

      if paused is none { break }
    }
  })
}

test "wherever a private manifest is deleted, a change leaves no text for others to read"
    with scenarios {
  with_index(scene: () => {
    write_file("edit", "secret".repeat(each(1, 200)))
    for operation in 1..Int.max_value() {
      place = "at{operation}"
      expect output("{place} init") == "" and mode_of("{place}/manifest") == 0o644
      set_mode("{place}/manifest", 0o600)
      (_, paused) = sim.pause_at_file_operation(
        operation,
        1m,
        () => run_command("{place} put a edit"),
        _ => scenarios.remove_file("{place}/manifest"),
      )

      for name in names_in(place) { expect mode_of("{place}/{name}") == 0o600 }
      if paused is none { break }
    }
  })
}
