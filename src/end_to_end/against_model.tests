// Compares searches and their pages with src/model.tests, on generated documents and options.
import server/scenarios { CommandResult, run_command }
import /src/fixtures { AtMost }
import /src/main { output, put_line, remove_line, with_index }
import /src/model
import ./paging { Number, after_option, next_page }

// Each pair after the line feed differs as a capital letter does from a small one.
table Character | text: Str {
  capital_a     | "A"
  small_a       | "a"
  capital_z     | "Z"
  small_z       | "z"
  line_feed     | "\n"
  bracket       | "["
  brace         | "\{"
  capital_e     | "É"
  small_e       | "é"
}

fn text_of(characters: [Character]) -> Text { characters.map(character => character.text).join("") }

// With so few, ids and prefixes often begin with each other.
type Name = List<Bool> where 1 <= it.size <= 3

fn id_of(name: Name) -> Text {
  name.map(is_capital => if is_capital { "R" } else { "r" }).join("")
}

data Asked {
  ids: Bool,
  ignores_case: Bool,
  prefixes: AtMost<6, Name>,
  after: Name?,
  limit: Number,
  max_lines: Number,
  has_both_limits: Bool,
  source: Number,
}

fn expect_as_model(live: Map<Text, Text>, query: Str, asked: Asked) {
  var after = asked.after.map(name => id_of(name)), arguments = "'{query}'"
  prefixes = asked.prefixes.first_items(3).map(name => id_of(name))
  for prefix in prefixes { arguments.add(" --in {prefix}") }
  if asked.ids { arguments.add(" --ids") }
  if asked.ignores_case { arguments.add(" -i") }
  expected = model.printed(live, query, model.Options {
    ids: asked.ids,
    ignores_case: asked.ignores_case,
    prefixes: prefixes.map(prefix => copy prefix.bytes),
    after: after.map(id => copy id.bytes) else [],
  })

  expect run_command("i search {arguments}{after_option(after)}")
    == CommandResult { exit_code: u8(expected.is_empty()), stdout: expected.join("") }

  limit = asked.limit % 3 + 1
  outputs = expected.filter(shown => not shown.is_empty())
  expect_pages_of_lines(arguments, after, outputs, asked)
  for page in outputs.chunks(limit) {
    expect next_page("{arguments} --limit {limit}", edit after) == page.join("")
  }

  expect next_page("{arguments} --limit {limit}", edit after) is none
}

fn expect_pages_of_lines(arguments: Str, start: Text?, outputs: [Text], asked: Asked) {
  max_lines = asked.max_lines + 1
  limit: Int? = if asked.has_both_limits { asked.limit % 3 + 1 } else { none }
  paged = "{arguments} --max-lines {max_lines}{limit.map(n => " --limit {n}") else ""}"
  var after = copy start, rest = outputs
  while not rest.is_empty() {
    count = model.page_size(rest, limit, max_lines)
    expect next_page(paged, edit after) == rest[..count].join("")
    rest = rest[count..]
  }

  expect next_page(paged, edit after) is none
}

test "with any options, a search is the model's, and so are its pages laid end to end" (
  batches: AtMost<6, AtMost<6, (Name, List<Character>?)>>,
  searches: AtMost<6, Asked>,
) with scenarios {
  with_index("--segment-size {each(40, 1 << 20)}", () => {
    var live = Map<Text, Text>(), texts: List<Text> = [""]
    for edits in batches {
      var input = ""
      for (name, characters) in edits {
        if characters is some(given) {
          live[id_of(name)] = text_of(given)
          texts.push(text_of(given.last_items(1 + texts.size % 5)))
          input.add(put_line(id_of(name), text_of(given)))
        } else {
          _ = live.swap_remove(id_of(name))
          input.add(remove_line(id_of(name)))
        }
      }

      expect output("i apply", input) == ""
    }

    for asked in searches {
      expect_as_model(live, texts[asked.source % texts.size], asked)
    }
  })
}
