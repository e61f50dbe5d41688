import sim
import ./model { Letter, spelled }

// What follows the text is more of the same, which mustn't be found.
fn scanned(text: [u8], query: [u8]) -> List<Line> {
  pattern = Pattern.of(query) else panic("the query doesn't suit")
  var found = List<Line>()
  bytes = concat([text, query[1..], query, "\n", query, [u8(0); padding]])
  pattern.each_line(bytes[..text.size + padding], text.size, line => found.push(line))
  found
}

test "only a short query with no line feed suits" {
  expect Pattern.of(each("", "a\n", "a".repeat(row_size + 1)[..])) is none
}

test "a match is found at any offset, and in a line of any length" {
  query = "0123456789".repeat(7)[..each(1, 2, 3, 8, 9, row_size)].bytes.list()
  for before in 0..140 {
    for after in [0, 1, 63, 64, 130] {
      text = concat(["\n", ".".repeat(before), query, ".".repeat(after), "\n", query[1..], "0"])
      for cut in [0, query.size + 1, query.size + 2] {
        expect scanned(text[..text.size - cut], query)
          == lines.matching(text[..text.size - cut], query)
      }
    }
  }
}

test "the lines are the plain version's" (parts: List<List<Letter>>) {
  var text = List<u8>()
  for letters in parts.first_items(20) {
    text.extend(spelled(letters))
    text.grow_by(sim.one_of([0, 0, 10, 70]), 'a')
  }

  for _ in 0..8 {
    query =
      text[Sim.below(text.size + 1)..].first_items(sim.one_of([1, 2, 3, 4, 9, 64])).cut('\n').0
    if not query.is_empty() { expect scanned(text, query) == lines.matching(text, query) }
  }
}
