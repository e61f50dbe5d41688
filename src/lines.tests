import ./model { Letter, spelled }

fn numbers(text: Str, query: Str) -> List<Int> { matching(text, query).map(line => line.number) }

test "a line is shown once, however often it matches" {
  expect matching("x\nab ab\ny", "ab") == [Line { number: 2, start: 2, end: 7 }]
}

test "a match over several lines shows all of them" {
  expect numbers("a\nb\nc\nd", "b\nc") == [2, 3]
  expect numbers("a\na\na\nb", "a\na") == [1, 2, 3]
}

test "a line feed belongs to the line that it ends" {
  expect numbers("a\nb\n", "a\n") == [1]
  expect numbers("a\nb\n", "\nb") == [1, 2]
}

test "the empty query matches every line, and an empty text has none" {
  expect numbers("a\n\nb\n", "") == [1, 2, 3]
  expect numbers("", "").is_empty()
}

test "a long query in a repetitive text is quick" {
  expect matching("a\n".repeat(200_000), "a\n".repeat(50_000)).size == 200_000
}

test "the lines are the model's" (letters: List<Letter>, from: u8, size: u8, other: List<Letter>) {
  text = spelled(letters)
  part = text[Int(from) % (text.size + 1)..].first_items(Int(size) % 8)
  for query in [copy part, spelled(other.first_items(3))] {
    shown = matching(text, query).map(line => (line.number, copy text[line.start..line.end]))
    expect shown == model.matching_lines(text, query)
  }
}
