// A slow and obvious search, written from the spec's words. It calls nothing of the program's.

// With so few different bytes, generated texts often match, overlap and repeat.
pub table Letter | byte: u8 {
  a              | 'a'
  b              | 'b'
  line_feed      | '\n'
  zero           | 0
  high           | 0xff
}

pub fn spelled(letters: [Letter]) -> List<u8> { letters.map(letter => letter.byte) }

// Returns every offset at which the query starts, even where two matches overlap.
pub fn occurrences(text: [u8], query: [u8]) -> List<Int> {
  var found = List<Int>()
  for at in 0..=text.size - query.size {
    if text[at..at + query.size] == query { found.push(at) }
  }

  found
}

// Marks each byte of each match, and returns the number and text of the lines that have a mark.
pub fn matching_lines(text: [u8], query: [u8]) -> List<(Int, List<u8>)> {
  var is_marked = List.filled(text.size, query.is_empty())
  for at in occurrences(text, query) { is_marked[at..at + query.size].fill(true) }

  var found = List<(Int, List<u8>)>(), line = List<u8>(), number = 1, has_mark = false
  for at, byte in text {
    has_mark = has_mark or is_marked[at]
    if byte != '\n' { line.push(byte) }
    if byte == '\n' or at == text.size - 1 {
      if has_mark { found.push((number, line)) }
      (line, number, has_mark) = ([], number + 1, false)
    }
  }

  found
}

// Returns the id and text of each document that has the query, in the order of the ids.
pub fn search(live: Map<Text, List<u8>>, query: [u8]) -> List<(Text, List<u8>)> {
  ids = live.keys().sorted().filter(id => not occurrences(live[id], query).is_empty())
  ids.map(id => (copy id, copy live[id]))
}

// Says whether a search with these `--in` prefixes and this `--after` looks at the document.
pub fn is_searched(id: [u8], prefixes: [List<u8>], after: [u8]) -> Bool {
  id > after and (prefixes.is_empty() or prefixes.any(prefix => id.starts_with(prefix)))
}

pub data Options { ids: Bool, ignores_case: Bool, prefixes: List<List<u8>>, after: List<u8> }

fn folded(bytes: [u8], options: Options) -> List<u8> {
  bytes.map(byte => if options.ignores_case and 'A' <= byte <= 'Z' { byte + 32 } else { byte })
}

// Returns what a search with no limit prints for each document that matches.
pub fn printed(live: Map<Text, Text>, query: [u8], options: Options) -> List<Text> {
  var outputs = List<Text>()
  for id in live.keys().sorted() {
    (text, sought) = (folded(live[id], options), folded(query, options))
    if not is_searched(id, options.prefixes, options.after) { continue }
    if occurrences(text, sought).is_empty() { continue }

    stored_lines = live[id].split('\n').list()
    shown = matching_lines(text, sought).map(((n, _)) => "{id}\t{n}\t{stored_lines[n - 1]}\n")
    outputs.push(if options.ids { "{id}\n" } else { shown.join("") })
  }

  outputs
}

// Returns how many of these outputs are on the first page: as many as keep within both limits, but
// at least one, since paging mustn't skip a line.
pub fn page_size(outputs: [Text], limit: Int?, max_lines: Int) -> Int {
  for count in reverse 2..=min(outputs.size, limit else outputs.size) {
    if outputs[..count].join("").count("\n") <= max_lines { return count }
  }

  1
}
