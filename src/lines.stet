// Finds the lines of one document that match a query. The index only chooses which documents to
// look at, so this is what decides every result.

// A line is `text[start..end]`. The line feed at `end`, if there is one, belongs to it too.
pub data Line { number: Int, start: Size, end: Size }

// Returns each line that holds a byte of a match, in order. The empty query matches every line.
pub fn matching(text: [u8], query: [u8]) -> List<Line> {
  var found = List<Line>(), start = 0, number = 1
  var at = next_match(text, query, 0) else return found
  while start < text.size {
    if not reaches(query, at, start) { at = next_match(text, query, start) else break }
    end = start + text[start..].find_or_end('\n')
    if at <= end { found.push(Line { number, start, end }) }
    start = end + 1
    number += 1
  }

  found
}

// Whether a match at `at` goes on as far as `offset`.
fn reaches(query: [u8], at: Int, offset: Int) -> Bool { offset <= at or offset - at < query.size }

// Returns a match that covers `offset`, or else the first one after it.
fn next_match(text: [u8], query: [u8], offset: Int) -> Int? {
  require 0 <= offset <= text.size

  from = if query.is_empty() { offset } else { max(offset - query.size + 1, 0) }
  first = from + try text[from..].find_bytes(query)
  if first >= offset { return first }

  // Of overlapping matches, the last reaches furthest. With the first, a long query in a
  // repetitive text would be searched for again at every line.
  text[..min(offset + query.size, text.size)].find_last_bytes(query)
}
