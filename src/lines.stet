// Finds the lines of one document that match a query. The index only chooses which documents to
// look at, so this is what decides every result.

// A line is `text[start..end]`. The line feed at `end`, if there is one, belongs to it too.
pub data Line { number: Int, start: Size, end: Size }

pub spec fn is_line(text: [u8], line: Line) -> Bool {
  line.start <= line.end <= text.size
    and line.start < text.size
    and (line.start == 0 or text[line.start - 1] == '\n')
    and (line.end == text.size or text[line.end] == '\n')
    and every i in line.start..line.end { text[i] != '\n' }
}

// Whether a match at `at` has a byte in the line. An empty match only has to start there.
pub spec fn touches(query: [u8], at: Int, line: Line) -> Bool {
  at <= line.end and line.start < at + max(query.size, 1)
}

pub spec fn has_match(text: [u8], query: [u8], line: Line) -> Bool {
  any at: Int { appears_at(text, query, at) and touches(query, at, line) }
}

pub spec fn is_matched(text: [u8], query: [u8], offset: Int) -> Bool {
  any at: Int {
    appears_at(text, query, at) and at <= offset < at + max(query.size, 1)
  }
}

spec fn is_shown(found: [Line], offset: Int) -> Bool {
  any line in found { line.start <= offset <= line.end }
}

// Returns each line that holds a byte of a match, in order. The empty query matches every line.
pub fn matching(text: [u8], query: [u8]) -> List<Line> {
  // Only whole lines that match are shown, under their right numbers.
  claim every line in result { is_line(text, line) and has_match(text, query, line) }
  claim every line in result {
    line.number == 1 + text[..line.start].count(byte => byte == '\n')
  }

  // No part of any match is missed, and no line comes twice.
  claim every i in 0..text.size {
    if is_matched(text, query, i) { is_shown(result, i) }
  }

  claim every i in 1..result.size { result[i - 1].end < result[i].start }

  var found = List<Line>(), start = 0, number = 1
  var at = next_match(text, query, 0) else return found
  while start < text.size {
    invariant start == 0 or start > text.size or text[start - 1] == '\n'
    invariant start > text.size or number == 1 + text[..start].count(byte => byte == '\n')
    invariant appears_at(text, query, at)
    invariant every i in start..at { not is_matched(text, query, i) }
    invariant every line in found { line.end < start }
    invariant every i in 0..min(start, text.size) {
      if is_matched(text, query, i) { is_shown(found, i) }
    }

    if not reaches(query, at, start) { at = next_match(text, query, start) else break }
    end = start + text[start..].find_or_end('\n')
    if at <= end { found.push(Line { number, start, end }) }
    start = end + 1
    number += 1
  }

  found
}

// Whether a match at `at` goes on as far as `offset`.
fn reaches(query: [u8], at: Int, offset: Int) -> Bool { offset <= at or offset - at < query.size }

// Returns a match that covers `offset`, or else the first one after it.
fn next_match(text: [u8], query: [u8], offset: Int) -> Int? {
  require 0 <= offset <= text.size
  claim if result is some(at) { appears_at(text, query, at) and reaches(query, at, offset) }
  claim every i in offset..(result else text.size) { not is_matched(text, query, i) }

  from = if query.is_empty() { offset } else { max(offset - query.size + 1, 0) }
  first = from + try text[from..].find_bytes(query)
  if first >= offset { return first }

  // Of overlapping matches, the last reaches furthest. With the first, a long query in a
  // repetitive text would be searched for again at every line.
  nearby = text[..min(offset + query.size, text.size)]
  prove appears_at(nearby, query, first)
  nearby.find_last_bytes(query)
}
