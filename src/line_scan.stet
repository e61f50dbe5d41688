// Finds the lines that match the usual kind of query, 64 bytes at a time. src/lines.stet is the
// plain version, and takes any query.
import masks
import ./lines { Line }
import ./places { padding }

const row_size = 64

pub type Pattern {
  query: [u8],
  head: u64,       // up to eight of its first bytes
  head_mask: u64,  // the bits that those fill
} where 1 <= query.size <= row_size

// Returns none unless the query is part of one line. A long one could make the search slow, since
// it's compared wherever three of its bytes match.
pub fn Pattern.of(query: [u8]) -> Pattern? {
  if not (1 <= query.size <= row_size) or query.has('\n') { return none }
  head_mask = u64.max_value() >> (64 - 8 * min(query.size, 8))
  Pattern { query, head: query.load_le64_padded(), head_mask }
}

inline fn Pattern.is_at(self, bytes: [u8], at: Size) -> Bool {
  (bytes.load_le64(at) & @head_mask) == @head
    and (@query.size <= 8 or bytes[at + 8..at + @query.size] == @query[8..])
}

inline fn feeds_in(bytes: [u8], at: Size) -> u64 {
  row = bytes[at..at + row_size]
  masks.bitmask_x64(k => row[k] == '\n')
}

// Visits each line of `bytes[..size]` that has the query.
pub simd fn Pattern.each_line<E>(self, bytes: [u8], size: Size, visit: fn(Line) fails E) {
  require size + padding <= bytes.size

  (middle, last) = (@query.size / 2, @query.size - 1)
  (first_byte, middle_byte, last_byte) = (@query[0], @query[middle], @query[last])
  var at: Size = 0, start: Size = 0, number = 1
  while at + last < size {
    var hits: u64 = 0, feeds: u64 = 0
    loop {
      rows = bytes[at..at + 2 * row_size]
      hits = masks.bitmask_x64(
        k => (rows[k] == first_byte)
          & (rows[k + middle] == middle_byte)
          & (rows[k + last] == last_byte)
      )

      feeds = feeds_in(rows, 0)
      if hits != 0 { break }
      number += feeds.count_ones()
      start = if feeds == 0 { start } else { at + feeds.bit_width() }
      at += row_size
      if at + last >= size { return }
    }

    while hits != 0 and not @is_at(bytes, at + hits.trailing_zeros()) { hits &= hits - 1 }

    // With no hit, this is all of the row's line feeds.
    passed = feeds & (hits -% 1) & ~hits
    number += passed.count_ones()
    start = if passed == 0 { start } else { at + passed.bit_width() }
    if hits == 0 {
      at += row_size
      continue
    }

    if at + hits.trailing_zeros() + last >= size { return }
    var later = feeds ^ passed
    while later == 0 and at + row_size < size {
      at += row_size
      later = feeds_in(bytes, at)
    }

    end = min(at + later.trailing_zeros(), size)
    visit(Line { number, start, end })
    (at, start, number) = (end + 1, end + 1, number + 1)
  }
}
