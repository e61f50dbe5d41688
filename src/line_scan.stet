// Finds the lines that match the usual kind of query, 64 bytes at a time. src/lines.stet is the
// plain version, and takes any query.
part proofs/line_scan

import masks
import ./lines { Line, has_match, is_line, is_matched }
import ./places { padding }

const row_size = 64

pub type Pattern {
  pub readonly query: List<u8>,
  head: u64,       // up to eight of its first bytes
  head_mask: u64,  // the bits that those fill
} where 1 <= query.size <= row_size
  claim not @query.has('\n')
  claim @head_mask == u64.max_value() >> (64 - 8 * min(@query.size, 8))
  claim every k in 0..8 { byte_of(@head, k) == (@query.get(k) else 0) }

// Returns none unless the query is part of one line. A long one could make the search slow, since
// it's compared wherever three of its bytes match.
pub fn Pattern.of(query: [u8]) -> Pattern? {
  claim if result is some(pattern) { pattern.query == query }

  if not (1 <= query.size <= row_size) or query.has('\n') { return none }
  head_mask = u64.max_value() >> (64 - 8 * min(query.size, 8))
  Pattern { query, head: query.load_le64_padded(), head_mask }
}

inline fn Pattern.is_at(self, bytes: [u8], at: Size) -> Bool {
  proved require at + row_size <= bytes.size
  claim result == appears_at(bytes, @query, at)

  word = bytes.load_le64(at)
  proof loaded_word_has_bytes(bytes, at)
  proof same_low_bytes(word, @head, min(@query.size, 8))
  prove ((word & @head_mask) == @head)
    == every k in 0..min(@query.size, 8) { bytes[at + k] == @query[k] }
  (word & @head_mask) == @head
    and (@query.size <= 8 or bytes[at + 8..at + @query.size] == @query[8..])
}

inline fn feeds_in(bytes: [u8], at: Size) -> u64 {
  claim marks_feeds(result, bytes, at, 0, row_size)

  row = bytes[at..at + row_size]
  masks.bitmask_x64(k => row[k] == '\n')
}

// Visits each line of `bytes[..size]` that has the query.
pub simd fn Pattern.each_line<E>(self, bytes: [u8], size: Size, visit: fn(Line) fails E) {
  require size + padding <= bytes.size

  // Only whole lines that match are shown, under their right numbers, in order and once each.
  claim before show(line, _) {
    is_line(bytes[..size], line)
      and has_match(bytes[..size], @query, line)
      and line.number == 1 + bytes[..line.start].count(byte => byte == '\n')
      and every show(earlier, _) returned _ { earlier.end < line.start }
  }

  // No part of any match is missed.
  claim if succeeds {
    every i in 0..size {
      if is_matched(bytes[..size], @query, i) { was_shown(i) }
    }
  }

  var from = Place { start: 0, number: 1 }
  while from.start < size {
    invariant from.start > size or is_place(bytes, from, from.start)
    invariant every show(earlier, _) returned _ { earlier.end < from.start }
    invariant every i in 0..min(from.start, size) {
      if is_matched(bytes[..size], @query, i) { was_shown(i) }
    }

    found = @first_line(bytes, size, from)
    proof unmatched(bytes, size, @query, from.start, found?.start else size)
    line = found else return
    show(line, visit)
    from = Place { start: line.end + 1, number: line.number + 1 }
  }
}

// A claim can't name the calls of `visit`, so they all go through here.
inline fn show<E>(line: Line, visit: fn(Line) fails E) { visit(line) }

spec fn was_shown(offset: Int) -> Bool {
  any show(line, _) returned _ { line.start <= offset <= line.end }
}

// The line that the search has reached.
data Place { start: Size, number: Int }

// Moves over the first `_count` bytes of the row at `at`, which have these line feeds.
inline fn Place.after(self, _bytes: [u8], at: Size, _count: Int, feeds: u64) -> Place {
  proved require is_place(_bytes, self, at) and marks_feeds(feeds, _bytes, at, 0, _count)
  claim is_place(_bytes, result, at + _count) and result.start >= @start

  start = if feeds == 0 { @start } else { at + feeds.bit_width() }
  proof highest_bit(feeds)
  proof counts_feeds(feeds, _bytes, at, _count)
  proof no_feeds(_bytes, @start, at)

  proof no_feeds(_bytes, start, at + _count)
  Place { start, number: @number + feeds.count_ones() }
}

// Marks where in the row at `at` the query's first, middle and last bytes are.
inline fn Pattern.hits_in(self, bytes: [u8], at: Size) -> u64 {
  claim every i in at..at + row_size {
    if appears_at(bytes, @query, i) { has_bit(result, i - at) }
  }

  (middle, last) = (@query.size / 2, @query.size - 1)
  (first_byte, middle_byte, last_byte) = (@query[0], @query[middle], @query[last])
  rows = bytes[at..at + 2 * row_size]
  masks.bitmask_x64(
    k => (rows[k] == first_byte) & (rows[k + middle] == middle_byte) & (rows[k + last] == last_byte)
  )
}

// Drops the hits that come before the row's first match.
inline fn Pattern.confirm(self, bytes: [u8], at: Size, all_hits: u64) -> u64 {
  proved require at + 2 * row_size <= bytes.size
  proved require every i in at..at + row_size {
    if appears_at(bytes, @query, i) { has_bit(all_hits, i - at) }
  }

  claim has_none(bytes, @query, at, at + masks.first_set_bit(result))
  claim result == 0 or appears_at(bytes, @query, at + masks.first_set_bit(result))

  var hits = all_hits
  while hits != 0 and not @is_at(bytes, at + masks.first_set_bit(hits)) {
    invariant every i in at..at + row_size {
      if appears_at(bytes, @query, i) { has_bit(hits, i - at) }
    }

    hits = masks.clear_first_set_bit(hits)
  }

  hits
}

// Returns the first line from here on that has the query.
inline fn Pattern.first_line(self, bytes: [u8], size: Size, from: Place) -> Line? {
  proved require size + padding <= bytes.size and is_place(bytes, from, from.start)
  claim has_none(bytes[..size], @query, from.start, result?.start else size)
  claim if result is some(line) {
    line.start >= from.start
      and is_line(bytes[..size], line)
      and has_match(bytes[..size], @query, line)
      and line.number == 1 + bytes[..line.start].count(byte => byte == '\n')
  }

  var at = from.start, place = from
  while at + @query.size <= size {
    // `place` is the line that this row starts in, and no match starts before the row.
    invariant is_place(bytes, place, at) and has_none(bytes, @query, from.start, at)

    feeds = feeds_in(bytes, at)
    hits = @confirm(bytes, at, @hits_in(bytes, at))
    if hits == 0 {
      place = place.after(bytes, at, row_size, feeds)
      at += row_size
      continue
    }

    hit = at + masks.first_set_bit(hits)
    if hit + @query.size > size { return none }
    passed = feeds & (hits -% 1) & ~hits
    proof split_at_first(feeds, hits)
    place = place.after(bytes, at, hit - at, passed)
    line = Line {
      number: place.number,
      start: place.start,
      end: line_end(bytes, size, at, hit, feeds ^ passed),
    }

    prove appears_at(bytes[..size], @query, hit) and lines.touches(@query, hit, line)
    return line
  }

  none
}

// Returns where the line ends that has `_hit`. The row at `row` has these line feeds after that.
inline fn line_end(bytes: [u8], size: Size, row: Size, _hit: Size, feeds: u64) -> Size {
  proved require _hit < size and marks_feeds(feeds, bytes, row, _hit - row, row_size)
  claim _hit <= result <= size and (result == size or bytes[result] == '\n')
  claim every i in _hit..result { bytes[i] != '\n' }

  var at = row, later = feeds
  while later == 0 and at + row_size < size {
    at += row_size
    later = feeds_in(bytes, at)
  }

  end = at + masks.first_set_bit(later)
  min(end, size)
}
