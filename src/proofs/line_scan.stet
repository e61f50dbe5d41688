// What the masks of a row say about its bytes.
part of line_scan

// The mask has the line feeds of the row at `at`, from its byte `first` up to `end`.
spec fn marks_feeds(mask: u64, bytes: [u8], at: Size, first: Int, end: Int) -> Bool {
  0 <= first <= end <= row_size and at + row_size <= bytes.size and every k in 0..row_size {
    has_bit(mask, k) == (first <= k < end and bytes[at + k] == '\n')
  }
}

spec fn feeds_before(bytes: [u8], end: Int) -> Int {
  require 0 <= end <= bytes.size

  bytes[..end].count(byte => byte == '\n')
}

// It's the line that has the byte at `at`.
spec fn is_place(bytes: [u8], place: Place, at: Int) -> Bool {
  place.start <= at <= bytes.size
    and (place.start == 0 or bytes[place.start - 1] == '\n')
    and (every i in place.start..at { bytes[i] != '\n' })
    and place.number == 1 + feeds_before(bytes, place.start)
}

// No match starts from `first` up to `end`.
spec fn has_none(bytes: [u8], query: [u8], first: Int, end: Int) -> Bool {
  every at in first..end { not appears_at(bytes, query, at) }
}

// A match can't reach in from an earlier line, since it has no line feed.
proof fn unmatched(bytes: [u8], size: Size, query: [u8], first: Size, end: Size) {
  require first < size <= bytes.size, query.size > 0, not query.has('\n')
  require first == 0 or bytes[first - 1] == '\n', has_none(bytes[..size], query, first, end)
  claim every i in first..end { not is_matched(bytes[..size], query, i) }
}

proof fn no_feeds(bytes: [u8], first: Size, end: Int) {
  require first <= end <= bytes.size, every i in first..end { bytes[i] != '\n' }
  claim feeds_before(bytes, end) == feeds_before(bytes, first)
}

proof fn counts_feeds(mask: u64, bytes: [u8], at: Size, count: Int) {
  require marks_feeds(mask, bytes, at, 0, count)
  claim feeds_before(bytes, at + count) == feeds_before(bytes, at) + mask.count_ones()
  decreases count

  if count > 0 {
    without_bit(mask, count - 1)
    counts_feeds(mask & ~(u64(1) <<% (count - 1)), bytes, at, count - 1)
  }
}

proof fn without_bit(mask: u64, k: Int) {
  require 0 <= k < 64

  spec rest = mask & ~(u64(1) <<% k)
  claim mask.count_ones() == rest.count_ones() + Int(has_bit(mask, k)) by { cases k }
  claim every j in 0..64 { has_bit(rest, j) == (has_bit(mask, j) and j != k) }
}

proof fn highest_bit(mask: u64) {
  claim mask == 0 or has_bit(mask, mask.bit_width() - 1)
  claim every k in mask.bit_width()..64 { not has_bit(mask, k) }
}

proof fn split_at_first(feeds: u64, hits: u64) {
  spec passed = feeds & (hits -% 1) & ~hits
  claim every k in 0..64 {
    has_bit(passed, k) == (has_bit(feeds, k) and k < masks.first_set_bit(hits))
  }

  claim every k in 0..64 {
    has_bit(feeds ^ passed, k) == (has_bit(feeds, k) and not has_bit(passed, k))
  }
}

proof fn same_low_bytes(word: u64, head: u64, count: Int) {
  require 1 <= count <= 8, every k in count..8 { byte_of(head, k) == 0 }
  claim ((word & (u64.max_value() >> (64 - 8 * count))) == head)
    == every k in 0..count { byte_of(word, k) == byte_of(head, k) }

  cases count
}
