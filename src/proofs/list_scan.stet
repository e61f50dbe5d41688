// Why reading a list a byte at a time gives what reading it a gap at a time does.
part of list_scan

spec fn byte_at(bytes: [u8], at: Int) -> u8 { bytes.get(at) else 0 }

spec fn starts_long_gap(bytes: [u8], at: Int) -> Bool {
  byte_at(bytes, at) >= 0x80
    and byte_at(bytes, at + 1) >= 0x80
    and byte_at(bytes, at + 2) >= 0x80
    and byte_at(bytes, at + 3) >= 0x80
}

spec fn has_short_gaps(bytes: [u8]) -> Bool {
  every at in 0..bytes.size { not starts_long_gap(bytes, at) }
}

spec fn worth_after(first: u8, second: u8, third: u8, last: u8) -> Int {
  bits = Int(last) % 128
  if third < 0x80 { return bits }
  if second < 0x80 { return bits * 0x80 }
  if first < 0x80 { bits * 0x4000 } else { bits * 0x20_0000 }
}

spec fn worth_at(bytes: [u8], at: Int) -> Int {
  worth_after(
    byte_at(bytes, at - 3),
    byte_at(bytes, at - 2),
    byte_at(bytes, at - 1),
    byte_at(bytes, at),
  )
}

// The position that the bytes before `end` add up to.
spec fn total(bytes: [u8], end: Int) -> Int {
  claim result >= 0

  if end <= 0 { 0 } else { total(bytes, end - 1) + worth_at(bytes, end - 1) }
}

// The positions whose gaps end before `end`.
spec fn ended(bytes: [u8], end: Int) -> [Size] {
  claim ascends(result) and every position in result { position <= total(bytes, end) }

  if end <= 0 { return [] }
  before = ended(bytes, end - 1)
  if byte_at(bytes, end - 1) >= 0x80 { return before }
  before + [min(total(bytes, end), 1 << 56)]
}

spec fn bytewise(bytes: [u8], limit: Size) -> [Size]? {
  is_whole = bytes.size == 0 or (bytes[bytes.size - 1] < 0x80 and total(bytes, bytes.size) < limit)
  if is_whole { ended(bytes, bytes.size) } else { none }
}

proof fn bytewise_is_right(bytes: [u8], limit: Size) {
  require has_short_gaps(bytes)
  claim decoding(bytes, [], limit) == bytewise(bytes, limit)

  rest_is_right(bytes, 0, limit)
}

// The same, from the start of any gap.
proof fn rest_is_right(bytes: [u8], at: Int, limit: Size) {
  require has_short_gaps(bytes), 0 <= at <= bytes.size, byte_at(bytes, at - 1) < 0x80
  require at == 0 or total(bytes, at) < limit
  claim decoding(bytes[at..], ended(bytes, at), limit) == bytewise(bytes, limit)
  decreases bytes.size - at

  if at < bytes.size {
    next_gap(bytes, at)
    size = leb128.end(bytes[at..], 0)
    if size > 0 {
      if total(bytes, at + size) < limit { rest_is_right(bytes, at + size, limit) }
    }
  }
}

proof fn next_gap(bytes: [u8], at: Int) {
  require 0 <= at < bytes.size, byte_at(bytes, at - 1) < 0x80, not starts_long_gap(bytes, at)

  spec end = at + leb128.end(bytes[at..], 0)
  claim if end == at { bytes[bytes.size - 1] >= 0x80 }
  claim if end > at {
    bytes[end - 1] < 0x80
      and total(bytes, end) == total(bytes, at) + leb128.first(bytes[at..])
      and ended(bytes, end) == ended(bytes, at) + [min(total(bytes, end), 1 << 56)]
  }

  short_number(bytes[at..])
  prove every n in 0..max_gap_size {
    total(bytes, at + n + 1) == total(bytes, at + n) + worth_at(bytes, at + n)
  }

  cases end - at
}

proof fn short_number(bytes: [u8]) {
  require bytes.size > 0, not starts_long_gap(bytes, 0)

  spec size = if bytes[0] < 0x80 {
    1
  } else if byte_at(bytes, 1) < 0x80 {
    2
  } else if byte_at(bytes, 2) < 0x80 {
    3
  } else {
    4
  }

  claim leb128.end(bytes, 0) == if size <= bytes.size { size } else { 0 }
  claim leb128.value(bytes, 1) == Int(bytes[0]) % 128
  claim bytes.size < 2
    or leb128.value(bytes, 2) == leb128.value(bytes, 1) + Int(bytes[1]) % 128 * 0x80
  claim bytes.size < 3
    or leb128.value(bytes, 3) == leb128.value(bytes, 2) + Int(bytes[2]) % 128 * 0x4000
  claim bytes.size < 4
    or leb128.value(bytes, 4) == leb128.value(bytes, 3) + Int(bytes[3]) % 128 * 0x20_0000
}

// Later positions don't matter to the starts that the earlier ones have passed.
proof fn same_verdicts(starts: [Size], found: [Size], later: [Size], offset: Size) {
  require ascends(found + later)
  require every start in starts { found.size > 0 and start + offset <= found[found.size - 1] }
  claim confirmed(starts, found + later, offset) == confirmed(starts, found, offset)
}
