// Lists of positions in a segment's text: how they're compressed, and how they're intersected.
// These are the plain versions, and the terms that src/runs.stet and src/list_scan.stet are proved
// in.
import leb128

// Positions in ascending order. Each is stored as a varint of its distance from the one before.
pub type Compressed {
  pub readonly bytes: List<u8> = [],
  pub readonly count: Size = 0,
  pub readonly last: Size = 0,
  pub readonly added: ProofOnly<List<Size>> = proof_only([]),
}
  claim @count == @added.size and @last == (@added.last() else 0)
  claim ascends(@added) and @bytes == encoding(@added, 0)

// The bytes that stand for these positions, when they come after `previous`.
pub spec fn encoding(positions: [Size], previous: Size) -> [u8] {
  first = positions.first() else return []
  leb128.encoding(max(first - previous, 0)) + encoding(positions[1..], first)
}

pub spec fn is_list_of(bytes: [u8], positions: [Size]) -> Bool {
  ascends(positions) and bytes == encoding(positions, 0)
}

proof fn one_more(positions: [Size], previous: Size, next: Size) {
  claim encoding(positions + [next], previous)
    == encoding(positions, previous)
      + leb128.encoding(max(next - (positions.last() else previous), 0))

  if positions.first() is some(first) { one_more(positions[1..], first, next) }
}

pub fn Compressed.new() -> Compressed {
  claim result.added.is_empty()

  Compressed {}
}

pub fn Compressed.add(edit self, position: Size) {
  require position >= @last
  claim @added == old @added + [position]

  proof one_more(@added, 0, position)
  @added = proof_only(@added + [position])
  leb128.put(edit @bytes, u64(position - @last))
  @last = position
  @count += 1
}

pub spec fn ascends(xs: [Size]) -> Bool {
  every j in 0..xs.size {
    every i in 0..j { xs[i] <= xs[j] }
  }
}

// What a reader makes of these bytes, after it has read `found`.
pub spec fn decoding(bytes: [u8], found: [Size], limit: Size) -> [Size]? {
  claim if ascends(found) and result is some(all) { ascends(all) }
  decreases bytes.size

  if bytes.size == 0 { return found }
  size = leb128.end(bytes, 0)
  if size == 0 { return none }
  position = (found.last() else 0) + Int(leb128.first(bytes))
  if position >= limit { return none }
  decoding(bytes[size..], found + [position], limit)
}

proof fn decodes_rest(found: [Size], rest: [Size], limit: Size) {
  require ascends(rest), every position in rest { (found.last() else 0) <= position < limit }
  claim decoding(encoding(rest, found.last() else 0), found, limit) == found + rest
  decreases rest.size

  if rest.first() is some(first) { decodes_rest(found + [first], rest[1..], limit) }
}

// A list reads back as exactly its positions, however it was made.
pub proof fn any_list_reads_back(bytes: [u8], positions: [Size], limit: Size) {
  require is_list_of(bytes, positions), every position in positions { position < limit }
  claim decoding(bytes, [], limit) == positions

  decodes_rest([], positions, limit)
}

// Returns none unless the bytes are a whole list of positions below `limit`.
pub fn decompress(bytes: [u8], limit: Size) -> List<Size>? {
  claim result == decoding(bytes, [], limit)

  var found = List<Size>(), at = 0, position: Size = 0
  while at < bytes.size {
    invariant 0 <= at <= bytes.size and position == (found.last() else 0) and position <= limit
    invariant decoding(bytes[at..], found, limit) == decoding(bytes, [], limit)

    gap = try leb128.read(bytes, edit at)
    if gap >= u64(limit - position) { return none }
    position += Int(gap)
    found.push(position)
  }

  found
}

// Returns how many positions a compressed list has.
pub simd fn count_in(bytes: [u8]) -> Size {
  var count = 0
  for byte in bytes { count += Int(byte < 0x80) }
  count
}

// Returns where a query would start, if the sequence at these positions is `offset` bytes into it.
pub fn starts_for(positions: [Size], offset: Size) -> List<Size> {
  claim every start: Size {
    result.has(start) == positions.any(position => position == start + offset)
  }

  claim if ascends(positions) { ascends(result) }

  var starts = List<Size>()
  for position in positions {
    if position >= offset { starts.push(position - offset) }
  }

  starts
}

// Returns the starts that have one of the positions `offset` bytes on. Both lists have to ascend.
pub fn intersect(starts: [Size], positions: [Size], offset: Size) -> List<Size> {
  claim if ascends(starts) and ascends(positions) {
    result == starts.filter(start => positions.any(position => position == start + offset))
  }

  var kept = List<Size>(), at = 0
  for start in starts {
    while at < positions.size and positions[at] < start + offset {
      invariant if ascends(starts) {
        every i in 0..at { positions[i] < start + offset }
      }

      at += 1
    }

    if at < positions.size and positions[at] == start + offset { kept.push(start) }
  }

  kept
}
