// Reads and intersects position lists a batch at a time, with few branches. src/positions.stet says
// what a compressed list means, and has the plain versions.
part proofs/list_scan

import leb128
import masks
import ./positions { ascends, decoding }

// Adds the positions of a compressed list. Returns false, maybe after adding some, unless the bytes
// are a whole list of positions below `limit`.
pub simd fn read_into(edit found: List<Size>, bytes: [u8], limit: Size) -> Bool {
  claim result == (decoding(bytes, [], limit) is not none)
  claim if decoding(bytes, [], limit) is some(listed) { found == old found + listed }

  if has_long_gap(bytes) {
    found.append(positions.decompress(bytes, limit) else return false)
    return true
  }

  var reader = Reader { bytes }
  while reader.at < bytes.size {
    invariant reader.bytes == bytes and found == old found + ended(bytes, reader.at)

    count = reader.advance()
    found.extend(reader.batch[..count])
  }

  proof bytewise_is_right(bytes, limit)
  reader.is_whole(limit)
}

// Returns the starts that have one of a compressed list's positions `offset` bytes on, or none
// unless the bytes are a whole list of positions below `limit`.
pub simd fn intersect(
  take starts: List<Size>,
  bytes: [u8],
  limit: Size,
  offset: Size,
) -> List<Size>? {
  proved require ascends(starts)
  claim (result is none) == (decoding(bytes, [], limit) is none)
  claim if decoding(bytes, [], limit) is some(listed) {
    result == confirmed(starts, listed, offset)
  }

  if has_long_gap(bytes) {
    return positions.intersect(starts, try positions.decompress(bytes, limit), offset)
  }

  var reader = Reader { bytes }, intersection = Intersection.new(starts, offset)
  while reader.at < bytes.size {
    invariant reader.bytes == bytes and intersection.added == ended(bytes, reader.at)

    count = reader.advance()
    intersection.add(reader.batch[..count])
  }

  proof bytewise_is_right(bytes, limit)
  if reader.is_whole(limit) { intersection.finish() } else { none }
}

const batch_size = 512

// A gap of up to this many bytes is read quickly, which is any gap below 256 MiB.
const max_gap_size = 4

// Reads a list that has no longer gap.
type Reader {
  bytes: [u8],
  at: Size = 0,
  position: Size = 0,
  window: [u8; batch_size + 3] = [0; batch_size + 3],  // the three bytes before `at`, and a batch
  worths: [u32; batch_size] = [0; batch_size],
  batch: [Size; batch_size] = [0; batch_size],
}
  claim @at <= @bytes.size and @position == total(@bytes, @at)
  claim every k in 0..3 { @window[k] == byte_at(@bytes, @at - 3 + k) }

// Reads the next bytes, and returns how many positions that has put in `batch`.
inline fn Reader.advance(edit self) -> Size {
  claim @bytes == old @bytes and result <= batch_size
  claim ended(@bytes, @at) == ended(@bytes, old @at) + @batch[..result]

  size = min(@bytes.size - @at, batch_size)
  @window[3..3 + size].copy_from(@bytes[@at..@at + size])
  for i in 0..size {
    @worths[i] = worth(@window[i], @window[i + 1], @window[i + 2], @window[i + 3])
  }

  // Every byte stores a position, but only a gap's last byte keeps it.
  var count = 0, position = @position
  for i in 0..size {
    invariant 0 <= count <= i and position == total(@bytes, @at + i)
    invariant ended(@bytes, @at + i) == ended(@bytes, @at) + @batch[..count]

    position += @worths[i]
    @batch[count] = position
    count += Int(@window[i + 3] < 0x80)
  }

  @window.copy_items(size, 0, 3)
  (@at, @position) = (@at + size, position)
  count
}

// What the last of four bytes in a list adds to the position.
inline fn worth(first: u8, second: u8, third: u8, last: u8) -> u32 {
  claim result == worth_after(first, second, third, last)

  (bits, before) = (u32(last & 0x7f), third >= 0x80)
  two_before = before & (second >= 0x80)
  three_before = two_before & (first >= 0x80)
  if three_before {
    bits << 21
  } else if two_before {
    bits << 14
  } else if before {
    bits << 7
  } else {
    bits
  }
}

inline fn Reader.is_whole(self, limit: Size) -> Bool {
  @bytes.is_empty() or (@window[2] < 0x80 and @position < limit)
}

inline fn has_long_gap(bytes: [u8]) -> Bool {
  claim result or has_short_gaps(bytes)

  var marks: u8 = 0
  for i in 0..bytes.size - max_gap_size + 1 {
    invariant marks >= 0x80 or every k in 0..i { not starts_long_gap(bytes, k) }

    marks |= bytes[i] & bytes[i + 1] & bytes[i + 2] & bytes[i + 3]
  }

  marks >= 0x80
}

// Turns ascending positions into where a query would start, if they're `offset` bytes into it.
pub fn to_starts(edit places: List<Size>, offset: Size) {
  proved require ascends(places)
  claim ascends(places)
  claim every start: Size {
    places.has(start) == (old places).any(position => position == start + offset)
  }

  places.remove_range(0, places.partition_point(position => position < offset))
  for edit place in places { place -= offset }
}

// The starts that have one of the positions `offset` bytes on.
pub spec fn confirmed(starts: [Size], found: [Size], offset: Size) -> [Size] {
  starts.filter(start => found.any(position => position == start + offset))
}

// An intersection that's under way. It has judged the first `seen` of the starts that it was given,
// and moved those that it keeps to the front.
type Intersection {
  starts: List<Size>,
  offset: Size,
  kept: Size = 0,
  seen: Size = 0,
  given: ProofOnly<List<Size>>,
  added: ProofOnly<List<Size>> = proof_only([]),
}
  claim ascends(@given) and @kept <= @seen <= @starts.size == @given.size
  claim @starts[..@kept] == confirmed(@given[..@seen], @added, @offset)
  claim every i in @seen..@starts.size { @starts[i] == @given[i] }
  claim every i in 0..@seen {
    @added.size > 0 and @given[i] + @offset <= @added[@added.size - 1]
  }
  claim every i in @seen..@given.size {
    every position in @added { position < @given[i] + @offset }
  }

fn Intersection.new(take starts: List<Size>, offset: Size) -> Intersection {
  proved require ascends(starts)
  claim result.given == starts and result.offset == offset and result.added.is_empty()

  Intersection { given: proof_only(starts), starts, offset }
}

const row_size = 16

// Takes the next batch of positions.
inline fn Intersection.add(edit self, batch: [Size]) {
  proved require ascends(@added + batch)
  claim @added == old @added + batch and @given == old @given and @offset == old @offset

  var at: Size = 0
  while at < batch.size {
    invariant at <= batch.size and @added == old @added + batch[..at]

    end = min(at + row_size, batch.size)
    @add_row(batch[at..end])
    at = end
  }
}

inline fn Intersection.add_row(edit self, part: [Size]) {
  proved require 1 <= part.size <= row_size and ascends(@added + part)
  claim @added == old @added + part and @given == old @given and @offset == old @offset

  var row = [-1; row_size], kept = @kept, seen = @seen
  if part.size == row_size {
    for k in 0..row_size { row[k] = part[k] - @offset }
  } else {
    for k, position in part { row[k] = position - @offset }
  }

  spec added = @added + part

  proof same_verdicts(@given[..seen], @added, part, @offset)
  last = part[part.size - 1] - @offset
  edit starts = @starts[..]
  while seen < starts.size and starts[seen] <= last {
    invariant @seen <= seen and kept <= seen <= starts.size == @given.size

    // The starts that are kept are written over those that have been seen.
    invariant starts[..kept] == confirmed(@given[..seen], added, @offset)
    invariant every i in seen..starts.size { starts[i] == @given[i] }

    start = starts[seen]
    is_kept = has(row, start)
    starts[kept] = start
    kept += Int(is_kept)
    seen += 1
  }

  (@kept, @seen, @added) = (kept, seen, proof_only(added))
}

inline fn has(row: [Int; row_size], wanted: Int) -> Bool {
  claim result == any k in 0..row_size { row[k] == wanted }

  masks.bitmask_x16(k => row[k] == wanted) != 0
}

fn Intersection.finish(take self) -> List<Size> {
  claim result == confirmed(@given, @added, @offset)

  var starts = take @starts
  starts.truncate(@kept)
  starts
}
