// Reads and intersects position lists a batch at a time, with few branches. src/positions.stet has
// the plain versions.
import masks
import ./positions

const batch_size = 512

// A gap of up to this many bytes is read quickly, which is any gap below 256 MiB.
const max_gap_size = 4

// Passes `visit` the positions of a compressed list, in batches. Returns false, maybe after some
// visits, unless the bytes are a whole list of positions below `limit`.
pub simd fn each_batch(bytes: [u8], limit: Size, visit: fn([Size])) -> Bool {
  if has_long_gap(bytes) {
    visit(positions.decompress(bytes, limit) else return false)
    return true
  }

  // `window` has a batch of bytes, after the three that came before it.
  var window = [u8(0); batch_size + 3], worths = [u32(0); batch_size]
  var found = [Size(0); batch_size], position: Size = 0
  for batch in bytes.chunks(batch_size) {
    size = min(batch.size, batch_size)
    window[3..3 + size].copy_from(batch)
    for i in 0..size {
      (bits, before) = (u32(window[i + 3] & 0x7f), window[i + 2] >= 0x80)
      two_before = before & (window[i + 1] >= 0x80)
      three_before = two_before & (window[i] >= 0x80)
      worths[i] = if three_before {
        bits << 21
      } else if two_before {
        bits << 14
      } else if before {
        bits << 7
      } else {
        bits
      }
    }

    // Every byte stores a position, but only a gap's last byte keeps it.
    var count = 0
    for i in 0..size {
      position += worths[i]
      found[count] = position
      count += Int(window[i + 3] < 0x80)
    }

    if position >= limit { return false }
    visit(found[..count])
    window.copy_items(size, 0, 3)
  }

  window[2] < 0x80
}

inline fn has_long_gap(bytes: [u8]) -> Bool {
  var marks: u8 = 0
  for i in 0..bytes.size - max_gap_size + 1 {
    marks |= bytes[i] & bytes[i + 1] & bytes[i + 2] & bytes[i + 3]
  }

  marks >= 0x80
}

// Turns ascending positions into where a query would start, if they're `offset` bytes into it.
pub fn to_starts(edit places: List<Size>, offset: Size) {
  places.remove_range(0, places.partition_point(position => position < offset))
  for edit place in places { place -= offset }
}

// An intersection that's under way. It moves the starts that it keeps to the front.
pub type Intersection { offset: Size, kept: Size = 0, seen: Size = 0 }

pub fn Intersection.new(offset: Size) -> Intersection { Intersection { offset } }

const row_size = 16

// Takes the next batch of positions. They and the starts have to ascend, with no repeats.
pub simd fn Intersection.add(edit self, edit starts: [Size], batch: [Size]) {
  var kept = @kept, seen = @seen
  for part in batch.chunks(row_size) {
    var row = [-1; row_size]
    if part.size == row_size {
      for k in 0..row_size { row[k] = part[k] - @offset }
    } else {
      for k, position in part { row[k] = position - @offset }
    }

    last = part[part.size - 1] - @offset
    while seen < starts.size and starts[seen] <= last {
      start = starts[seen]
      starts[kept] = start
      kept += Int(masks.bitmask_x16(k => row[k] == start) != 0)
      seen += 1
    }
  }

  (@kept, @seen) = (kept, seen)
}

// Leaves the starts that had one of the positions `offset` bytes on.
pub fn Intersection.finish(self, edit starts: List<Size>) { starts.truncate(@kept) }
