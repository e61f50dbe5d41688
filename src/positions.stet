// Lists of positions in a segment's text: how they're compressed, and how they're intersected.
import leb128

// Positions in ascending order. Each is stored as a varint of its distance from the one before.
pub type Compressed {
  pub readonly bytes: List<u8> = [],
  pub readonly count: Size = 0,
  pub readonly last: Size = 0,
}

pub fn Compressed.new() -> Compressed { Compressed {} }

pub fn Compressed.add(edit self, position: Size) {
  require position >= @last

  leb128.put(edit @bytes, u64(position - @last))
  @last = position
  @count += 1
}

pub spec fn ascends(xs: [Size]) -> Bool {
  every j in 0..xs.size {
    every i in 0..j { xs[i] <= xs[j] }
  }
}

// Returns none unless the bytes are a whole list of positions below `limit`.
pub fn decompress(bytes: [u8], limit: Size) -> List<Size>? {
  var found = List<Size>(), at = 0, position: Size = 0
  while at < bytes.size {
    gap = try leb128.read(bytes, edit at)
    if gap >= u64(limit - position) { return none }
    position += Int(gap)
    found.push(position)
  }

  found
}

// Returns where a query would start, if the sequence at these positions is `offset` bytes into it.
pub fn starts_for(positions: [Size], offset: Size) -> List<Size> {
  claim every start: Size {
    result.has(start) == positions.any(position => position == start + offset)
  }

  claim if ascends(positions) { ascends(result) }

  var starts = List<Size>()
  for position in positions {
    if position >= offset { starts.push(position - offset) }
  }

  starts
}

// Returns the starts that have one of the positions `offset` bytes on. Both lists have to ascend.
pub fn intersect(starts: [Size], positions: [Size], offset: Size) -> List<Size> {
  claim if ascends(starts) and ascends(positions) {
    result == starts.filter(start => positions.any(position => position == start + offset))
  }

  var kept = List<Size>(), at = 0
  for done, start in starts {
    invariant if ascends(starts) and ascends(positions) {
      kept == starts[..done].filter(each => positions.any(position => position == each + offset))
    }

    invariant if ascends(starts) and done < starts.size {
      every i in 0..at { positions[i] < starts[done] + offset }
    }

    while at < positions.size and positions[at] < start + offset {
      invariant if ascends(starts) {
        every i in 0..at { positions[i] < start + offset }
      }

      at += 1
    }

    if at < positions.size and positions[at] == start + offset { kept.push(start) }
  }

  kept
}
