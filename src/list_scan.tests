import sim

fn decompressed(bytes: [u8], limit: Size) -> List<Size>? {
  var found = List<Size>()
  if read_into(edit found, bytes, limit) { found } else { none }
}

// Returns ascending positions, whose gaps have up to this many bits.
fn any_positions(count: Size, bits: Int) -> List<Size> {
  var position = -1
  List.filled_by(count, _ => {
    position += 1 + Sim.below(1 << Sim.below(bits + 1))
    Size(position)
  })
}

test "a list reads back, whatever its gaps are and wherever its batches end" (count: u8) {
  added = any_positions(Int(count) * 3, sim.one_of([3, 14, 27, 30]))
  var list = positions.Compressed.new()
  for position in added { list.add(position) }
  expect decompressed(list.bytes, list.last + 1) == added
  expect positions.count_in(list.bytes) == added.size
  expect added.is_empty() or decompressed(list.bytes, list.last) is none
}

test "any bytes read as they do plainly" (bytes: List<u8>, limit: u32) {
  for end in 0..=min(bytes.size, 12) {
    for size in [Size(limit), 1 << 40] {
      expect decompressed(bytes[end..], size) == positions.decompress(bytes[end..], size)
      expect decompressed(bytes[..end], size) == positions.decompress(bytes[..end], size)
    }
  }
}

test "an intersection is the plain one's" (a: u8, b: u8, offset: u8, size: u8) {
  (starts, others) = (any_positions(a, Sim.below(5)), any_positions(b, Sim.below(5)))
  var intersection = Intersection.new(starts, offset % 9)
  for batch in others.chunks(Int(size) % 50 + 1) { intersection.add(batch) }
  expect intersection.finish() == positions.intersect(starts, others, offset % 9)
}

test "a compressed list is intersected as its positions are" (a: u8, b: u8, offset: u8) {
  others = any_positions(Int(b) * 4, sim.one_of([3, 14, 30]))
  starts = others.filter(position => position % 3 == a % 3)
  var list = positions.Compressed.new()
  for position in others { list.add(position) }
  expect intersect(starts, list.bytes, list.last + 1, offset % 3)
    == positions.intersect(starts, others, offset % 3)
  expect others.is_empty() or intersect(starts, list.bytes, list.last, 0) is none
}

test "the starts are the plain ones" (count: u8, offset: u8) {
  places = any_positions(count, 4)
  var starts = copy places
  to_starts(edit starts, offset)
  expect starts == positions.starts_for(places, offset)
}
