fn compressed(positions: [Size]) -> List<u8> {
  var list = Compressed.new()
  for position in positions { list.add(position) }
  expect list.count == positions.size
  list.bytes
}

fn ascending(numbers: [u8]) -> List<Size> { numbers.map(n => Size(n % 16)).sorted() }

test "close positions take a byte each" {
  expect compressed([1000, 1001, 1100]) == [0xe8, 0x07, 1, 99]
}

test "a list reads back" (numbers: List<u32>, is_far: Bool) {
  positions = numbers.map(n => Size(if is_far { Int(n) << 10 } else { n })).sorted()
  expect decompress(compressed(positions), 1 << 42) == positions
}

test "a list that's cut short or passes the limit is refused" {
  expect decompress([0xe8], 2000) is none
  expect decompress(compressed([3, 10]), 10) is none
  expect decompress(compressed([3, 9]), 10) == [3, 9]
}

test "a query can't start before the text does" { expect starts_for([1, 2, 7], 2) == [0, 5] }

test "an intersection keeps the starts at the right distance" (a: List<u8>, b: List<u8>, n: u8) {
  (starts, positions, offset) = (ascending(a), ascending(b), Size(n % 4))
  expect intersect(starts, positions, offset)
    == starts.filter(start => positions.has(start + offset))
}
