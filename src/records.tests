import io
import system { FakeDisk }
import ./sealed_file { Damaged }

with Fs, Disk, FileInfo, FileControl = FakeDisk.new()

const ours = Identity { number: 7, stamp: 1234 }

const size = size_of(1, 3)
const all_three = Span { first: 0, end: 3, start: 0, stop: 3 * size }

fn sample(second_id: Str = "b") -> List<u8> {
  var bytes = List<u8>()
  for (id, text) in [("a", "one"), (second_id, "two"), ("c", "six")] {
    put(edit bytes, ours, bytes.size, id, text)
  }

  bytes
}

fn texts_in(bytes: [u8], span: Span, identity: Identity = ours) -> List<Text> {
  io.save("f", bytes)
  var texts = List<Text>()
  each_document(
    sealed_file.open("f", identity),
    [span],
    stored => texts.push(stored.text().utf8_lossy()),
  )
  texts
}

test "any run of records reads back" {
  expect texts_in(sample(), all_three) == ["one", "two", "six"]
  expect texts_in(sample(), Span { first: 1, end: 2, start: size, stop: 2 * size }) == ["two"]
}

test "a change to any byte is noticed, and one before the text spoils the id too" {
  for at in 0..3 * size {
    var bytes = sample()
    bytes[at] ^= 4
    expect texts_in(bytes, all_three) fails Damaged { .. }
    if checksum_size <= at <= id_at {
      expect read_id(sealed_file.open("f", ours), all_three) fails Damaged { .. }
    }
  }
}

test "whole records that are out of place, or too few, or have a bad id, are damaged" {
  var swapped = sample()
  swapped[size..].rotate_left(size)
  expect texts_in(swapped, all_three) fails Damaged { .. }
  expect texts_in(sample(), all_three, Identity { ..ours, number: 8 }) fails Damaged { .. }
  expect texts_in(sample(), all_three, Identity { ..ours, stamp: 1235 }) fails Damaged { .. }
  expect texts_in(List.filled(3 * size, 0), all_three) fails Damaged { .. }
  expect texts_in(sample(), Span { ..all_three, end: each(2, 4) }) fails Damaged { .. }
  expect texts_in(sample("\t"), all_three) fails Damaged { .. }
}
