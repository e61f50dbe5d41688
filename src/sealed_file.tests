import system { FakeDisk }

with Fs, Disk, FileInfo, FileControl = FakeDisk.new()

pub fn open(path: Path, identity: Identity) -> SealedFile { of(io.open(path), identity) }

const ours = Identity { number: 7, stamp: 1234 }

// Saves two bytes, and then a block that ends at 11.
fn save_sample() {
  var bytes = copy "..block".bytes
  end_block(edit bytes, 2, ours, 2)
  io.save("f", bytes)
}

test "a block reads back, and a range that the file lacks is damage" {
  save_sample()
  file = open("f", ours)
  expect file.read_block(2, 11, 2) == "block".bytes
  (start, end) = each((2, 12), (-1, 11), (9, 11), (11, 2))
  expect file.read_block(start, end, 2) fails Damaged { file: "f" }
}

test "a change to any byte of a block is noticed" {
  save_sample()
  at = each(2..11)
  Fs.files["f"][at] ^= 1
  expect open("f", ours).read_block(2, 11, 2) fails Damaged { .. }
}

test "a block from another place or another file is damaged" {
  save_sample()
  expect open("f", Identity { ..ours, number: 8 }).read_block(2, 11, 2) fails Damaged { .. }
  expect open("f", Identity { ..ours, stamp: 1235 }).read_block(2, 11, 2) fails Damaged { .. }
  expect open("f", ours).read_block(2, 11, 3) fails Damaged { .. }
}

test "a file that's cut while it's open is damaged" {
  save_sample()
  file = open("f", ours)
  var buffer = List<u8>()
  file.read_unchecked_into(2, 7, edit buffer, 3)
  expect buffer == "block\0\0\0".bytes

  io.open_to_write("f").resize(6)
  expect file.read_unchecked_into(2, 7, edit buffer, 3) fails Damaged { .. }
  expect file.read_unchecked(2, 7) fails Damaged { .. }
}
