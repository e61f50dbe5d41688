import io
import system { FakeDisk }
import ./sealed_file { Damaged }

with Fs, Disk, FileInfo, FileControl = FakeDisk.new()

const ours = Identity { number: 7, stamp: 1234 }

// Saves a table after five other bytes. A row's second word is its number.
fn saved(keys: [u64], width: Width) -> Table {
  var words = List<u64>()
  for row, key in keys { words.extend([key, u64(row)][..width]) }
  bytes = concat(["12345", encode(words, ours, 5)])
  io.save("f", bytes)
  layout = Table { start: 5, rows: keys.size, width }
  expect layout.end() == bytes.size
  layout
}

test "a lookup finds the first row that has reached its key, wherever the blocks end" {
  repeats = each(1, 3, 300)
  keys = List.filled_by(each(0, 1, 128, 129, 256, 257, 700), i => u64(i / repeats * 2 + 1))
  layout = saved(keys, each(1, 2))
  file = sealed_file.open("f", ours)
  var cursor = Cursor.new(file, layout)
  for i in 0..2 * keys.size + 3 {
    for key in [u64(i), u64(i * 577 % 1500)] {
      expect cursor.count_below(key) == keys.partition_point(other => other < key)
    }
  }

  for row, key in keys {
    expect cursor.word(row) == key
    if layout.width == 2 { expect cursor.word(row, 1) == u64(row) }
  }

  expect cursor.word(keys.size) fails Damaged { .. }
}

test "damage to a block or to the fences is noticed" {
  layout = saved(List.filled_by(600, i => u64(i)), 1)
  at = each(5 + block_size, layout.fences_start())
  Fs.files["f"][at] ^= 1
  file = sealed_file.open("f", ours)
  var cursor = Cursor.new(file, layout)
  expect cursor.count_below(300) fails Damaged { .. }
}
