import io
import system { FakeDisk }
import ./sealed_file { Identity }

with Fs, Disk, FileInfo, FileControl = FakeDisk.new()

const seventh = Identity { number: 7 }

// Saves the bytes that `fill` adds. After a crash, the file is either whole or missing.
pub fn save(path: Path, file_number: Size, fill: fn(fn([u8]) fails io.Error) fails io.Error) {
  io.save_with(path, write => {
    var payload = List<u8>(), page = 0
    fill(bytes => {
      var rest = bytes
      while payload.size + rest.size > payload_size {
        room = payload_size - payload.size
        payload.extend(rest[..room])
        rest = rest[room..]
        payload.put_le64(checksum(file_number, page, payload))
        write(payload)
        payload.clear()
        page += 1
      }

      payload.extend(rest)
    })

    payload.put_le64(checksum(file_number, page, payload))
    write(payload)
  })
}

// Saves a file of this size, in uneven parts, and returns what was added.
fn save_sample(size: Size) -> List<u8> {
  contents = List.filled_by(size, i => u8(i % 251))
  save("f", 7, add => for part in contents.chunks(5000) { add(part) })
  contents
}

test "a file reads back, wherever its last page ends" {
  contents = save_sample(each(0, 1, payload_size - 1, payload_size, payload_size + 1, 300_000))
  file = sealed_file.open("f", seventh)
  var reader = Reader.new(file)
  expect reader.read(0, contents.size) == contents
  expect reader.read(0, contents.size + 1) fails Damaged { .. }
}

test "any range reads back" (ranges: List<(u16, u16)>) {
  contents = save_sample(20_000)
  file = sealed_file.open("f", seventh)
  var reader = Reader.new(file)
  for (a, b) in ranges {
    start = Int(a) * 7 % contents.size
    end = min(start + b, contents.size)
    expect reader.read(start, end) == contents[start..end]
  }
}

test "a changed byte spoils its own page alone" {
  contents = save_sample(3 * payload_size)
  offset = each(0, 100, payload_size, page_size - 1)
  Fs.files["f"][page_size + offset] ^= 1
  file = sealed_file.open("f", seventh)
  var reader = Reader.new(file)
  expect reader.read(payload_size, payload_size + 1) fails Damaged { file: "f" }
  expect reader.read(0, payload_size) == contents[..payload_size]
}

test "a file that was cut short is damaged" {
  contents = save_sample(2 * payload_size)
  size = each(0, page_size, page_size + 3, 2 * page_size - 1)
  Fs.files["f"].truncate(size)
  file = sealed_file.open("f", seventh)
  var reader = Reader.new(file)
  expect reader.read(contents.size - 1, contents.size) fails Damaged { .. }
}

test "a page from another place or another file is damaged" {
  _ = save_sample(2 * payload_size)
  file_8 = sealed_file.open("f", Identity { number: 8 })
  var renamed = Reader.new(file_8)
  expect renamed.read(0, 1) fails Damaged { .. }

  Fs.files["f"].rotate_left(page_size)
  file_7 = sealed_file.open("f", seventh)
  var swapped = Reader.new(file_7)
  expect swapped.read(0, 1) fails Damaged { .. }
}
