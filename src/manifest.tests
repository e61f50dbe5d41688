import system { FakeDisk }

with Fs, Disk, FileInfo, FileControl = FakeDisk.new()

fn sample() -> Manifest {
  var manifest = Manifest.new(1000)
  manifest.add_segment(9, 500)
  manifest.add_segment(9, 70)
  manifest.mask(0, 3, 40)
  manifest
}

test "masking a document twice counts once" {
  var manifest = sample()
  manifest.mask(0, 3, 40)
  expect manifest.listings.map(
    listing => (listing.number, listing.live_size, listing.masked.ordinals.list())
  ) == [(1, 460, [3]), (2, 70, [])]
}

test "a manifest reads back" {
  expect find(".") is none
  save(".", sample())
  found = try find(".")
  expect bytes.encode(found) == bytes.encode(sample())
}

test "a change to any byte is noticed, and so is a cut" {
  save(".", sample())
  saved = io.read("manifest")
  for at in 0..saved.size {
    var changed = copy saved
    changed[at] ^= 1
    for contents in [changed, copy saved[..at]] {
      io.save("manifest", contents)
      expect find(".") fails Damaged { .. }
    }
  }
}
