import io
import system { FakeDisk }
import ./fixtures { here }
import ./places { Span }

with Fs, Disk, FileInfo, FileControl = FakeDisk.new()

fn found_at(ordinal: Size, size: Size) -> Found {
  Found { span: Span { first: ordinal, end: ordinal + 1, start: 0, stop: 0 }, size }
}

fn sample() -> Manifest {
  var manifest = Manifest.new(1000)
  manifest.add_segment(9, 500)
  manifest.add_segment(9, 70)
  manifest.mask(0, [found_at(3, 40)])
  manifest
}

test "masking a document twice counts once" {
  var manifest = sample()
  manifest.mask(0, [found_at(3, 40)])
  expect manifest.listings.map(
    listing => (listing.number, listing.live_size, listing.masked.ordinals.list())
  ) == [(1, 460, [3]), (2, 70, [])]
}

test "a manifest reads back" {
  expect find(here()) is none
  save(here(), sample())
  found = try find(here())
  expect bytes.encode(found) == bytes.encode(sample())
}

test "each segment's masks read back from the file, however few or many" (
  masks: List<List<u16>>,
  step: u8,
) {
  var manifest = Manifest.new(1000), expected = List<List<Size>>()
  for at, numbers in masks.first_items(6) {
    // Either side of a word's edge, of a short varint's, and of where the form changes.
    ordinals =
      numbers.map(n => Size(Int(n) % [65, 129, 32 * numbers.size, 1 << 16][(at + step) % 4]))
    manifest.add_segment(u64.max_value() - u64(at), ordinals.size)
    manifest.mask(at, ordinals.map(ordinal => found_at(ordinal, 1)))
    expected.push(Set.of(ordinals).keys().sorted())
  }

  save(here(), manifest)
  found = load(here()).listings
  expect found.map(listing => listing.masked.ordinals.list()) == expected
  expect found.map(listing => listing.identity())
    == manifest.listings.map(listing => listing.identity())
}

test "a change to any byte is noticed, and so is a cut" {
  save(here(), sample())
  saved = io.read("manifest")
  for at in 0..saved.size {
    var changed = copy saved
    changed[at] ^= 1
    for contents in [changed, copy saved[..at]] {
      io.save("manifest", contents)
      expect find(here()) fails Damaged { .. }
    }
  }
}
