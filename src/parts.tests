import bitset { BitSet }
import system { FakeDisk }
import ./fixtures { LayoutName, document, here, segment_with }
import ./sealed_file { Damaged }

with Fs, Disk, FileInfo, FileControl = FakeDisk.new()

test "an unstamped segment opens just if it has the masked documents and the live size" (
  documents: List<(u8, Bool)>,
  error: i8,
) {
  drawn = documents.first_items(600)
  contents = List.filled_by(drawn.size, i => {
    document(i.zero_pad(3) + ".".repeat(i % 3), List.filled(drawn[i].0, u8('a')))
  })

  _ = segment_with(contents, each(LayoutName.all))
  sizes = contents.map(each_one => each_one.id.size + each_one.text.size + 16)
  var right = Listing { number: 1, live_size: 0, masked: Masks { ordinals: BitSet.new() } }
  for ordinal, (_, is_masked) in drawn {
    if is_masked { right.masked.ordinals.add(ordinal) } else { right.live_size += sizes[ordinal] }
  }

  expect Part.open(here(), right).segment.document_count == drawn.size

  if error != 0 and Size.of(right.live_size + error) is some(live_size) {
    expect Part.open(here(), Listing { ..right, live_size }) fails Damaged { .. }
  }

  var overmasked = right
  overmasked.masked.ordinals.add(drawn.size + Int(error).abs())
  expect Part.open(here(), overmasked) fails Damaged { .. }
}
