import bitset { BitSet }
import io
import system { FakeDisk }
import ./first_layout
import ./piles { Pile }
import ./sealed_file { Damaged, Identity }
import ./sealing
import ./index_folder

with Fs, Disk, FileInfo, FileControl = FakeDisk.new()

fn here() -> index_folder.IndexFolder { index_folder.open_to_change(".") }

// Writes an unstamped segment in either layout. Its ids differ in size too.
fn seal_unstamped(text_sizes: [u8]) -> List<Size> {
  contents = List.filled_by(text_sizes.size, i => first_layout.Document {
    id: i.zero_pad(3) + ".".repeat(i % 3),
    text: List.filled(text_sizes[i], 'a'),
  })

  if each(true, false) {
    first_layout.seal("1.segment", 1, contents)
  } else {
    var pile = Pile {}
    for document in contents { pile.add(document.id, document.text) }
    io.save("1.segment", sealing.in_memory(Identity { number: 1 }, pile, pile.items))
  }

  contents.map(document => document.id.size + document.text.size + 16)
}

test "an unstamped segment opens just if it has the masked documents and the live size" (
  documents: List<(u8, Bool)>,
  error: i8,
) {
  drawn = documents.first_items(600)
  sizes = seal_unstamped(drawn.map(document => document.0))
  var right = Listing { number: 1, live_size: 0, masked: Masks { ordinals: BitSet.new() } }
  for ordinal, (_, is_masked) in drawn {
    if is_masked { right.masked.ordinals.add(ordinal) } else { right.live_size += sizes[ordinal] }
  }

  expect Part.open(here(), right).segment.document_count == drawn.size

  if error != 0 and Size.of(right.live_size + error) is some(live_size) {
    expect Part.open(here(), Listing { ..right, live_size }) fails Damaged { .. }
  }

  var overmasked = right
  overmasked.masked.ordinals.add(drawn.size + Int(error).abs())
  expect Part.open(here(), overmasked) fails Damaged { .. }
}
