import ./model { Letter, spelled }

// Lists the texts' trigrams in windows of this size, each text being followed by two zeros.
fn joined(texts: [List<u8>], size: Size, share_size: Size) -> List<(Trigram, List<u8>)> {
  var bytes = List<u8>(), whole = List<(Size, Size)>(), made = List<Run>(), sorter = Sorter.new()
  for text in texts {
    whole.push((bytes.size, bytes.size + text.size))
    bytes.extend(text + [0, 0])
  }

  bytes.push(0xff)
  for base in 0..bytes.size by size {
    inside = whole
      .filter(text => text.1 > base and text.0 < base + size)
      .map(text => Stretch { start: max(text.0 - base, 0), end: min(text.1 - base, size) })
    made.push(sorter.run_of(bytes[base..], inside, base))
  }

  var lists = List<(Trigram, List<u8>)>(), out = List<u8>()
  for share in shares(made, share_size) {
    join(made, share, edit out, (edit so_far, trigram, start) => {
      lists.push((trigram, copy so_far[start..]))
    })
  }

  lists
}

fn plainly(texts: [List<u8>]) -> List<(Trigram, List<u8>)> {
  var collector = trigrams.Collector.new(), lists = List<(Trigram, List<u8>)>()
  for text in texts {
    collector.add_document(text)
    collector.skip(2)
  }

  collector.each_list((trigram, list) => lists.push((trigram, copy list.bytes)))
  lists
}

test "the lists are the collector's" (letters: List<List<Letter>>, size: u8, share_size: u8) {
  texts = letters.first_items(12).map(text => spelled(text.first_items(60)))
  expect joined(texts, Int(size) + 20, Int(share_size) + 1) == plainly(texts)
}

test "gaps of every size are listed, up to a whole window's" {
  var text = List.filled(window_size + 300, u8('.')), at = 0
  for gap in [1, 127, 128, 129, 16_383, 16_384, 16_385, 400_000] {
    at += gap
    text[at] = 'x'
  }

  for edge in [0, window_size - 1, window_size] { text[edge] = 0xf1 }
  for i in 0..256 { text[490_000 + i] = u8(i * 37 % 256) }
  texts: List<List<u8>> = [text]
  expect joined(texts, window_size, 1000) == plainly(texts)
}
