import ./model { Letter, spelled }

fn bytes_of(trigram: Trigram) -> [u8; 3] {
  [u8(trigram / 65536), u8(trigram / 256 % 256), u8(trigram % 256)]
}

// Returns each trigram's bytes and positions, in the collector's order.
fn collected(documents: [List<u8>]) -> List<(List<u8>, List<Size>)> {
  var collector = Collector.new(), lists = List<(List<u8>, List<Size>)>()
  for text in documents { collector.add_document(text) }
  collector.each_list((trigram, list) => {
    found = positions.decompress(list.bytes, 1 << 32) else panic("a list doesn't read back")
    lists.push((bytes_of(trigram).list(), found))
  })

  lists
}

test "no trigram crosses from one document into the next" {
  expect collected([copy "aba".bytes, [], copy "ba".bytes])
    == [(['a', 0, 0], [2, 4]), (['a', 'b', 'a'], [0]), (['b', 'a', 0], [1, 3])]
}

test "every position is listed once, under the bytes that are there" (texts: List<List<Letter>>) {
  documents = texts.map(letters => spelled(letters))
  var expected = Map<List<u8>, List<Size>>(), position = 0
  for text in documents {
    padded = text + [0, 0]
    for offset in 0..text.size {
      expected.get_or_insert(padded[offset..offset + 3], []).push(position)
      position += 1
    }
  }

  expect collected(documents) == expected.map((bytes, found) => (copy bytes, copy found)).sorted()
}
