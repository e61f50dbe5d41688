import ./model { Letter, spelled }
import ./positions

// Lists the positions of each trigram in a run of documents, as if they were laid end to end. It's
// the plain version of src/runs.stet.
//
// A trigram's list is found in two steps, which is much quicker than a Map. Its first two bytes
// choose one of the `blocks`, and the third a slot there. Both tables count from 1, with 0 for
// none.
pub type Collector {
  block_by_pair: List<u32> = List.filled(1 << 16, 0),
  blocks: List<[u32; 256]> = [],
  lists: List<positions.Compressed> = [],
  text_size: Size = 0,
}

pub fn Collector.new() -> Collector { Collector {} }

pub fn Collector.add_document(edit self, text: [u8]) {
  for offset in 0..text.size {
    list = @list_for(at(text, offset))
    @lists[list].add(@text_size + offset)
  }

  @text_size += text.size
}

// Leaves some positions out before the next document.
pub fn Collector.skip(edit self, count: Size) { @text_size += count }

// Returns an index into `lists`, after starting the trigram's list if it has none.
fn Collector.list_for(edit self, trigram: Trigram) -> Int {
  edit block = @block_by_pair[trigram / 256]
  if block == 0 {
    @blocks.push([0; 256])
    block = u32(@blocks.size)
  }

  edit slot = @blocks[block - 1][trigram % 256]
  if slot == 0 {
    @lists.push(positions.Compressed.new())
    slot = u32(@lists.size)
  }

  slot - 1
}

// Visits the trigrams that occur, in ascending order.
pub fn Collector.each_list<E>(self, visit: fn(Trigram, positions.Compressed) fails E) {
  for pair, block in @block_by_pair {
    if block == 0 { continue }
    for third, slot in @blocks[block - 1] {
      if slot != 0 { visit(pair * 256 + third, @lists[slot - 1]) }
    }
  }
}

fn bytes_of(trigram: Trigram) -> [u8; 3] {
  [u8(trigram / 65536), u8(trigram / 256 % 256), u8(trigram % 256)]
}

// Returns each trigram's bytes and positions, in the collector's order.
fn collected(documents: [List<u8>]) -> List<(List<u8>, List<Size>)> {
  var collector = Collector.new(), lists = List<(List<u8>, List<Size>)>()
  for text in documents { collector.add_document(text) }
  collector.each_list((trigram, list) => {
    found = positions.decompress(list.bytes, 1 << 32) else panic("a list doesn't read back")
    lists.push((bytes_of(trigram).list(), found))
  })

  lists
}

test "no trigram crosses from one document into the next" {
  expect collected([copy "aba".bytes, [], copy "ba".bytes])
    == [(['a', 0, 0], [2, 4]), (['a', 'b', 'a'], [0]), (['b', 'a', 0], [1, 3])]
}

test "every position is listed once, under the bytes that are there" (texts: List<List<Letter>>) {
  documents = texts.map(letters => spelled(letters))
  var expected = Map<List<u8>, List<Size>>(), position = 0
  for text in documents {
    padded = text + [0, 0]
    for offset in 0..text.size {
      expected.get_or_insert(padded[offset..offset + 3], []).push(position)
      position += 1
    }
  }

  expect collected(documents) == expected.map((bytes, found) => (copy bytes, copy found)).sorted()
}
