// Three-byte sequences, and the collector that lists where each of them occurs.
import ./positions

// The first byte is the highest, so trigrams sort as their bytes do.
pub type Trigram = Int where 0 <= it < 1 << 24

// Returns the trigram at `offset`. Bytes past the end count as zeros, so that a document's last two
// bytes start trigrams too, and a query of one or two bytes can be found there.
pub fn at(text: [u8], offset: Int) -> Trigram {
  require 0 <= offset < text.size

  second = text.get(offset + 1) else 0
  third = text.get(offset + 2) else 0
  Int(text[offset]) * 65536 + Int(second) * 256 + third
}

// Returns the lowest and the highest trigram that begin with these bytes.
pub fn starting_with(prefix: [u8]) -> (Trigram, Trigram) {
  require 1 <= prefix.size <= 3

  low = at(prefix, 0)
  (low, low + [0xffff, 0xff, 0][prefix.size - 1])
}

// Wherever one to three bytes occur, even at the very end of a document, the trigram there is one
// of those that a search for them looks up.
pub proof fn is_looked_up(text: [u8], prefix: [u8], offset: Int) {
  require 1 <= prefix.size <= 3, appears_at(text, prefix, offset)
  claim starting_with(prefix).0 <= at(text, offset) <= starting_with(prefix).1
}

// Lists the positions of each trigram in a run of documents, as if they were laid end to end.
//
// A trigram's list is found in two steps, which is much quicker than a Map. Its first two bytes
// choose one of the `blocks`, and the third a slot there. Both tables count from 1, with 0 for
// none.
pub type Collector {
  block_by_pair: List<u32> = List.filled(1 << 16, 0),
  blocks: List<[u32; 256]> = [],
  lists: List<positions.Compressed> = [],
  text_size: Size = 0,
}

pub fn Collector.new() -> Collector { Collector {} }

pub fn Collector.add_document(edit self, text: [u8]) {
  for offset in 0..text.size {
    list = @list_for(at(text, offset))
    @lists[list].add(@text_size + offset)
  }

  @text_size += text.size
}

// Leaves some positions out before the next document.
pub fn Collector.skip(edit self, count: Size) { @text_size += count }

// Returns an index into `lists`, after starting the trigram's list if it has none.
fn Collector.list_for(edit self, trigram: Trigram) -> Int {
  edit block = @block_by_pair[trigram / 256]
  if block == 0 {
    @blocks.push([0; 256])
    block = u32(@blocks.size)
  }

  edit slot = @blocks[block - 1][trigram % 256]
  if slot == 0 {
    @lists.push(positions.Compressed.new())
    slot = u32(@lists.size)
  }

  slot - 1
}

// Visits the trigrams that occur, in ascending order.
pub fn Collector.each_list<E>(self, visit: fn(Trigram, positions.Compressed) fails E) {
  for pair, block in @block_by_pair {
    if block == 0 { continue }
    for third, slot in @blocks[block - 1] {
      if slot != 0 { visit(pair * 256 + third, @lists[slot - 1]) }
    }
  }
}
