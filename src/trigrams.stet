// Three-byte sequences.

// The first byte is the highest, so trigrams sort as their bytes do.
pub type Trigram = Int where 0 <= it < 1 << 24

// The lowest and the highest of some trigrams.
pub type Range = (Trigram, Trigram)

pub spec fn is_within(ranges: [Range], trigram: Trigram) -> Bool {
  any range in ranges { range.0 <= trigram <= range.1 }
}

pub spec fn trigram_at(text: [u8], offset: Int) -> Trigram {
  Int(text.get(offset) else 0) * 65536
    + Int(text.get(offset + 1) else 0) * 256
    + Int(text.get(offset + 2) else 0)
}

// Returns the trigram at `offset`. Bytes past the end count as zeros, so that a document's last two
// bytes start trigrams too, and a query of one or two bytes can be found there.
pub fn at(text: [u8], offset: Int) -> Trigram {
  require 0 <= offset < text.size
  claim result == trigram_at(text, offset)

  second = text.get(offset + 1) else 0
  third = text.get(offset + 2) else 0
  Int(text[offset]) * 65536 + Int(second) * 256 + third
}

// Returns the lowest and the highest trigram that begin with these bytes.
pub fn starting_with(prefix: [u8]) -> Range {
  require 1 <= prefix.size <= 3

  low = at(prefix, 0)
  (low, low + [0xffff, 0xff, 0][prefix.size - 1])
}
