// Where things are in a segment, in terms that suit both of its layouts. The documents are in the
// order of their ids, and one's *ordinal* is its place in that order. Each byte of their texts has
// a *position*, and those ascend from one document to the next.
import ./trigrams { Trigram }

// The documents from `first` up to `end`, which have the positions from `start` up to `stop`.
pub data Span { first: Size, end: Size, start: Size, stop: Size }

pub fn Span.size(self) -> Size { @stop - @start }

// Cuts short a span whose first or last document takes it far past this size, so that the document
// gets a span of its own. It then needn't be in memory for as long as its neighbors are.
pub inline fn Span.cut_at_large<E>(
  self,
  size: Size,
  span_of: fn(Size, Size) -> Span fails E,
) -> Span {
  if @end == @first + 1 or @size() <= 2 * size { return self }
  head = span_of(@first, @first + 1)
  if head.size() > size { head } else { span_of(@first, @end - 1) }
}

// How far a span may go to take in more documents: over a gap of less than `gap` between positions
// that are sought, until it has about this size.
pub data Reach { gap: Size = 0, size: Size = 0 }

// Returns the index of the last position for a span that has `sought[first]` and goes up to `stop`.
pub inline fn Reach.last_from(self, sought: [Size], first: Size, stop: Size) -> Size {
  var last = first
  while last + 1 < sought.size
      and sought[last + 1] < min(max(sought[last], stop) + @gap, max(sought[first] + @size, stop)) {
    last += 1
  }

  last
}

// Where one trigram's compressed positions are.
pub data ListPlace { trigram: Trigram, start: Size, end: Size }

// Some entries of the dictionary, and how many positions they have in all.
pub data Entries { lists: List<ListPlace>, count: Size }

// A lookup of so many pieces has an answer for each, unless it stopped at one that has no position.
pub spec fn answers_enough(found: [Entries], piece_count: Int) -> Bool {
  found.size == piece_count or (0 < found.size < piece_count and found[found.size - 1].count == 0)
}

// A document that was looked up by its id. `size` is its `documents.size_of`.
pub data Found { span: Span, size: Size }

// Vector code may read this far past the end of a document.
pub const padding = 128

// A document that has been read. The bytes are its id, its text and at least `padding` others.
pub data Stored { ordinal: Size, bytes: [u8], id_size: Size, text_size: Size }

pub inline fn Stored.id(self) -> [u8] { @bytes[..@id_size] }

pub inline fn Stored.text(self) -> [u8] { @bytes[@id_size..@id_size + @text_size] }

pub inline fn Stored.padded_text(self) -> [u8] { @bytes[@id_size..@id_size + @text_size + padding] }
