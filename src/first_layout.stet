// Reads the layout that the first release sealed segments in. A position is an offset into all of
// the texts, laid end to end. The functions do the work of the `Segment` methods with the same
// names.
//
// The file is in pages (src/pages.stet). It begins with the size of each section, and the sections
// follow in the same order. Every number outside a position list takes 8 bytes, lowest first.
import bitset { BitSet }
import ./documents
import ./gallop { first_reached }
import ./pages
import ./places { Entries, Found, ListPlace, Reach, Span, Stored }
import ./sealed_file { SealedFile }
import ./trigrams { Range, Trigram }

// A section of starts has one more number than there are items, which is where the last one ends.
type Section =
  | id_starts
  | ids
  | text_starts
  | texts
  | dictionary    // each trigram that occurs, in ascending order
  | count_starts  // how many positions the trigrams before each one have in all
  | list_starts
  | lists  // each trigram's compressed positions

const number_size = 8

// Returns where items of these sizes start when they're laid end to end, and where the last ends.
fn starts_of(sizes: [Int]) -> List<Int> {
  var starts: List<Int> = [0]
  for i, size in sizes { starts.push(starts[i] + size) }
  starts
}

pub type FirstLayout {
  section_starts: List<Int>,
  pub readonly document_count: Size,
  pub readonly position_count: Size,
  trigram_count: Size,
}

pub fn read(file: SealedFile) -> FirstLayout {
  var reader = pages.Reader.new(file)
  header = reader.read(0, Section.all.size * number_size)
  sizes = header.load_le64s(size => Int(Size.of(size) else fail file.damaged()))
  section_starts = starts_of(sizes).map(start => header.size + start)
  document_count = Size.of(sizes[Int(Section.id_starts)] / number_size - 1) else fail file.damaged()
  position_count = sizes[Int(Section.texts)]
  trigram_count = sizes[Int(Section.dictionary)] / number_size
  FirstLayout { section_starts, document_count, position_count, trigram_count }
}

// Each call has its own cache of pages, so that several cores can read one segment.
type Reader { pages: pages.Reader, section_starts: [Int] }

fn FirstLayout.reader(self, file: SealedFile) -> Reader {
  Reader { pages: pages.Reader.new(file), section_starts: @section_starts }
}

fn Reader.read(edit self, section: Section, start: Int, end: Int) -> List<u8> {
  (base, limit) = (@section_starts[Int(section)], @section_starts[Int(section) + 1])
  if not (0 <= start <= end <= limit - base) { fail @pages.damaged() }
  @pages.read(base + start, base + end)
}

fn Reader.number(edit self, section: Section, index: Size) -> Size {
  bytes = @read(section, index * number_size, (index + 1) * number_size)
  Size.of(bytes.load_le64(0)) else fail @pages.damaged()
}

// Returns where the items from `first` up to `end` start and end.
fn Reader.range(edit self, starts: Section, first: Size, end: Size) -> (Size, Size) {
  low = @number(starts, first)
  high = @number(starts, end)
  if high < low { fail @pages.damaged() }
  (low, high)
}

fn Reader.item(edit self, starts: Section, items: Section, index: Size) -> List<u8> {
  (start, end) = @range(starts, index, index + 1)
  @read(items, start, end)
}

fn Reader.span(edit self, first: Size, end: Size) -> Span {
  (start, stop) = @range(:text_starts, first, end)
  Span { first, end, start, stop }
}

// The total `documents.size_of` of the documents from `first` up to `end`.
fn Reader.size_of(edit self, first: Size, end: Size) -> Int {
  (ids_start, ids_end) = @range(:id_starts, first, end)
  ids_end - ids_start + @span(first, end).size() + (end - first) * documents.size_of(0, 0)
}

// The same for all those that aren't masked.
pub fn FirstLayout.live_size(self, file: SealedFile, masked: BitSet) -> Int {
  var reader = @reader(file), size = reader.size_of(0, @document_count)
  for ordinal in masked.iter() { size -= reader.size_of(ordinal, ordinal + 1) }
  size
}

pub fn FirstLayout.all_spans(self, file: SealedFile, size: Size) -> List<Span> {
  var reader = @reader(file), spans = List<Span>(), first: Size = 0
  while first < @document_count {
    goal = reader.number(:text_starts, first) + size
    limit = min(first + 1 + size / 16, @document_count)
    end = first_reached(first + 1, limit, i => reader.number(:text_starts, i) >= goal)
    span = reader.span(first, end).cut_at_large(size, (low, high) => reader.span(low, high))
    spans.push(span)
    first = span.end
  }

  spans
}

pub fn FirstLayout.id_at(self, file: SealedFile, ordinal: Size) -> List<u8> {
  var reader = @reader(file)
  reader.item(:id_starts, :ids, ordinal)
}

pub fn FirstLayout.each_document<E>(
  self,
  file: SealedFile,
  spans: [Span],
  visit: fn(Stored) fails E,
) {
  var reader = @reader(file)
  for span in spans {
    for ordinal in span.first..span.end {
      id = reader.item(:id_starts, :ids, ordinal)
      if not documents.is_valid_id(id) { fail file.damaged() }
      text = reader.item(:text_starts, :texts, ordinal)
      bytes = concat([id, text, [u8(0); places.padding]])
      visit(Stored { ordinal, bytes, id_size: id.size, text_size: text.size })
    }
  }
}

pub fn FirstLayout.find(self, file: SealedFile, ids: [[u8]]) -> List<Found> {
  var reader = @reader(file), found = List<Found>(), ordinal: Size = 0
  for id in ids {
    ordinal = first_reached(ordinal, @document_count, i => reader.item(:id_starts, :ids, i) >= id)
    if ordinal == @document_count { break }
    if reader.item(:id_starts, :ids, ordinal) == id {
      span = reader.span(ordinal, ordinal + 1)
      found.push(Found { span, size: documents.size_of(id.size, span.size()) })
    }
  }

  found
}

pub fn FirstLayout.look_up(self, file: SealedFile, pieces: [List<Range>]) -> List<Entries> {
  claim if succeeds { places.answers_enough(result, pieces.size) }

  var reader = @reader(file), found = List<Entries>()
  for ranges in pieces {
    var lists = List<ListPlace>(), count: Size = 0
    for (low, high) in ranges {
      first = first_reached(0, @trigram_count, i => reader.number(:dictionary, i) >= low)
      end = first_reached(first, @trigram_count, i => reader.number(:dictionary, i) > high)
      for entry in first..end {
        trigram = Trigram.of(reader.number(:dictionary, entry)) else fail file.damaged()
        (list_start, list_end) = reader.range(:list_starts, entry, entry + 1)
        lists.push(ListPlace { trigram, start: list_start, end: list_end })
      }

      (before, after) = reader.range(:count_starts, first, end)
      count += after - before
    }

    found.push(Entries { lists, count })
    if count == 0 { break }
  }

  found
}

pub fn FirstLayout.read_list(self, file: SealedFile, list: ListPlace) -> List<u8> {
  var reader = @reader(file)
  reader.read(:lists, list.start, list.end)
}

pub fn FirstLayout.owners(self, file: SealedFile, sought: [Size], reach: Reach) -> List<Span> {
  var spans = List<Span>()
  var reader = @reader(file), span = Span { first: 0, end: 0, start: 0, stop: 0 }
  for at, position in sought {
    if position < span.stop { continue }
    first = reader.owner(position, span.end, @document_count)
    last = sought[reach.last_from(sought, at, reader.number(:text_starts, first + 1))]
    span = reader.span(first, reader.owner(last, first, @document_count) + 1)
      .cut_at_large(reach.size, (low, high) => reader.span(low, high))
    spans.push(span)
  }

  spans
}

fn Reader.owner(edit self, position: Size, low: Size, high: Size) -> Size {
  first_reached(low, high, i => @number(:text_starts, i + 1) > position)
}
