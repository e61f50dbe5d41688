// A segment is a sealed file of documents, with a list of positions for each of their trigrams. The
// documents are in the order of their ids, and one's *ordinal* is its place in that order. A
// *position* is an offset into all of their texts, laid end to end.
//
// The file begins with the size of each section, and the sections follow in the same order. Every
// number outside a position list takes 8 bytes, lowest first.
import io
import ./documents { Document }
import ./gallop { first_reached }
import ./pages
import ./places { Entries, Found, ListPlace, Span, Stored }
import ./positions
import ./sealed_file { SealedFile }
import ./trigrams { Trigram }

// A section of starts has one more number than there are items, which is where the last one ends.
type Section =
  | id_starts
  | ids
  | text_starts
  | texts
  | dictionary    // each trigram that occurs, in ascending order
  | count_starts  // how many positions the trigrams before each one have in all
  | list_starts
  | lists  // each trigram's compressed positions

const number_size = 8
const suffix = ".segment"

fn path(folder: Path, number: Size) -> Path { "{folder}/{number}{suffix}" }

// Returns the number of the segment that has this file name, or none if it isn't a segment's.
pub fn number_in(name: Str) -> Size? {
  number = try Size.of(try (try name.strip_suffix(suffix)).parse_digits(10))
  if name == "{number}{suffix}" { number } else { none }
}

pub fn remove(folder: Path, number: Size) { io.remove(path(folder, number)) }

pub fn seal(folder: Path, number: Size, contents: [Document]) {
  require every i in 1..contents.size { contents[i - 1].id < contents[i].id }

  var collector = trigrams.Collector.new()
  for document in contents { collector.add_document(document.text) }

  var dictionary = List<Int>(), counts = List<Int>(), list_sizes = List<Int>()
  collector.each_list((trigram, list) => {
    dictionary.push(trigram)
    counts.push(list.count)
    list_sizes.push(list.bytes.size)
  })

  id_sizes = contents.map(document => document.id.size)
  text_sizes = contents.map(document => document.text.size)
  section_sizes = Section.all.map(section => match section {
    :id_starts | :text_starts => (contents.size + 1) * number_size
    :ids => id_sizes.sum()
    :texts => text_sizes.sum()
    :dictionary => dictionary.size * number_size
    :count_starts | :list_starts => (dictionary.size + 1) * number_size
    :lists => list_sizes.sum()
  })

  pages.save(path(folder, number), number, add => {
    add(encoded(section_sizes))
    for section in Section.all {
      match section {
        :id_starts => add(encoded(starts_of(id_sizes)))
        :ids => for document in contents { add(document.id) }
        :text_starts => add(encoded(starts_of(text_sizes)))
        :texts => for document in contents { add(document.text) }
        :dictionary => add(encoded(dictionary))
        :count_starts => add(encoded(starts_of(counts)))
        :list_starts => add(encoded(starts_of(list_sizes)))
        :lists => collector.each_list((_, list) => add(list.bytes))
      }
    }
  })
}

// Returns where items of these sizes start when they're laid end to end, and where the last ends.
fn starts_of(sizes: [Int]) -> List<Int> {
  var starts: List<Int> = [0]
  for i, size in sizes { starts.push(starts[i] + size) }
  starts
}

fn encoded(numbers: [Int]) -> List<u8> {
  var bytes = List<u8>()
  for number in numbers { bytes.put_le64(u64(number)) }
  bytes
}

pub type Segment {
  file: SealedFile,
  section_starts: List<Int>,
  pub readonly document_count: Size,
  pub readonly position_count: Size,
  trigram_count: Size,
}

pub fn open(folder: Path, number: Size) -> Segment {
  file = sealed_file.open(path(folder, number), number)
  var reader = pages.Reader.new(file)
  header = reader.read(0, Section.all.size * number_size)
  sizes = header.load_le64s(size => Int(Size.of(size) else fail file.damaged()))
  section_starts = starts_of(sizes).map(start => header.size + start)
  document_count = Size.of(sizes[Int(Section.id_starts)] / number_size - 1) else fail file.damaged()
  position_count = sizes[Int(Section.texts)]
  trigram_count = sizes[Int(Section.dictionary)] / number_size
  Segment { file, section_starts, document_count, position_count, trigram_count }
}

// Each call has its own cache of pages, so that several cores can read one segment.
type Reader { pages: pages.Reader, section_starts: [Int] }

fn Segment.reader(self) -> Reader {
  Reader { pages: pages.Reader.new(@file), section_starts: @section_starts }
}

fn Reader.read(edit self, section: Section, start: Int, end: Int) -> List<u8> {
  (base, limit) = (@section_starts[Int(section)], @section_starts[Int(section) + 1])
  if not (0 <= start <= end <= limit - base) { fail @pages.damaged() }
  @pages.read(base + start, base + end)
}

fn Reader.number(edit self, section: Section, index: Size) -> Size {
  bytes = @read(section, index * number_size, (index + 1) * number_size)
  Size.of(bytes.load_le64(0)) else fail @pages.damaged()
}

// Returns where the items from `first` up to `end` start and end.
fn Reader.range(edit self, starts: Section, first: Size, end: Size) -> (Size, Size) {
  low = @number(starts, first)
  high = @number(starts, end)
  if high < low { fail @pages.damaged() }
  (low, high)
}

fn Reader.item(edit self, starts: Section, items: Section, index: Size) -> List<u8> {
  (start, end) = @range(starts, index, index + 1)
  @read(items, start, end)
}

fn Reader.span(edit self, first: Size, end: Size) -> Span {
  (start, stop) = @range(:text_starts, first, end)
  Span { first, end, start, stop }
}

// Returns all of the documents, in spans of about this size.
pub fn Segment.all_spans(self, size: Size) -> List<Span> {
  var reader = @reader(), spans = List<Span>(), first: Size = 0
  while first < @document_count {
    goal = reader.number(:text_starts, first) + size
    limit = min(first + 1 + size / 16, @document_count)
    end = first_reached(first + 1, limit, i => reader.number(:text_starts, i) >= goal)
    spans.push(reader.span(first, end))
    first = end
  }

  spans
}

pub fn Segment.first_id(self, span: Span) -> List<u8> {
  var reader = @reader()
  reader.item(:id_starts, :ids, span.first)
}

pub fn Segment.each_document<E>(self, spans: [Span], visit: fn(Stored) fails E) {
  var reader = @reader()
  for span in spans {
    for ordinal in span.first..span.end {
      id = reader.item(:id_starts, :ids, ordinal)
      if not documents.is_valid_id(id) { fail @file.damaged() }
      text = reader.item(:text_starts, :texts, ordinal)
      bytes = concat([id, text, [u8(0); places.padding]])
      visit(Stored { ordinal, bytes, id_size: id.size, text_size: text.size })
    }
  }
}

// Finds the documents that have one of these ids, which have to be in order.
pub fn Segment.find(self, ids: [[u8]]) -> List<Found> {
  var reader = @reader(), found = List<Found>(), ordinal: Size = 0
  for id in ids {
    ordinal = first_reached(ordinal, @document_count, i => reader.item(:id_starts, :ids, i) >= id)
    if ordinal == @document_count { break }
    if reader.item(:id_starts, :ids, ordinal) == id {
      span = reader.span(ordinal, ordinal + 1)
      found.push(Found { span, size: documents.size_of(id.size, span.size()) })
    }
  }

  found
}

// Looks up the trigrams in each range, without reading their lists. It stops after a range that has
// none, since nothing is rarer.
pub fn Segment.look_up(self, ranges: [(Trigram, Trigram)]) -> List<Entries> {
  var reader = @reader(), found = List<Entries>()
  for (low, high) in ranges {
    first = first_reached(0, @trigram_count, i => reader.number(:dictionary, i) >= low)
    end = first_reached(first, @trigram_count, i => reader.number(:dictionary, i) > high)
    var lists = List<ListPlace>()
    for entry in first..end {
      trigram = Trigram.of(reader.number(:dictionary, entry)) else fail @file.damaged()
      (list_start, list_end) = reader.range(:list_starts, entry, entry + 1)
      lists.push(ListPlace { trigram, start: list_start, end: list_end })
    }

    (before, after) = reader.range(:count_starts, first, end)
    found.push(Entries { lists, count: after - before })
    if after == before { break }
  }

  found
}

// Returns the positions of those trigrams, in ascending order.
pub fn Segment.positions_of(self, entries: Entries) -> List<Size> {
  var reader = @reader(), found = List<Size>()
  for list in entries.lists {
    bytes = reader.read(:lists, list.start, list.end)
    found.append(positions.decompress(bytes, @position_count) else fail @file.damaged())
  }

  if entries.lists.size > 1 { found.sort() }
  found
}

// Visits each document that has one of these ascending positions.
pub fn Segment.each_owner(self, sought: [Size], visit: fn(Span)) {
  var reader = @reader(), last = Span { first: 0, end: 0, start: 0, stop: 0 }
  for position in sought {
    if position < last.stop { continue }
    ordinal =
      first_reached(last.end, @document_count, i => reader.number(:text_starts, i + 1) > position)
    last = reader.span(ordinal, ordinal + 1)
    visit(last)
  }
}
