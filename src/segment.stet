// A segment is a sealed file of documents, with a list of positions for each of their trigrams. The
// documents are in the order of their ids, and one's *ordinal* is its place in that order. A
// *position* is an offset into all of their texts, laid end to end.
//
// The file begins with the size of each section, and the sections follow in the same order. Every
// number outside a position list takes 8 bytes, lowest first.
import io
import ./documents { Document, Id }
import ./gallop { first_reached }
import ./pages
import ./positions
import ./trigrams { Trigram }

// A section of starts has one more number than there are items, which is where the last one ends.
type Section =
  | id_starts
  | ids
  | text_starts
  | texts
  | dictionary    // each trigram that occurs, in ascending order
  | count_starts  // how many positions the trigrams before each one have in all
  | list_starts
  | lists  // each trigram's compressed positions

const number_size = 8
const suffix = ".segment"

fn path(folder: Path, number: Size) -> Path { "{folder}/{number}{suffix}" }

// Returns the number of the segment that has this file name, or none if it isn't a segment's.
pub fn number_in(name: Str) -> Size? {
  number = try Size.of(try (try name.strip_suffix(suffix)).parse_digits(10))
  if name == "{number}{suffix}" { number } else { none }
}

pub fn remove(folder: Path, number: Size) { io.remove(path(folder, number)) }

pub fn seal(folder: Path, number: Size, contents: [Document]) {
  require every i in 1..contents.size { contents[i - 1].id < contents[i].id }

  var collector = trigrams.Collector.new()
  for document in contents { collector.add_document(document.text) }

  var dictionary = List<Int>(), counts = List<Int>(), list_sizes = List<Int>()
  collector.each_list((trigram, list) => {
    dictionary.push(trigram)
    counts.push(list.count)
    list_sizes.push(list.bytes.size)
  })

  id_sizes = contents.map(document => document.id.size)
  text_sizes = contents.map(document => document.text.size)
  section_sizes = Section.all.map(section => match section {
    :id_starts | :text_starts => (contents.size + 1) * number_size
    :ids => id_sizes.sum()
    :texts => text_sizes.sum()
    :dictionary => dictionary.size * number_size
    :count_starts | :list_starts => (dictionary.size + 1) * number_size
    :lists => list_sizes.sum()
  })

  pages.save(path(folder, number), number, add => {
    add(encoded(section_sizes))
    for section in Section.all {
      match section {
        :id_starts => add(encoded(starts_of(id_sizes)))
        :ids => for document in contents { add(document.id) }
        :text_starts => add(encoded(starts_of(text_sizes)))
        :texts => for document in contents { add(document.text) }
        :dictionary => add(encoded(dictionary))
        :count_starts => add(encoded(starts_of(counts)))
        :list_starts => add(encoded(starts_of(list_sizes)))
        :lists => collector.each_list((_, list) => add(list.bytes))
      }
    }
  })
}

// Returns where items of these sizes start when they're laid end to end, and where the last ends.
fn starts_of(sizes: [Int]) -> List<Int> {
  var starts: List<Int> = [0]
  for i, size in sizes { starts.push(starts[i] + size) }
  starts
}

fn encoded(numbers: [Int]) -> List<u8> {
  var bytes = List<u8>()
  for number in numbers { bytes.put_le64(u64(number)) }
  bytes
}

// An open segment. Reading edits it only because it keeps a cache of pages.
pub type Segment {
  file: pages.Reader,
  section_starts: List<Int>,
  pub readonly document_count: Size,
  pub readonly position_count: Size,
  trigram_count: Size,
}

pub fn open(folder: Path, number: Size) -> Segment {
  var file = pages.open(path(folder, number), number)
  header = file.read(0, Section.all.size * number_size)
  sizes = header.load_le64s(size => Int(Size.of(size) else fail file.damaged()))
  section_starts = starts_of(sizes).map(start => header.size + start)
  document_count = Size.of(sizes[Int(Section.id_starts)] / number_size - 1) else fail file.damaged()
  position_count = sizes[Int(Section.texts)]
  trigram_count = sizes[Int(Section.dictionary)] / number_size
  Segment { file, section_starts, document_count, position_count, trigram_count }
}

fn Segment.read(edit self, section: Section, start: Int, end: Int) -> List<u8> {
  (base, limit) = (@section_starts[Int(section)], @section_starts[Int(section) + 1])
  if not (0 <= start <= end <= limit - base) { fail @file.damaged() }
  @file.read(base + start, base + end)
}

fn Segment.number(edit self, section: Section, index: Size) -> Size {
  bytes = @read(section, index * number_size, (index + 1) * number_size)
  Size.of(bytes.load_le64(0)) else fail @file.damaged()
}

fn Segment.item(edit self, starts: Section, items: Section, index: Size) -> List<u8> {
  start = @number(starts, index)
  end = @number(starts, index + 1)
  @read(items, start, end)
}

// Returns the total size of the items from `first` up to `end`.
fn Segment.total_size(edit self, starts: Section, first: Size, end: Size) -> Size {
  low = @number(starts, first)
  high = @number(starts, end)
  Size.of(high - low) else fail @file.damaged()
}

pub fn Segment.all_ordinals(self) -> List<Size> { List.filled_by(@document_count, i => i) }

pub fn Segment.id(edit self, ordinal: Size) -> Id {
  id = @item(:id_starts, :ids, ordinal).into_text() else fail @file.damaged()
  Id.of(id) else fail @file.damaged()
}

pub fn Segment.text(edit self, ordinal: Size) -> List<u8> { @item(:text_starts, :texts, ordinal) }

pub fn Segment.text_size(edit self, ordinal: Size) -> Size {
  @total_size(:text_starts, ordinal, ordinal + 1)
}

// Returns the ordinals of the documents that have one of these ids, which have to be in order.
pub fn Segment.find(edit self, ids: [Id]) -> List<Size> {
  var found = List<Size>(), ordinal: Size = 0
  count = @document_count
  for id in ids {
    ordinal = first_reached(ordinal, count, i => @item(:id_starts, :ids, i) >= id.bytes)
    if ordinal == count { break }
    if @item(:id_starts, :ids, ordinal) == id.bytes { found.push(ordinal) }
  }

  found
}

// A run of entries in the dictionary, and how many positions they have in all.
pub data Entries { first: Size, end: Size, count: Size }

// Looks up the trigrams from `low` to `high`, without reading their lists.
pub fn Segment.look_up(edit self, low: Trigram, high: Trigram) -> Entries {
  size = @trigram_count
  first = first_reached(0, size, i => @number(:dictionary, i) >= low)
  end = first_reached(first, size, i => @number(:dictionary, i) > high)
  Entries { first, end, count: @total_size(:count_starts, first, end) }
}

// Returns the positions of those trigrams, in ascending order.
pub fn Segment.positions_of(edit self, entries: Entries) -> List<Size> {
  var found = List<Size>()
  for entry in entries.first..entries.end {
    list = @item(:list_starts, :lists, entry)
    found.append(positions.decompress(list, @position_count) else fail @file.damaged())
  }

  if entries.end - entries.first > 1 { found.sort() }
  found
}

// Returns the ordinal of each document that has one of these ascending positions.
pub fn Segment.ordinals_at(edit self, places: [Size]) -> List<Size> {
  var found = List<Size>(), next: Size = 0, covered = 0
  count = @document_count
  for position in places {
    if position < covered { continue }
    ordinal = first_reached(next, count, i => @number(:text_starts, i + 1) > position)
    found.push(ordinal)
    next = ordinal + 1
    covered = @number(:text_starts, next)
  }

  found
}
