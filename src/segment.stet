// A segment is a sealed file of documents. They're in the order of their ids, and a document's
// *ordinal* is its place in that order.
//
// The file begins with the size of each section, and the sections follow in the same order. Every
// number outside a position list takes 8 bytes, lowest first.
import ./documents { Document, Id }
import ./gallop { first_reached }
import ./pages

// A section of starts has one more number than there are items, which is where the last one ends.
type Section = id_starts | ids | text_starts | texts

const number_size = 8
const suffix = ".segment"

pub fn path(folder: Path, number: Size) -> Path { "{folder}/{number}{suffix}" }

// Returns the number of the segment that has this file name, or none if it isn't a segment's.
pub fn number_in(name: Str) -> Size? {
  number = try Size.of(try (try name.strip_suffix(suffix)).parse_digits(10))
  if name == "{number}{suffix}" { number } else { none }
}

pub fn seal(folder: Path, number: Size, contents: [Document]) {
  require every i in 1..contents.size { contents[i - 1].id < contents[i].id }

  id_starts = starts_of(contents.map(document => document.id.size))
  text_starts = starts_of(contents.map(document => document.text.size))
  sizes = Section.all.map(section => match section {
    :id_starts | :text_starts => (contents.size + 1) * number_size
    :ids => id_starts[contents.size]
    :texts => text_starts[contents.size]
  })

  pages.save(path(folder, number), number, add => {
    add(encoded(sizes))
    for section in Section.all {
      match section {
        :id_starts => add(encoded(id_starts))
        :ids => for document in contents { add(document.id) }
        :text_starts => add(encoded(text_starts))
        :texts => for document in contents { add(document.text) }
      }
    }
  })
}

// Returns where items of these sizes start when they're laid end to end, and where the last ends.
fn starts_of(sizes: [Int]) -> List<Int> {
  var starts: List<Int> = [0]
  for i, size in sizes { starts.push(starts[i] + size) }
  starts
}

fn encoded(numbers: [Int]) -> List<u8> {
  var bytes = List<u8>()
  for number in numbers { bytes.put_le64(u64(number)) }
  bytes
}

// An open segment. Reading edits it only because it keeps a cache of pages.
pub type Segment {
  file: pages.Reader,
  section_starts: List<Int>,
  pub readonly document_count: Size,
}

pub fn open(folder: Path, number: Size) -> Segment {
  var file = pages.open(path(folder, number), number)
  header = file.read(0, Section.all.size * number_size)
  sizes = header.load_le64s(size => Int(Size.of(size) else fail file.damaged()))
  section_starts = starts_of(sizes).map(start => header.size + start)
  document_count = Size.of(sizes[Int(Section.id_starts)] / number_size - 1) else fail file.damaged()
  Segment { file, section_starts, document_count }
}

fn Segment.read(edit self, section: Section, start: Int, end: Int) -> List<u8> {
  (base, limit) = (@section_starts[Int(section)], @section_starts[Int(section) + 1])
  if not (0 <= start <= end <= limit - base) { fail @file.damaged() }
  @file.read(base + start, base + end)
}

fn Segment.number(edit self, section: Section, index: Size) -> Size {
  bytes = @read(section, index * number_size, (index + 1) * number_size)
  Size.of(bytes.load_le64(0)) else fail @file.damaged()
}

fn Segment.item(edit self, starts: Section, items: Section, index: Size) -> List<u8> {
  start = @number(starts, index)
  end = @number(starts, index + 1)
  @read(items, start, end)
}

pub fn Segment.all_ordinals(self) -> List<Size> { List.filled_by(@document_count, i => i) }

pub fn Segment.id(edit self, ordinal: Size) -> Id {
  id = @item(:id_starts, :ids, ordinal).into_text() else fail @file.damaged()
  Id.of(id) else fail @file.damaged()
}

pub fn Segment.text(edit self, ordinal: Size) -> List<u8> { @item(:text_starts, :texts, ordinal) }

pub fn Segment.text_size(edit self, ordinal: Size) -> Size {
  start = @number(:text_starts, ordinal)
  end = @number(:text_starts, ordinal + 1)
  Size.of(end - start) else fail @file.damaged()
}

// Returns the ordinals of the documents that have one of these ids, which have to be in order.
pub fn Segment.find(edit self, ids: [Id]) -> List<Size> {
  var found = List<Size>(), ordinal: Size = 0
  count = @document_count
  for id in ids {
    ordinal = first_reached(ordinal, count, i => @item(:id_starts, :ids, i) >= id.bytes)
    if ordinal == count { break }
    if @item(:id_starts, :ids, ordinal) == id.bytes { found.push(ordinal) }
  }

  found
}
