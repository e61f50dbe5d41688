// The layout that segments are sealed in. A position is an offset in the file, which has:
// - a header block, with `magic` and the numbers of a `Layout`
// - each document's record (src/records.stet)
// - a block for each trigram, with its compressed positions
// - the three tables below (src/tables.stet)
import bitset { BitSet }
import xxh
import ./documents
import ./gallop { first_reached }
import ./places { Entries, Found, ListPlace, Reach, Span }
import ./records
import ./sealed_file { Identity, SealedFile, checksum_size }
import ./tables { Cursor, Table }
import ./trigrams { Range, Trigram }

pub data Layout {
  document_count: Size,
  position_count: Size,
  trigram_count: Size,
  lists_start: Size,
  tables_start: Size,
}

// Where each record starts, and where the last one ends.
pub fn Layout.starts(self) -> Table {
  Table { start: @tables_start, rows: @document_count + 1, width: 1 }
}

// An `id_key` for each document.
pub fn Layout.ids(self) -> Table {
  Table { start: @starts().end(), rows: @document_count, width: 1 }
}

// Each trigram's `dictionary_key`, and where its list starts. One more row has where the last ends.
pub fn Layout.dictionary(self) -> Table {
  Table { start: @ids().end(), rows: @trigram_count + 1, width: 2 }
}

// So many ordinals fit in an `id_key`.
pub const max_documents = 1 << 32

pub fn id_hash(id: [u8]) -> u64 { xxh.xxh64(id).round_down(max_documents) }

pub fn id_key(id: [u8], ordinal: Size) -> u64 {
  require ordinal < max_documents

  id_hash(id) + u64(ordinal)
}

// No memory holds a segment with so many positions.
const count_limit = 1 << 39

// `count` is how many positions the trigrams before this one have in all.
pub fn dictionary_key(trigram: Int, count: Size) -> u64 {
  require 0 <= trigram <= 1 << 24, count < count_limit

  u64(trigram) * count_limit + u64(count)
}

// A list is written before its offset is known, so its checksum has this as its place.
pub fn list_place(trigram: Trigram) -> Int { -1 - trigram }

// The first layout begins with a multiple of 8, which this isn't.
const magic = "segment2"

pub const header_size = magic.size + 5 * 8 + checksum_size

pub fn Layout.header(self, identity: Identity) -> List<u8> {
  var bytes = copy magic.bytes
  bytes.put_le64s(
    [@document_count, @position_count, @trigram_count, @lists_start, @tables_start],
    size => u64(size),
  )

  sealed_file.end_block(edit bytes, 0, identity, 0)
  bytes
}

// Returns none if the file isn't in this layout.
pub fn read(file: SealedFile) -> Layout? {
  header = file.read_unchecked(0, header_size)
  if not header.starts_with(magic) { return none }

  // Each number counts things in the file, or is an offset there.
  n = header[magic.size..header_size - checksum_size].load_le64s(size => if size <= u64(file.size) {
    Size(size)
  } else {
    fail file.damaged()
  })

  found = Layout {
    document_count: n[0],
    position_count: n[1],
    trigram_count: n[2],
    lists_start: n[3],
    tables_start: n[4],
  }

  if found.header(file.identity) != header or found.dictionary().end() != file.size {
    fail file.damaged()
  }

  found
}

fn offset_at(file: SealedFile, edit rows: Cursor, row: Int, column: Size = 0) -> Size {
  word = rows.word(row, column)
  if word > u64(file.size) { fail file.damaged() }
  Size(word)
}

fn span_of(file: SealedFile, edit starts: Cursor, first: Size, end: Size) -> Span {
  span_from(file, edit starts, first, offset_at(file, edit starts, first), end)
}

fn span_from(file: SealedFile, edit starts: Cursor, first: Size, start: Size, end: Size) -> Span {
  stop = offset_at(file, edit starts, end)
  if stop <= start or end <= first { fail file.damaged() }
  Span { first, end, start, stop }
}

// Returns the total `documents.size_of` of the documents that aren't masked.
pub fn Layout.live_size(self, file: SealedFile, masked: BitSet) -> Int {
  var starts = Cursor.new(file, @starts()), records_size = @lists_start - header_size
  for ordinal in masked.iter() {
    records_size -= span_of(file, edit starts, ordinal, ordinal + 1).size()
  }

  live_count = @document_count - masked.count()
  records_size - live_count * (records.size_of(0, 0) - documents.size_of(0, 0))
}

// The rest does the work of the `Segment` methods that have the same names.

pub fn Layout.all_spans(self, file: SealedFile, size: Size) -> List<Span> {
  var starts = Cursor.new(file, @starts()), spans = List<Span>(), first: Size = 0
  while first < @document_count {
    // Going back for a span's start would read the table's blocks again.
    start = offset_at(file, edit starts, first)
    end = min(starts.count_below(u64(start + max(size, 1))), @document_count)
    span = span_from(file, edit starts, first, start, end)
      .cut_at_large(size, (low, high) => span_of(file, edit starts, low, high))
    spans.push(span)
    first = span.end
  }

  spans
}

pub fn Layout.owners(self, file: SealedFile, sought: [Size], reach: Reach) -> List<Span> {
  var spans = List<Span>()
  var starts = Cursor.new(file, @starts()), at = sought.partition_point(p => p < header_size)
  while at < sought.size {
    end = starts.count_below(u64(sought[at] + 1))
    var span = span_of(file, edit starts, Size.of(end - 1) else fail file.damaged(), end)
    last = reach.last_from(sought, at, span.stop)
    if sought[last] >= span.stop {
      span = span_of(file, edit starts, span.first, starts.count_below(u64(sought[last] + 1)))
        .cut_at_large(reach.size, (low, high) => span_of(file, edit starts, low, high))
    }

    spans.push(span)
    if sought[last] < span.stop { at = last + 1 }
    while at < sought.size and sought[at] < span.stop { at += 1 }
  }

  spans
}

pub fn Layout.id_at(self, file: SealedFile, ordinal: Size) -> List<u8> {
  var starts = Cursor.new(file, @starts())
  take records.read_id(file, span_of(file, edit starts, ordinal, ordinal + 1)).0
}

// `hashes` has each `id_hash` of the ids once. Both are in ascending order.
pub fn Layout.find(self, file: SealedFile, ids: [[u8]], hashes: [u64]) -> List<Found> {
  var rows = Cursor.new(file, @ids()), alike = List<Size>()
  for hash in hashes {
    var row = rows.count_below(hash)
    while row < @document_count and rows.word(row).round_down(max_documents) == hash {
      alike.push(Size(rows.word(row) - hash))
      row += 1
    }
  }

  alike.sort()
  var starts = Cursor.new(file, @starts()), found = List<Found>(), at: Size = 0
  for ordinal in alike {
    span = span_of(file, edit starts, ordinal, ordinal + 1)
    (id, text_size) = records.read_id(file, span)
    at = first_reached(at, ids.size, i => ids[i] >= id[..])
    if at < ids.size and ids[at] == id {
      found.push(Found { span, size: documents.size_of(id.size, text_size) })
    }
  }

  found
}

pub fn Layout.look_up(self, file: SealedFile, pieces: [List<Range>]) -> List<Entries> {
  claim if succeeds { places.answers_enough(result, pieces.size) }

  var rows = Cursor.new(file, @dictionary()), found = List<Entries>()
  for ranges in pieces {
    var lists = List<ListPlace>(), count: Size = 0
    for (low, high) in ranges {
      var row = rows.count_below(dictionary_key(low, 0))
      before = rows.word(row) % count_limit
      while rows.word(row) < dictionary_key(high + 1, 0) {
        trigram = Int(rows.word(row) / count_limit)
        start = offset_at(file, edit rows, row, 1)
        row += 1
        lists.push(ListPlace { trigram, start, end: offset_at(file, edit rows, row, 1) })
      }

      count += Size.of(Int(rows.word(row) % count_limit) - Int(before)) else fail file.damaged()
    }

    found.push(Entries { lists, count })
    if count == 0 { break }
  }

  found
}
