// A record is one document in a segment. It has, in this order:
// - a checksum of the sizes and the id, so that an id can be read without its text
// - a checksum of the sizes, the id and the text
// - the size of the id, and that of the text
// - the id and the text
// - two zeros, so that the text's last two bytes start trigrams too
import crc
import ./documents
import ./places { Span, Stored }
import ./sealed_file { SealedFile, checksum_size }

const sizes_at = 2 * checksum_size
const size_bytes = 6
pub const id_at = sizes_at + 2 * size_bytes
const zeros = 2

pub fn size_of(id_size: Size, text_size: Size) -> Size { id_at + id_size + text_size + zeros }

// Adds the record that will be at this position in the segment that has this number.
pub fn put(edit out: List<u8>, number: Size, position: Size, id: [u8], text: [u8]) {
  require id.size < 1 << 48, text.size < 1 << 48  // No memory holds more.

  start = out.size
  out.put_le64(0)
  out.extend(u64(id.size).le_bytes()[..size_bytes])
  out.extend(u64(text.size).le_bytes()[..size_bytes])
  out.extend(id)
  of_id = crc.crc32c(sealed_file.seed(number, position), out[start + sizes_at..])
  out.extend(text)
  out.put_le16(0)
  out.store_le32(start, of_id)
  out.store_le32(start + checksum_size, crc.crc32c(of_id, text))
}

// Returns the sizes of the id and the text, if the record that these bytes start with fits in
// `room`.
inline fn sizes(bytes: [u8], room: Int) -> (Size, Size)? {
  if room < size_of(0, 0) { return none }
  id_size = Int(bytes.load_le64(sizes_at) & ((1 << 48) - 1))
  text_size = Int(bytes.load_le64(id_at - 8) >> 16)
  if size_of(id_size, text_size) > room { none } else { (id_size, text_size) }
}

// Returns the id of a span's first document, and the size of its text.
pub fn read_id(file: SealedFile, span: Span) -> (List<u8>, Size) {
  var bytes = file.read_unchecked(span.start, min(span.start + 128, span.stop))
  (id_size, text_size) = sizes(bytes, span.size()) else fail file.damaged()
  end = id_at + id_size
  if end > bytes.size { bytes = file.read_unchecked(span.start, span.start + end) }
  checksum = crc.crc32c(sealed_file.seed(file.number, span.start), bytes[sizes_at..end])
  if checksum != bytes.load_le32(0) { fail file.damaged() }
  (copy bytes[id_at..end], text_size)
}

pub fn each_document<E>(file: SealedFile, spans: [Span], visit: fn(Stored) fails E) {
  var buffer = List<u8>()
  for span in spans {
    file.read_unchecked_into(span.start, span.stop, edit buffer, places.padding)
    var position = span.start
    for ordinal in span.first..span.end {
      bytes = buffer[position - span.start..]
      (id_size, text_size) = sizes(bytes, span.stop - position) else fail file.damaged()
      checked = bytes[sizes_at..id_at + id_size + text_size]
      checksum = crc.crc32c(sealed_file.seed(file.number, position), checked)
      if checksum != bytes.load_le32(checksum_size) { fail file.damaged() }

      stored = Stored { ordinal, bytes: bytes[id_at..], id_size, text_size }
      if not documents.is_valid_id(stored.id()) { fail file.damaged() }
      visit(stored)
      position += size_of(id_size, text_size)
    }

    if position != span.stop { fail file.damaged() }
  }
}
