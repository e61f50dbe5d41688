// A record is one document in a segment. It has, in this order:
// - a mark that's made from its position and the segment's identity
// - a checksum of the sizes and the id, so that an id can be read without its text
// - the size of the id, and that of the text
// - the id and the text
// - two zeros, so that the text's last two bytes start trigrams too
// - a checksum of all of that
import crc
import masks
import ./documents
import ./places { Span, Stored }
import ./sealed_file { Identity, SealedFile, checksum_size }

const sizes_at = 2 * checksum_size
const size_bytes = 6
pub const id_at = sizes_at + 2 * size_bytes
const tail_size = 2 + checksum_size

// The CRC of any bytes that are followed by their own CRC is this. Each record's checksum also
// starts from it, so any number of records can be checked in one pass.
const residue: u32 = 0x4867_4bc7

pub fn size_of(id_size: Size, text_size: Size) -> Size { id_at + id_size + text_size + tail_size }

// Adds the record that will be at this position in this segment.
pub fn put(edit out: List<u8>, identity: Identity, position: Size, id: [u8], text: [u8]) {
  require id.size < 1 << 48, text.size < 1 << 48  // No memory holds more.

  start = out.size
  out.put_le64(0)
  out.extend(u64(id.size).le_bytes()[..size_bytes])
  out.extend(u64(text.size).le_bytes()[..size_bytes])
  out.extend(id)
  out.store_le32(start, sealed_file.seed(identity, position))
  out.store_le32(start + checksum_size, crc.crc32c(out.load_le32(start), out[start + sizes_at..]))
  out.extend(text)
  out.put_le16(0)
  out.put_le32(crc.crc32c(residue, out[start..]))
}

// Returns the sizes of the id and the text, if the record that these bytes start with fits in
// `room`.
inline fn sizes(bytes: [u8], room: Int) -> (Size, Size)? {
  if room < size_of(0, 0) { return none }
  id_size = Int(bytes.load_le64(sizes_at) & ((1 << 48) - 1))
  text_size = Int(bytes.load_le64(id_at - 8) >> 16)
  if size_of(id_size, text_size) > room { none } else { (id_size, text_size) }
}

// Returns the id of a span's first document, and the size of its text.
pub fn read_id(file: SealedFile, span: Span) -> (List<u8>, Size) {
  var bytes = file.read_unchecked(span.start, min(span.start + 128, span.stop))
  (id_size, text_size) = sizes(bytes, span.size()) else fail file.damaged()
  end = id_at + id_size
  if end > bytes.size { bytes = file.read_unchecked(span.start, span.start + end) }
  checksum = crc.crc32c(sealed_file.seed(file.identity, span.start), bytes[sizes_at..end])
  if checksum != bytes.load_le32(checksum_size) { fail file.damaged() }
  (copy bytes[id_at..end], text_size)
}

pub simd fn each_document<E>(file: SealedFile, spans: [Span], visit: fn(Stored) fails E) {
  var buffer = List<u8>()
  for span in spans {
    file.read_unchecked_into(span.start, span.stop, edit buffer, places.padding)
    if crc.crc32c(residue, buffer[..span.size()]) != residue { fail file.damaged() }

    var position = span.start
    for ordinal in span.first..span.end {
      bytes = buffer[position - span.start..]
      (id_size, text_size) = sizes(bytes, span.stop - position) else fail file.damaged()
      stored = Stored { ordinal, bytes: bytes[id_at..], id_size, text_size }
      is_in_place = bytes.load_le32(0) == sealed_file.seed(file.identity, position)
      if not (is_in_place and has_valid_id(stored)) { fail file.damaged() }
      visit(stored)
      position += size_of(id_size, text_size)
    }

    if position != span.stop { fail file.damaged() }
  }
}

// Most ids are short and plain ASCII, which takes a few vector instructions to see.
inline fn has_valid_id(stored: Stored) -> Bool {
  row = stored.bytes[..64]
  others = masks.bitmask_x64(k => row[k] -% ' ' > '~' - ' ')
  0 < stored.id_size <= others.trailing_zeros() or documents.is_valid_id(stored.id())
}
