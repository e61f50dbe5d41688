// Reads the files of the first layout, a part at a time. Each page ends with a checksum, so a
// reader notices damage in whatever it uses, without reading the rest.
import xxh
import ./sealed_file { Damaged, SealedFile }

const page_size = 4096
const checksum_size = 8
const payload_size = page_size - checksum_size
const max_cached_pages = 64

// The checksum covers where the page belongs too, so a page from another place doesn't pass.
fn checksum(file_number: Size, page: Int, payload: [u8]) -> u64 {
  xxh.xxh64(payload, u64(file_number).rotate_left(32) ^ u64(page))
}

// Its offsets count only the bytes that were added, and not the checksums between them.
pub type Reader { file: read SealedFile, cache: Map<Int, List<u8>> = Map() }

pub fn Reader.new(file: SealedFile) -> Reader { Reader { file } }

pub fn Reader.damaged(self) -> Damaged { @file.damaged() }

// Returns the bytes from `start` up to `end`. Those may come from the file itself, so a range that
// it doesn't have counts as damage.
pub fn Reader.read(edit self, start: Int, end: Int) -> List<u8> {
  if not (0 <= start <= end <= @file.size) { fail @damaged() }

  var bytes = List<u8>()
  bytes.reserve(end - start)
  while bytes.size < end - start {
    at = start + bytes.size
    (page, offset) = (at / payload_size, at % payload_size)
    if not @cache.has(page) { @load(page) }
    part = @cache[page].slice(offset, min(offset + end - at, payload_size)) else fail @damaged()
    bytes.extend(part)
  }

  bytes
}

fn Reader.load(edit self, page: Int) {
  size = min(page_size, @file.size - page * page_size)
  if size < checksum_size { fail @damaged() }
  var payload = @file.read_unchecked(page * page_size, page * page_size + size)
  saved_checksum = payload.load_le64(size - checksum_size)
  payload.truncate(size - checksum_size)
  if saved_checksum != checksum(@file.identity.number, page, payload) { fail @damaged() }

  if @cache.size == max_cached_pages { @cache.clear() }
  @cache[page] = payload
}
