// An open segment file, and the checksums on its parts. Reading changes nothing, so several cores
// can share one.
import crc
import io
import system

pub data Damaged { file: Text }

pub Damaged is Shown {
  fn text(self) -> LogLine { "{system.unquoted_line(@file)} is damaged" }
}

pub const checksum_size = 4

// Which segment a file has to be. Other indexes use the same numbers, and so does a copy of this
// one, so each segment also has a random stamp, which the manifest keeps.
pub data Identity { number: Size, stamp: u64 = no_stamp }

// Earlier releases didn't stamp their segments.
pub const no_stamp: u64 = 0

pub fn Identity.fresh(number: Size) -> Identity {
  claim result.number == number and result.stamp != no_stamp

  Identity { number, stamp: u64(Random.below(Int.max_value())) + 1 }
}

// A checksum starts from the segment's identity and a `place` that no other part of the file has.
// So a part from another place or another file doesn't pass.
pub fn seed(identity: Identity, place: Int) -> u32 {
  key = u64(identity.number).rotate_left(40) ^ identity.stamp
  mixed = (key ^ u64.wrap(place)) *% 0x9e37_79b9_7f4a_7c15
  u32(mixed >> 32)
}

// Makes a *block* of the bytes from `start` on, by adding their checksum.
pub fn end_block(edit bytes: List<u8>, start: Size, identity: Identity, place: Int) {
  bytes.put_le32(crc.crc32c(seed(identity, place), bytes[start..]))
}

type Source = file(io.File) | memory(name: Text, contents: List<u8>)

pub type SealedFile { source: Source, pub readonly identity: Identity, pub readonly size: Size }

pub fn of(take file: io.File, identity: Identity) -> SealedFile {
  size = file.size()
  SealedFile { source: :file(file), identity, size }
}

// Reads contents that came from inside the file that has this name.
pub fn in_memory(name: Str, take contents: List<u8>, identity: Identity) -> SealedFile {
  size = contents.size
  SealedFile { source: :memory(name, contents), identity, size }
}

pub fn SealedFile.damaged(self) -> Damaged {
  match @source {
    :file(file) => Damaged { file: file.name }
    :memory(name, _) => Damaged { file: name }
  }
}

// Returns the bytes from `start` up to `end`, for the caller to check. Those offsets may come from
// the file itself, so a range that it doesn't have counts as damage.
pub fn SealedFile.read_unchecked(self, start: Int, end: Int) -> List<u8> {
  var bytes = List<u8>()
  @read_unchecked_into(start, end, edit bytes, 0)
  bytes
}

// Does the same at the start of a buffer, which grows until it has `spare` more bytes than that.
pub fn SealedFile.read_unchecked_into(
  self,
  start: Int,
  end: Int,
  edit buffer: List<u8>,
  spare: Size,
) {
  if not (0 <= start <= end <= @size) { fail @damaged() }
  size = end - start
  buffer.grow_to(size + spare, 0)
  match @source {
    :memory(_, contents) => buffer[..size].copy_from(contents[start..end])
    :file(file) => {
      count = file.handle.read(start, edit buffer[..size]) catch reason { fail file.error(reason) }
      if count < size { fail @damaged() }
    }
  }
}

// Returns a block's bytes, without their checksum.
pub fn SealedFile.read_block(self, start: Int, end: Int, place: Int) -> List<u8> {
  var bytes = List<u8>()
  @read_block_into(start, end, place, edit bytes)
  bytes
}

pub fn SealedFile.read_block_into(self, start: Int, end: Int, place: Int, edit bytes: List<u8>) {
  @read_unchecked_into(start, end, edit bytes, 0)
  size = Size.of(end - start - checksum_size) else fail @damaged()
  if bytes.load_le32(size) != crc.crc32c(seed(@identity, place), bytes[..size]) { fail @damaged() }
  bytes.truncate(size)
}
