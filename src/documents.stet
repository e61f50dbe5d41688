// A document is a review comment or a patch: any bytes, under an id that the caller chooses.

// An id is printed in each line of results, so it can't hold a tab or a line break.
pub type Id = Text where is_id(it), "must be text with no control characters, and not empty"

fn is_id(text: Str) -> Bool {
  not text.is_empty() and text.chars.all(c => not c.is_unsafe_to_print())
}

// Says whether these bytes are an `Id`, without making one.
pub inline fn is_valid_id(bytes: [u8]) -> Bool {
  var others: u8 = 0
  for byte in bytes { others |= u8(byte -% ' ' > '~' - ' ') }
  (others == 0 and not bytes.is_empty()) or (bytes.utf8() is some(text) and is_id(text))
}

// About how much of a segment a document fills. Even an empty one has an entry in two tables.
// Manifests keep totals of these, so it can't change.
pub fn size_of(id_size: Size, text_size: Size) -> Size { id_size + text_size + 16 }

expect Id.of("review 12/comment:3 é") is not none
expect Id.of(each("", "a\tb", "a\n", "\u{1b}[0m")) is none

test "bytes are a valid id if they make an Id" {
  for byte in 0..256 {
    for bytes in [concat([[u8(byte)]]), concat(["a", [0xc2, u8(byte)]]), []] {
      expect is_valid_id(bytes) == (bytes.utf8() is some(text) and Id.of(text) is not none)
    }
  }
}
