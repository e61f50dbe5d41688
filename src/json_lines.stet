// Reads the usual lines of a batch quickly. Any other line is left to the general decoder, which
// also words every error.
import masks
import ./documents
import ./piles { Item, Pile }

// Text is read in rows, so the bytes have to go on for this long after their last line feed.
pub const row_size = 32

// Adds the put or the removal that's on the line at `start`, and returns where the next line
// starts. If it returns none, it has left the pile as it was. The bytes have to be UTF-8.
pub simd fn add_line(edit pile: Pile, bytes: [u8], start: Size) -> Size? {
  size = pile.bytes.size
  (item, end) = read_object(edit pile.bytes, bytes, start) else {
    pile.bytes.truncate(size)
    return none
  }

  pile.items.push(item)
  end
}

inline fn after_blanks(bytes: [u8], start: Size) -> Size {
  var at = start
  while bytes[at] is ' ' | '\t' | '\r' { at += 1 }
  at
}

// Returns the offset that follows this mark, if only blanks come before it.
inline fn after(bytes: [u8], start: Size, mark: [u8]) -> Size? {
  at = after_blanks(bytes, start)
  if bytes[at..at + mark.size] == mark { at + mark.size } else { none }
}

// The members can come in any order, but each only once.
inline fn read_object(edit out: List<u8>, bytes: [u8], start: Size) -> (Item, Size)? {
  out_start = out.size
  var is_removal: Bool? = none, id_size: Size? = none, text_size: Size? = none
  var at = try after(bytes, start, "\{")
  loop {
    size = out.size
    if is_removal is none and after(bytes, at, `"op"`) is some(name_end) {
      at = try after(bytes, name_end, ":")
      put_end = after(bytes, at, `"put"`)
      is_removal = put_end is none
      at = put_end else try after(bytes, at, `"remove"`)
    } else if id_size is none and after(bytes, at, `"id"`) is some(name_end) {
      at = try read_value(edit out, bytes, name_end)
      if not documents.is_valid_id(out[size..]) { return none }
      id_size = out.size - size
      if size > out_start { out[out_start..].rotate_left(size - out_start) }
    } else if text_size is none and after(bytes, at, `"text"`) is some(name_end) {
      at = try read_value(edit out, bytes, name_end)
      text_size = out.size - size
    } else {
      return none
    }

    at = after(bytes, at, ",") else break
  }

  at = try after(bytes, try after(bytes, at, "}"), "\n")
  if is_removal != (text_size is none) { return none }
  item = Item {
    start: out_start,
    id_size: try id_size,
    text_size: text_size else 0,
    kind: if text_size is none { :removal } else { :document },
  }

  (item, at)
}

// Adds the string that comes after a colon, and returns the offset that follows it.
inline fn read_value(edit out: List<u8>, bytes: [u8], start: Size) -> Size? {
  var at = try after(bytes, try after(bytes, start, ":"), "\"")
  loop {
    row = bytes[at..at + row_size]
    stops = masks.bitmask_x32(k => (row[k] == '"') | (row[k] == '\\') | (row[k] < ' '))
    size = out.size
    out.extend(row)
    if stops == 0 {
      at += row_size
      continue
    }

    out.truncate(size + stops.trailing_zeros())
    at += stops.trailing_zeros()
    if bytes[at] == '"' { return at + 1 }
    if bytes[at] != '\\' { return none }
    if escapes[bytes[at + 1]] != 0 {
      out.push(escapes[bytes[at + 1]])
      at += 2
    } else {
      at = try read_code_point(edit out, bytes, at)
    }
  }
}

// The byte that a backslash and each letter stand for, or 0.
const escapes: List<u8> = List.filled_by(256, letter => match u8(letter) {
  '"' | '\\' | '/' => u8(letter)
  'b' => 8
  't' => '\t'
  'n' => '\n'
  'f' => 12
  'r' => '\r'
  else => 0
})

fn read_code_point(edit out: List<u8>, bytes: [u8], start: Size) -> Size? {
  var code = try code_unit(bytes, start), end = start + 6
  if code is 0xd800..=0xdbff {
    low = try code_unit(bytes, end)
    if low is not 0xdc00..=0xdfff { return none }
    code = 0x10000 + (code - 0xd800) * 0x400 + low - 0xdc00
    end += 6
  }

  out.extend("{try Char.of(u32(code))}")
  end
}

fn code_unit(bytes: [u8], at: Size) -> Int? {
  (try bytes[at..at + 6].strip_prefix(`\u`)).parse_digits(16)
}
