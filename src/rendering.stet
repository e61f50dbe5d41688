// Makes what a search prints for each document.
import printf
import ./lines { Line }
import ./matching { Matcher }
import ./output { Output }
import ./piles { Item, Pile }
import ./places { Stored, padding }
import ./queries { Query }

pub type Style =
  | ids       // each matching document's id
  | lines     // the id, the line's number and the line, with tabs between, for each matching line
  | terminal  // the same, without control characters

pub type Renderer { matcher: Matcher, style: Style }

pub fn Renderer.new(query: Query, style: Style) -> Renderer {
  Renderer { matcher: Matcher.new(query), style }
}

// Says whether a document prints nothing even if it matches, since it has no line.
pub inline fn Renderer.is_blank(self, stored: Stored) -> Bool {
  stored.text_size == 0 and @style is not :ids
}

// Adds an item for the document if it matches. That's usually its output, so that several can be
// printed at once. If that's blank or there's no room for it, it's the document, with its padding.
pub inline fn Renderer.render(self, stored: Stored, edit pile: Pile) {
  (start, id_size, text) = (pile.bytes.size, stored.id_size, stored.padded_text())
  if @style is not :ids and (@is_blank(stored) or not has_room_for(stored, pile)) {
    if @matcher.is_in(text) { pile.add(stored.id(), text) }
    return
  }

  // Each style has a loop of its own, so that the choice isn't made again for every line.
  source = Source { bytes: stored.bytes, id_size, text }
  edit out = pile.bytes
  match @style {
    :lines => @matcher.each_line(text, line => add_line(edit out, source, line, :lines))
    :terminal => @matcher.each_line(text, line => add_line(edit out, source, line, :terminal))
    :ids => if @matcher.is_in(text) {
      out.extend(stored.id())
      out.push('\n')
    }
  }

  size = out.size - start
  if size > 0 {
    pile.items.push(Item { start, id_size, text_size: size - id_size, kind: :output })
  }
}

// Output can be many times the size of its document. If it could take a job's pile past this, it's
// made as it's printed.
const max_rendered_size = 16 << 20

// At worst, each byte of a text is a line. This allows for its two tabs, its line feed and a number
// of up to nine digits.
const line_overhead = 12

inline fn has_room_for(stored: Stored, pile: Pile) -> Bool {
  i128(stored.text_size) * (stored.id_size + line_overhead) <= max_rendered_size - pile.bytes.size
}

// Returns how many lines are printed for an item that `render` added.
pub fn Renderer.line_count_of(self, pile: Pile, item: Item) -> Size {
  if item.kind is :output { return pile.text(item).count(byte => byte == '\n') }

  var count = 0
  @matcher.each_line(pile.text(item), _ => { count += 1 })
  count
}

// Prints some neighboring items that `render` added.
pub inline fn Renderer.print(self, pile: Pile, items: [Item], edit output: Output) {
  var rest = items
  while rest.find_where(item => item.kind is :document) is some(at) {
    output.add(pile.bytes_of(rest[..at]))
    @print_document(pile, rest[at], edit output)
    rest = rest[at + 1..]
  }

  output.add(pile.bytes_of(rest))
}

fn Renderer.print_document(self, pile: Pile, item: Item, edit output: Output) {
  source = Source { bytes: pile.bytes[item.start..], id_size: item.id_size, text: pile.text(item) }
  @matcher.each_line(source.text, line => {
    output.add_with((edit out) => add_line(edit out, source, line, @style))
  })
}

// A document that lines are copied from. `bytes` begin with its id, and they and `text` both go on
// into its padding.
type Source { bytes: [u8], id_size: Size, text: [u8] }

const usual_id_size = 32

inline fn add_line(edit out: List<u8>, source: Source, line: Line, style: Style) {
  add_padded(edit out, source.bytes, source.id_size, usual_id_size)
  if line.number < labels.size {
    label = labels[line.number]
    add_padded(edit out, label.le_bytes(), Int(label >> 56), 8)
  } else {
    out.push('\t')
    out.extend_number(line.number, 10)
    out.push('\t')
  }

  if style is :terminal {
    out.extend(harmless(source.text[line.start..line.end]))
  } else {
    add_padded(edit out, source.text[line.start..], line.end - line.start, padding)
  }

  out.push('\n')
}

// Each line's number between tabs, with the size of that in the top byte.
const labels: List<u64> = List.filled_by(1000, number => {
  label = "\t{number}\t"
  label.bytes.load_le64_padded() | (u64(label.size) << 56)
})

// Adds the first `size` bytes. There are at least `usual`, and a fixed number is quicker to copy.
inline fn add_padded(edit out: List<u8>, bytes: [u8], size: Size, usual: Size) {
  if size > usual { return out.extend(bytes[..size]) }
  end = out.size + size
  out.extend(bytes[..usual])
  out.truncate(end)
}

// Other people wrote the documents, so their escape sequences mustn't reach a terminal.
fn harmless(line: [u8]) -> Text {
  text = (line.strip_suffix("\r") else line).utf8_lossy()
  text.split('\t').map(part => printf.replace_control_chars(part)).join("\t")
}
