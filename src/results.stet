// Prints what a search finds. The cores that read the documents also make their lines of output.
import io
import printf
import ./lines
import ./piles { Item, Pile }
import ./places { Stored }
import ./snapshot { Snapshot }

pub type Style =
  | ids       // each matching document's id
  | lines     // the id, the line's number and the line, with tabs between, for each matching line
  | terminal  // the same, without control characters

// Returns whether any document matched.
pub fn print(index: Snapshot, query: [u8], style: Style) -> Bool {
  var narrowed = index.narrow(query)
  var output = narrowed.advance(
    index.parts,
    Int.max_value(),
    Output {},
    (stored, edit pile) => render(stored, query, style, edit pile),
    (edit so_far, pile, item) => so_far.add_item(pile, item, query, style),
  )

  output.flush()
  output.has_match
}

// Output can be many times the size of its document. If it could pass this, it's made as it's
// printed.
const max_rendered_size = 16 << 20

// What an item's text is, as its first byte says.
const rendered: u8 = 0
const whole_document: u8 = 1

// Adds an item for the document, if it matches.
fn render(stored: Stored, query: [u8], style: Style, edit pile: Pile) {
  (id, text) = (stored.id(), stored.text())
  if not text.contains(query) { return }

  start = pile.bytes.size
  pile.bytes.extend(id)
  if style is :ids {
    pile.bytes.push(rendered)
    pile.bytes.extend(id)
    pile.bytes.push('\n')
  } else if text.size > max_rendered_size / (id.size + 12) {
    pile.bytes.push(whole_document)
    pile.bytes.extend(text)
  } else {
    pile.bytes.push(rendered)
    for line in lines.matching(text, query) { add_line(edit pile.bytes, id, text, line, style) }
  }

  pile.items.push(Item { start, id_size: id.size, text_size: pile.bytes.size - start - id.size })
}

fn add_line(edit out: List<u8>, id: [u8], text: [u8], line: lines.Line, style: Style) {
  out.extend(id)
  out.push('\t')
  out.extend_number(line.number, 10)
  out.push('\t')
  shown = text[line.start..line.end]
  if style is :terminal { out.extend(harmless(shown)) } else { out.extend(shown) }
  out.push('\n')
}

// Other people wrote the documents, so their escape sequences mustn't reach a terminal.
fn harmless(line: [u8]) -> Text {
  text = (line.strip_suffix("\r") else line).utf8_lossy()
  text.split('\t').map(part => printf.replace_control_chars(part)).join("\t")
}

// A pipe holds 64 KB. With smaller writes, its reader works while the next one is being made.
const write_size = 24 << 10

type Output { buffer: List<u8> = [], has_match: Bool = false }

inline fn Output.add_item(edit self, pile: Pile, item: Item, query: [u8], style: Style) {
  @has_match = true
  text = pile.text(item)[1..]
  if pile.text(item)[0] == rendered {
    @buffer.extend(text)
    if @buffer.size >= write_size { @flush() }
    return
  }

  for line in lines.matching(text, query) {
    add_line(edit @buffer, pile.id(item), text, line, style)
    if @buffer.size >= write_size { @flush() }
  }
}

fn Output.flush(edit self) {
  io.with_stdout(write => write(@buffer))
  @buffer.clear()
}
