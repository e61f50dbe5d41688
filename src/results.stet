// Prints what a search finds. The cores that read the documents also make their lines of output.
import cores
import printf
import ./line_scan { Pattern }
import ./lines { Line }
import ./output { Output }
import ./piles { Item, Pile }
import ./places { Stored, padding }
import ./queries { Query }
import ./result_page { Page, PageSize }
import ./scopes { Scope }
import ./snapshot { Snapshot }

pub type Style =
  | ids       // each matching document's id
  | lines     // the id, the line's number and the line, with tabs between, for each matching line
  | terminal  // the same, without control characters

// A search of this cost is likely to print so much that whatever reads it needs a core of its own.
const crowded_cost = 200 << 20

// Stops a search once it has printed all that it may.
type PageIsFull {}

// Returns whether any document matched.
pub fn print(index: Snapshot, typed: Query, scope: Scope, style: Style, size: PageSize) -> Bool {
  // No document from outside the scope is made into output, whatever narrowing keeps.
  claim before render_either_way(stored, _, _, _, _) {
    scope.is_everything() or scope.takes_in(stored.id())
  }

  var narrowed = index.narrow(typed, scope)
  if narrowed.cost() > crowded_cost { cores.at_most(max(cores.count() - 1, 2)) }

  // To ignore case, the query is looked for in lowercase, in a lowercase copy of each text.
  lowered = typed.bytes.lower_ascii()
  query = if typed.ignores_case { Query { ..typed, bytes: lowered } } else { typed }
  pattern = if style is :lines { Pattern.of(query.bytes) } else { none }

  // Narrowing may keep some documents from outside the scope, if they're next to ones inside it.
  is_everything = scope.is_everything()
  skips_empty = style is not :ids and not size.takes_blanks()
  var printer = narrowed.advance(
    index.parts,
    Int.max_value(),
    Printer { page: Page.new(size) },
    (stored, edit pile) => {
      if skips_empty and stored.text_size == 0 { return }
      if is_everything or scope.has(stored.id()) {
        render_either_way(stored, query, pattern, style, edit pile)
      }
    },
    (edit so_far, pile, items) => so_far.print(pile, items, query, style),
  ) catch PageIsFull(_) {
    return true
  }

  printer.output.flush()
  printer.page.documents > 0
}

// Output can be many times the size of its document. If it could take a job's pile past this, it's
// made as it's printed.
const max_rendered_size = 16 << 20

inline fn has_room_for(stored: Stored, pile: Pile) -> Bool {
  i128(stored.text_size) * (stored.id_size + 12) <= max_rendered_size - pile.bytes.size
}

// Only the style `lines` may have a pattern.
inline fn render_either_way(
  stored: Stored,
  query: Query,
  pattern: Pattern?,
  style: Style,
  edit pile: Pile,
) {
  padded = stored.padded_text()
  lowered = if query.ignores_case { padded.lower_ascii() } else { [] }
  searched = if query.ignores_case { lowered[..] } else { padded }
  if pattern is some(quick) and has_room_for(stored, pile) {
    render_quickly(stored, searched, quick, edit pile)
  } else {
    render(stored, searched[..stored.text_size], query.bytes, style, edit pile)
  }
}

// Adds an item for the document if `searched` matches, which is its text or a lowercase copy. The
// item is its output, so that of several can be written at once. But it's the document itself, with
// padding, if there's no room for that, or if it has no line to start with its id.
fn render(stored: Stored, searched: [u8], query: [u8], style: Style, edit pile: Pile) {
  (id, text) = (stored.id(), stored.text())
  if not searched.contains(query) { return }

  start = pile.bytes.size
  if style is :ids {
    pile.bytes.extend(id)
    pile.bytes.push('\n')
  } else if has_room_for(stored, pile) and not text.is_empty() {
    for line in lines.matching(searched, query) { add_line(edit pile.bytes, id, text, line, style) }
  } else {
    return pile.add(id, stored.padded_text())
  }

  pile.items.push(Item {
    start,
    id_size: id.size,
    text_size: pile.bytes.size - start - id.size,
    kind: :output,
  })
}

// Does what `render` does with the style `lines`. Here `searched` has padding.
inline fn render_quickly(stored: Stored, searched: [u8], pattern: Pattern, edit pile: Pile) {
  (start, id_size) = (pile.bytes.size, stored.id_size)
  text = stored.bytes[id_size..]
  edit out = pile.bytes
  pattern.each_line(searched, stored.text_size, line => {
    add_padded(edit out, stored.bytes, id_size, 32)
    if line.number < labels.size {
      label = labels[line.number]
      add_padded(edit out, label.le_bytes(), Int(label >> 56), 8)
    } else {
      out.extend("\t{line.number}\t")
    }

    add_padded(edit out, text[line.start..], line.end - line.start, padding)
    out.push('\n')
  })

  size = out.size - start
  if size > 0 {
    pile.items.push(Item { start, id_size, text_size: size - id_size, kind: :output })
  }
}

// Each line's number between tabs, with the size of that in the top byte.
const labels: List<u64> = List.filled_by(1000, number => {
  label = "\t{number}\t"
  label.bytes.load_le64_padded() | (u64(label.size) << 56)
})

// Adds the first `size` bytes. There are at least `usual`, and a fixed number is quicker to copy.
inline fn add_padded(edit out: List<u8>, bytes: [u8], size: Size, usual: Size) {
  if size > usual { return out.extend(bytes[..size]) }
  end = out.size + size
  out.extend(bytes[..usual])
  out.truncate(end)
}

fn add_line(edit out: List<u8>, id: [u8], text: [u8], line: Line, style: Style) {
  out.extend(id)
  out.push('\t')
  out.extend_number(line.number, 10)
  out.push('\t')
  shown = text[line.start..line.end]
  if style is :terminal { out.extend(harmless(shown)) } else { out.extend(shown) }
  out.push('\n')
}

// Other people wrote the documents, so their escape sequences mustn't reach a terminal.
fn harmless(line: [u8]) -> Text {
  text = (line.strip_suffix("\r") else line).utf8_lossy()
  text.split('\t').map(part => printf.replace_control_chars(part)).join("\t")
}

type Printer { page: Page, output: Output = Output.new() }

// Prints as many of the items as go on the page.
inline fn Printer.print(edit self, pile: Pile, items: [Item], query: Query, style: Style) {
  admitted = @page.admit_first(items.size, at => line_count_of(pile, items[at], query))
  var rest = items[..admitted]
  while rest.find_where(item => item.kind is :document) is some(at) {
    @output.add(pile.bytes_of(rest[..at]))
    (id, padded) = (pile.id(rest[at]), pile.text(rest[at]))
    each_matching_line(padded, query, line => {
      @output.add_with((edit out) => add_line(edit out, id, padded, line, style))
    })

    rest = rest[at + 1..]
  }

  @output.add(pile.bytes_of(rest))
  if @page.is_full {
    @output.flush()
    fail PageIsFull {}
  }
}

// How many lines are printed for an item.
fn line_count_of(pile: Pile, item: Item, query: Query) -> Size {
  if item.kind is :output { return pile.text(item).count(byte => byte == '\n') }

  var count = 0
  each_matching_line(pile.text(item), query, _ => { count += 1 })
  count
}

fn each_matching_line<E>(padded: [u8], query: Query, visit: fn(Line) fails E) {
  size = padded.size - padding
  lowered = if query.ignores_case { padded.lower_ascii() } else { [] }
  searched = if query.ignores_case { lowered[..] } else { padded }
  if Pattern.of(query.bytes) is some(pattern) {
    pattern.each_line(searched, size, visit)
  } else {
    for line in lines.matching(searched[..size], query.bytes) { visit(line) }
  }
}
