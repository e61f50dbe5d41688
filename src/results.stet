// Prints what a search finds. The cores that read the documents also make their lines of output.
import cores
import io
import printf
import ./line_budget { LineBudget }
import ./line_scan { Pattern }
import ./lines { Line }
import ./piles { Item, Pile }
import ./places { Stored, padding }
import ./queries { Query }
import ./scopes { Scope }
import ./snapshot { Snapshot }

pub type Style =
  | ids       // each matching document's id
  | lines     // the id, the line's number and the line, with tabs between, for each matching line
  | terminal  // the same, without control characters

// A search of this cost is likely to print so much that whatever reads it needs a core of its own.
const crowded_cost = 200 << 20

// How many documents or lines a page may show.
pub type Limit { count: Int } where count >= 1

pub Limit is Shown {
  fn text(self) -> Text { "{@count}" }
}

pub Limit is FromText {
  misfit = "must be a whole number of at least 1"

  fn read(text: Str) -> Limit? {
    if text.is_empty() or not text.bytes.all(byte => byte.is_digit()) { return none }

    // No index has so many of either that a number which is too large for an Int could matter.
    count = text.to_int() else Int.max_value()
    if count >= 1 { Limit { count } } else { none }
  }
}

// A page ends at whichever limit it reaches first. With neither, it's the whole search.
pub data PageSize { documents: Limit?, lines: Limit? }

// Stops a search once it has printed all that it may.
type PageIsFull {}

// Returns whether any document matched.
pub fn print(index: Snapshot, typed: Query, scope: Scope, style: Style, size: PageSize) -> Bool {
  // No document from outside the scope is made into output, whatever narrowing keeps.
  claim before render_either_way(stored, _, _, _, _) {
    scope.is_everything() or scope.takes_in(stored.id())
  }

  var narrowed = index.narrow(typed, scope)
  if narrowed.cost() > crowded_cost { cores.at_most(max(cores.count() - 1, 2)) }

  // To ignore case, the query is looked for in lowercase, in a lowercase copy of each text.
  lowered = typed.bytes.lower_ascii()
  query = if typed.ignores_case { Query { ..typed, bytes: lowered } } else { typed }
  pattern = if style is :lines { Pattern.of(query.bytes) } else { none }

  // Narrowing may keep some documents from outside the scope, if they're next to ones inside it.
  is_everything = scope.is_everything()

  // An empty document has no line, and so no id for the next page to go on from.
  skips_empty = (size.documents is not none or size.lines is not none) and style is not :ids
  var output = narrowed.advance(
    index.parts,
    Int.max_value(),
    Output {
      room: size.documents?.count else Int.max_value(),
      line_budget: size.lines.map(limit => LineBudget.new(limit.count)),
    },
    (stored, edit pile) => {
      if skips_empty and stored.text_size == 0 { return }
      if is_everything or scope.has(stored.id()) {
        render_either_way(stored, query, pattern, style, edit pile)
      }
    },
    (edit so_far, pile, items) => so_far.add_items(pile, items, query, style),
  ) catch PageIsFull(_) {
    return true
  }

  output.flush()
  output.has_match
}

// Output can be many times the size of its document. If it could take a job's pile past this, it's
// made as it's printed.
const max_rendered_size = 16 << 20

inline fn has_room_for(stored: Stored, pile: Pile) -> Bool {
  i128(stored.text_size) * (stored.id_size + 12) <= max_rendered_size - pile.bytes.size
}

// Only the style `lines` may have a pattern.
inline fn render_either_way(
  stored: Stored,
  query: Query,
  pattern: Pattern?,
  style: Style,
  edit pile: Pile,
) {
  padded = stored.padded_text()
  lowered = if query.ignores_case { padded.lower_ascii() } else { [] }
  searched = if query.ignores_case { lowered[..] } else { padded }
  if pattern is some(quick) and has_room_for(stored, pile) {
    render_quickly(stored, searched, quick, edit pile)
  } else {
    render(stored, searched[..stored.text_size], query.bytes, style, edit pile)
  }
}

// Adds an item for the document if `searched` matches, which is its text or a lowercase copy. The
// item is its output, so that of several can be written at once. But it's the document itself, with
// padding, if there's no room for that, or if it has no line to start with its id.
fn render(stored: Stored, searched: [u8], query: [u8], style: Style, edit pile: Pile) {
  (id, text) = (stored.id(), stored.text())
  if not searched.contains(query) { return }

  start = pile.bytes.size
  if style is :ids {
    pile.bytes.extend(id)
    pile.bytes.push('\n')
  } else if has_room_for(stored, pile) and not text.is_empty() {
    for line in lines.matching(searched, query) { add_line(edit pile.bytes, id, text, line, style) }
  } else {
    return pile.add(id, stored.padded_text())
  }

  pile.items.push(Item {
    start,
    id_size: id.size,
    text_size: pile.bytes.size - start - id.size,
    kind: :output,
  })
}

// Does what `render` does with the style `lines`. Here `searched` has padding.
inline fn render_quickly(stored: Stored, searched: [u8], pattern: Pattern, edit pile: Pile) {
  (start, id_size) = (pile.bytes.size, stored.id_size)
  text = stored.bytes[id_size..]
  edit out = pile.bytes
  pattern.each_line(searched, stored.text_size, line => {
    add_padded(edit out, stored.bytes, id_size, 32)
    if line.number < labels.size {
      label = labels[line.number]
      add_padded(edit out, label.le_bytes(), Int(label >> 56), 8)
    } else {
      out.extend("\t{line.number}\t")
    }

    add_padded(edit out, text[line.start..], line.end - line.start, padding)
    out.push('\n')
  })

  size = out.size - start
  if size > 0 {
    pile.items.push(Item { start, id_size, text_size: size - id_size, kind: :output })
  }
}

// Each line's number between tabs, with the size of that in the top byte.
const labels: List<u64> = List.filled_by(1000, number => {
  label = "\t{number}\t"
  label.bytes.load_le64_padded() | (u64(label.size) << 56)
})

// Adds the first `size` bytes. There are at least `usual`, and a fixed number is quicker to copy.
inline fn add_padded(edit out: List<u8>, bytes: [u8], size: Size, usual: Size) {
  if size > usual { return out.extend(bytes[..size]) }
  end = out.size + size
  out.extend(bytes[..usual])
  out.truncate(end)
}

fn add_line(edit out: List<u8>, id: [u8], text: [u8], line: Line, style: Style) {
  out.extend(id)
  out.push('\t')
  out.extend_number(line.number, 10)
  out.push('\t')
  shown = text[line.start..line.end]
  if style is :terminal { out.extend(harmless(shown)) } else { out.extend(shown) }
  out.push('\n')
}

// Other people wrote the documents, so their escape sequences mustn't reach a terminal.
fn harmless(line: [u8]) -> Text {
  text = (line.strip_suffix("\r") else line).utf8_lossy()
  text.split('\t').map(part => printf.replace_control_chars(part)).join("\t")
}

// A pipe holds 64 KB. With smaller writes, its reader works while the next one is being made.
const write_size = 24 << 10

// `room` is for so many more documents.
type Output { room: Int, line_budget: LineBudget?, buffer: List<u8> = [], has_match: Bool = false }

inline fn Output.add_items(edit self, pile: Pile, items: [Item], query: Query, style: Style) {
  @has_match = true
  var rest = items.first_items(@room)
  if edit @line_budget is some(budget) { rest = rest[..admitted(edit budget, pile, rest, query)] }
  @room -= rest.size
  while rest.find_where(item => item.kind is :document) is some(at) {
    @add(pile.bytes_of(rest[..at]))
    @add_document(pile.id(rest[at]), pile.text(rest[at]), query, style)
    rest = rest[at + 1..]
  }

  @add(pile.bytes_of(rest))
  if @room == 0 or (@line_budget?.is_full else false) {
    @flush()
    fail PageIsFull {}
  }
}

// Returns how many of the items go on the page.
fn admitted(edit budget: LineBudget, pile: Pile, items: [Item], query: Query) -> Size {
  for at, item in items {
    if budget.is_full or not budget.admit(line_count_of(pile, item, query)) { return at }
  }

  items.size
}

// How many lines are printed for an item.
fn line_count_of(pile: Pile, item: Item, query: Query) -> Size {
  if item.kind is :output { return pile.text(item).count(byte => byte == '\n') }

  var count = 0
  each_matching_line(pile.text(item), query, _ => { count += 1 })
  count
}

fn Output.add_document(edit self, id: [u8], padded: [u8], query: Query, style: Style) {
  each_matching_line(padded, query, line => @add_line(id, padded, line, style))
}

fn each_matching_line<E>(padded: [u8], query: Query, visit: fn(Line) fails E) {
  size = padded.size - padding
  lowered = if query.ignores_case { padded.lower_ascii() } else { [] }
  searched = if query.ignores_case { lowered[..] } else { padded }
  if Pattern.of(query.bytes) is some(pattern) {
    pattern.each_line(searched, size, visit)
  } else {
    for line in lines.matching(searched[..size], query.bytes) { visit(line) }
  }
}

fn Output.add_line(edit self, id: [u8], text: [u8], line: Line, style: Style) {
  add_line(edit @buffer, id, text, line, style)
  if @buffer.size >= write_size { @flush() }
}

fn Output.add(edit self, bytes: [u8]) {
  if bytes.size < write_size / 2 {
    @buffer.extend(bytes)
    if @buffer.size >= write_size { @flush() }
  } else {
    @flush()
    part_size = bytes.size.ceil_div(bytes.size.ceil_div(write_size))
    io.with_stdout(write => for part in bytes.chunks(part_size) { write(part) })
  }
}

fn Output.flush(edit self) {
  if not @buffer.is_empty() { io.with_stdout(write => write(@buffer)) }
  @buffer.clear()
}
