// Checks a document's text against a query, by the quick scan if the query suits it, and otherwise
// by the plain one. Each text has to be followed by `padding` other bytes.
import ./line_scan { Pattern }
import ./lines { Line }
import ./places { padding }
import ./queries { Query }

// To ignore case, the query is looked for in lowercase, in a lowercase copy of each text.
pub type Matcher { sought: List<u8>, ignores_case: Bool, quick: Pattern? }

pub fn Matcher.new(query: Query) -> Matcher {
  sought = if query.ignores_case { query.bytes.lower_ascii() } else { copy query.bytes }
  quick = Pattern.of(sought)
  Matcher { sought, ignores_case: query.ignores_case, quick }
}

pub inline fn Matcher.is_in(self, padded: [u8]) -> Bool {
  @in_its_case(padded, searched => searched[..padded.size - padding].contains(@sought))
}

// Visits each line that holds a byte of a match, in order.
pub inline fn Matcher.each_line<E>(self, padded: [u8], visit: fn(Line) fails E) {
  size = padded.size - padding
  @in_its_case(padded, searched => if @quick is some(pattern) {
    pattern.each_line(searched, size, visit)
  } else {
    for line in lines.matching(searched[..size], @sought) { visit(line) }
  })
}

inline fn Matcher.in_its_case<R: Owned, E>(self, text: [u8], search: fn([u8]) -> R fails E) -> R {
  lowered = if @ignores_case { text.lower_ascii() } else { [] }
  search(if @ignores_case { lowered[..] } else { text })
}
