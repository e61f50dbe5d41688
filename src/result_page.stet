// Decides where a page of results ends. The next page goes on after its last id, so that has to be
// between two documents, or the rest of one's lines would be on no page.

// How many documents or lines a page may show.
pub type Limit { count: Int } where count >= 1

pub Limit is Shown {
  fn text(self) -> Text { "{@count}" }
}

pub Limit is FromText {
  misfit = "must be a whole number of at least 1"

  fn read(text: Str) -> Limit? {
    if text.is_empty() or not text.bytes.all(byte => byte.is_digit()) { return none }

    // No index has so many of either that a number which is too large for an Int could matter.
    count = text.to_int() else Int.max_value()
    if count >= 1 { Limit { count } } else { none }
  }
}

// A page ends at whichever limit it reaches first. With neither, it's the whole search.
pub data PageSize { documents: Limit?, lines: Limit? }

fn PageSize.max_documents(self) -> Int { @documents?.count else Int.max_value() }

fn PageSize.max_lines(self) -> Int { @lines?.count else Int.max_value() }

// Says whether a document that prints nothing counts as a match. On a page that can fill up it
// doesn't, since it shows no id for the next page to go on from.
pub fn PageSize.takes_blanks(self) -> Bool { @documents is none and @lines is none }

pub type Page {
  size: PageSize,
  pub readonly documents: Int = 0,
  lines: Int = 0,  // only counted if they're limited
  pub readonly is_full: Bool = false,
}
  // No page has too many documents, and only a page of one document can have too many lines.
  claim 0 <= @documents <= @size.max_documents()
  claim @lines <= @size.max_lines() or @documents == 1

  // A page is never full with nothing on it, which would pass for the end of the results.
  claim if @is_full {
    @documents > 0
  } else {
    @documents < @size.max_documents() and @lines < @size.max_lines()
  }

pub fn Page.new(size: PageSize) -> Page {
  claim result.size == size and result.lines == 0 and result.documents == 0

  Page { size }
}

// Returns how many of the next `count` documents go on the page. Counting one's lines can be slow,
// so `line_count_of` is only asked about those that may go on a page that's sized by its lines.
pub fn Page.admit_first(edit self, count: Size, line_count_of: fn(Size) -> Size) -> Size {
  if @size.lines is none { return @admit_uncounted(count) }

  for at in 0..count {
    if @is_full or not @admit(line_count_of(at)) { return at }
  }

  count
}

fn Page.admit_uncounted(edit self, count: Size) -> Size {
  if @is_full { return 0 }
  admitted = min(count, @size.max_documents() - @documents)
  @documents += admitted
  @is_full = @documents == @size.max_documents()
  admitted
}

// Returns whether the next document goes on the page, with all of its lines.
fn Page.admit(edit self, line_count: Size) -> Bool {
  claim result
    == (not old @is_full and (old @documents == 0 or old @lines + line_count <= @size.max_lines()))
  claim @lines == old @lines + if result { line_count } else { 0 }
  claim @documents == old @documents + Int(result) and @size == old @size

  // Once one has been left out, so are all the rest, or the next page would start beyond it.
  claim @is_full
    == (not result or @lines >= @size.max_lines() or @documents == @size.max_documents())

  if @is_full or (@documents > 0 and @lines + line_count > @size.max_lines()) {
    @is_full = true
    return false
  }

  @lines += line_count
  @documents += 1
  @is_full = @lines >= @size.max_lines() or @documents == @size.max_documents()
  true
}
