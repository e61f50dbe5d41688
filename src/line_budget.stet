// Decides where a page that's sized by its lines ends. The next page goes on after its last id, so
// that has to be between two documents, or the rest of one's lines would be on no page.

pub type LineBudget {
  pub readonly max_lines: Int,
  pub readonly lines: Int = 0,
  pub readonly documents: Int = 0,
  pub readonly is_full: Bool = false,
}
  // Only a page of one document can be too long.
  claim @lines <= @max_lines or @documents == 1

  // A page is never full with nothing on it, which would pass for the end of the results.
  claim if @is_full { @documents > 0 } else { @documents >= 0 and @lines < @max_lines }

pub fn LineBudget.new(max_lines: Int) -> LineBudget {
  require max_lines >= 1
  claim result.max_lines == max_lines and result.lines == 0 and result.documents == 0

  LineBudget { max_lines }
}

// Returns whether the next document goes on the page, with all of its lines.
pub fn LineBudget.admit(edit self, line_count: Size) -> Bool {
  claim result
    == (not old @is_full and (old @documents == 0 or old @lines + line_count <= @max_lines))
  claim @lines == old @lines + if result { line_count } else { 0 }
  claim @documents == old @documents + Int(result) and @max_lines == old @max_lines

  // Once one has been left out, so are all the rest, or the next page would start beyond it.
  claim @is_full == (not result or @lines >= @max_lines)

  if @is_full or (@documents > 0 and @lines + line_count > @max_lines) {
    @is_full = true
    return false
  }

  @lines += line_count
  @documents += 1
  @is_full = @lines >= @max_lines
  true
}
