// How results are printed.
import io
import printf
import ./documents { Id }
import ./lines
import ./snapshot { Explanation, Part }

// Prints the id, the line's number and the line, with tabs between, for each line that matches.
pub fn matches(id: Id, text: [u8], query: [u8], is_terminal: Bool, print: fn([u8]) fails io.Error) {
  for line in lines.matching(text, query) {
    shown = text[line.start..line.end]
    print("{id}\t{line.number}\t")
    if is_terminal { print(harmless(shown)) } else { print(shown) }
    print("\n")
  }
}

// Other people wrote the documents, so their escape sequences mustn't reach a terminal.
fn harmless(line: [u8]) -> Text {
  text = (line.strip_suffix("\r") else line).utf8_lossy()
  text.split('\t').map(part => printf.replace_control_chars(part)).join("\t")
}

pub fn explanation(how: Explanation, query: [u8]) -> Text {
  steps = match how.plan {
    :scan => "scan"
    :intersect(clues) => clues
      .map(clue => {
        "{quoted(query[clue.offset..].first_items(3))} at {clue.offset} ({clue.entries.count})"
      })
      .join(", ")
  }

  "segment {how.number}: {steps}; {how.candidate_count.with_noun("document", "documents")} to check"
}

// A trigram may be part of a character, so anything but plain ASCII is shown in hex.
fn quoted(bytes: [u8]) -> Text {
  shown = bytes.map(byte => match byte {
    '"' | '\\' => "\\{Char(byte)}"
    ' '..='~' => "{Char(byte)}"
    else => "\\x{Int(byte).hex(2)}"
  })

  "\"{shown.join("")}\""
}

pub fn status(part: Part) -> Text {
  masked = part.listing.masked.count()
  "segment {part.listing.number}: {part.segment.document_count - masked} live, {masked} masked"
}
