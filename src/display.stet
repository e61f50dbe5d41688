// How `explain` and `status` describe a segment.
import ./parts { Part }
import ./snapshot { Explanation }

pub fn explanation(how: Explanation, query: [u8]) -> Text {
  steps = match how.plan {
    :scan => "scan"
    :intersect(clues) => clues
      .map(clue => {
        "{quoted(query[clue.offset..].first_items(3))} at {clue.offset} ({clue.entries.count})"
      })
      .join(", ")
  }

  "segment {how.number}: {steps}; {how.candidate_count.with_noun("document", "documents")} to check"
}

// A trigram may be part of a character, so anything but plain ASCII is shown in hex.
fn quoted(bytes: [u8]) -> Text {
  shown = bytes.map(byte => match byte {
    '"' | '\\' => "\\{Char(byte)}"
    ' '..='~' => "{Char(byte)}"
    else => "\\x{Int(byte).hex(2)}"
  })

  "\"{shown.join("")}\""
}

pub fn status(part: Part) -> Text {
  masked = part.listing.masked.ordinals.count()
  "segment {part.listing.number}: {part.segment.document_count - masked} live, {masked} masked"
}
