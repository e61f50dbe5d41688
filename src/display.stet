// How results are printed.
import io
import printf
import ./documents { Id }
import ./lines

// Prints the id, the line's number and the line, with tabs between, for each line that matches.
pub fn matches(id: Id, text: [u8], query: [u8], is_terminal: Bool, print: fn([u8]) fails io.Error) {
  for line in lines.matching(text, query) {
    shown = text[line.start..line.end]
    print("{id}\t{line.number}\t")
    if is_terminal { print(harmless(shown)) } else { print(shown) }
    print("\n")
  }
}

// Other people wrote the documents, so their escape sequences mustn't reach a terminal.
fn harmless(line: [u8]) -> Text {
  text = (line.strip_suffix("\r") else line).utf8_lossy()
  text.split('\t').map(part => printf.replace_control_chars(part)).join("\t")
}
