// A batch is many puts and removals, with a line of JSON for each.
import cores
import io
import json { Json }
import system
import ./documents { Id }
import ./json_lines
import ./piles { Pile }
import ./writer { Change }

type Operation = put(Put) | remove(Removal)
data Put { id: Id, text: Text }
data Removal { id: Id }
Operation is Json { tag = :member("op") }

pub data BadLine { number: Int, problem: Text }

pub BadLine is Shown {
  fn text(self) -> LogLine { "line {@number}: {system.unquoted_line(@problem)}" }
}

// Reads a *portion* of some whole lines at a time, so a batch can be larger than memory.
pub fn add_to(edit change: Change, take input: io.Reader, portion_size: Size = 256 << 10) {
  var source = Source { input, portion_size }, line_count = 0
  while source.input is not none {
    change.add((edit pending, room) => {
      var total = Parsed { pile: replace(edit pending, Pile {}), line_count }
      source.allowance = room
      if source.is_at_start or room <= portion_size {
        // Starting the other cores would take longer than a short batch does.
        if source.next() is some(portion) { total.add(parse(portion)) }
      } else {
        moved = replace(edit source, Source { input: none, portion_size })
        (total, source) = cores.fold_stream(moved, Source.next, :in_order, total, parse, Parsed.add)
      }

      (pending, line_count) = (take total.pile, total.line_count)
    })
  }
}

type Source {
  input: io.Reader?,  // none once it has ended
  portion_size: Size,
  allowance: Int = 0,   // how many more bytes to give out before pausing
  rest: List<u8> = [],  // the start of a line that has been read
  is_at_start: Bool = true,
}

const byte_order_mark = "\u{feff}"

// Returns some whole lines, or none at a pause or at the end.
fn Source.next(edit self) -> List<u8>? {
  if @allowance <= 0 { return none }

  var input = try @input.take(), portion = @rest.take()
  while input.next() is some(chunk) {
    if portion.size + chunk.size >= @portion_size and chunk.find_last('\n') is some(at) {
      portion.extend(chunk[..at + 1])
      @rest.reserve(2 * @portion_size)
      @rest.extend(chunk[at + 1..])
      @input = input
      break
    }

    portion.extend(chunk)
  }

  if replace(edit @is_at_start, false) and portion.starts_with(byte_order_mark) {
    portion.remove_range(0, byte_order_mark.size)
  }

  @allowance -= portion.size
  portion
}

// What some lines ask for. If there's a problem, it's on the last line that was counted.
type Parsed { pile: Pile = Pile {}, line_count: Int = 0, problem: Text? = none }

fn Parsed.add(edit self, take next: Parsed) {
  @line_count += next.line_count
  if next.problem is some(problem) { fail BadLine { number: @line_count, problem } }
  if @pile.items.is_empty() {
    @pile = take next.pile
  } else {
    @pile.add_from(next.pile, next.pile.items)
  }
}

fn parse(take portion: List<u8>) -> Parsed {
  size = portion.size
  is_utf8 = portion.utf8() is not none
  var bytes = portion, parsed = Parsed {}, at = 0
  bytes.grow_by(1 + json_lines.row_size, '\n')
  parsed.pile.bytes.reserve(bytes.size)
  while at < size {
    parsed.line_count += 1
    if is_utf8 and json_lines.add_line(edit parsed.pile, bytes, at) is some(next) {
      at = next
      continue
    }

    (line, after) = bytes[at..size].cut('\n')
    at += line.size + 1
    bare = if after is none { line } else { line.strip_suffix("\r") else line }
    decode(edit parsed.pile, bare) catch e {
      parsed.problem = "{e}"
      break
    }
  }

  parsed
}

fn decode(edit pile: Pile, line: [u8]) {
  if line.trim().is_empty() { return }
  operation = json.decode<Operation>(line)
  if has_half_pair_in_id(line) { fail HalfPairInId {} }
  match operation {
    :put(put) => pile.add(put.id, put.text)
    :remove(removal) => pile.add_removal(removal.id)
  }
}

data HalfPairInId {}

HalfPairInId is Shown {
  fn text(self) -> LogLine { `"id": has half of a surrogate pair` }
}

data AsWritten { id: json.RawJson }
AsWritten is Json

// The decoder reads every half as U+FFFD. That suits a comment that was cut inside an emoji, but
// would make different ids the same.
fn has_half_pair_in_id(line: [u8]) -> Bool {
  json.has_lone_surrogate(line) and json.has_lone_surrogate(json.decode<AsWritten>(line).id.text())
}
