import sim
import system { FakeDisk }
import ./snapshot
import ./writer

with Fs, Disk, FileInfo, FileControl = FakeDisk.new()

// Gives every line to the general decoder.
fn plain_parse(portion: [u8]) -> Parsed {
  var parsed = Parsed {}
  for line in portion.split_inclusive('\n') {
    parsed.line_count += 1
    bare = line.strip_suffix("\r\n") else line.strip_suffix("\n") else line
    decode(edit parsed.pile, bare) catch e {
      parsed.problem = "{e}"
      break
    }
  }

  parsed
}

const usual_lines: List<Text> = [
  `{"op":"put","id":"repo7/pr/1/comment/5","text":"a line that's longer than one row is\n\tb"}`,
  ` { "text" : "é\u00e9\uD83D\ude00\u0000\"\\\/\b\f\r", "id": "\u0041é", "op": "put" } `,
  `{"op":"put","id":"a","text":""}`,
  `{"id":"a","op":"remove"}` + "\r",
]

test "the usual lines are read without the general decoder" {
  line = usual_lines[each(0..usual_lines.size)] + "\n"
  var pile = Pile {}
  expect json_lines.add_line(edit pile, line + " ".repeat(json_lines.row_size), 0) == line.size
  expect pile == plain_parse(line).pile and pile.items.size == 1
}

test "a line that's cut short or has a wrong byte reads as it does plainly" {
  line = usual_lines[each(0..usual_lines.size)].bytes
  for at in 0..line.size {
    for part in [concat([]), [0xff], [0], ['\n'], ['"'], ['\\'], [' '], ['+'], ['d'], [',']] {
      for portion in [line[..at] + part, line[..at] + part + line[at + 1..]] {
        expect parse(portion) == plain_parse(portion)
      }
    }
  }
}

fn any_string() -> Text {
  parts = List.filled_by(Sim.below(5), _ => sim.one_of([
    "a",
    "é",
    "some thirty bytes of plain text",
    `\n`,
    `\"`,
    `\\`,
    `\u003c`,
    `\ud83d`,
    `\ude00`,
    `\ud83d\ude00`,
    `\u0085`,
    "\u{7f}",
  ]))

  "\"{parts.join("")}\""
}

fn any_line() -> Text {
  var members: List<Text> = [
    `"op":` + sim.one_of([`"put"`, `"remove"`]),
    `"id": ` + any_string(),
    `"text":` + any_string(),
  ]
  members.swap(Sim.below(3), Sim.below(3))
  match Sim.below(8) {
    0 | 1 => members.truncate(2)
    2 => members.push(sim.one_of([`"id":"b"`, `"text":"c"`, `"op":"put"`, `"by":[1]`, ""]))
    else => {}
  }

  "\{{members.join(",")}}" + sim.one_of(["\n", "\n", "\r\n", "\n\n", " x\n"])
}

test "generated lines read as they do plainly" (count: u8) {
  for _ in 0..count % 32 {
    portion = any_line() + any_line()
    expect parse(copy portion.bytes) == plain_parse(portion)
  }
}

fn apply(text: Str, portion_size: Size) {
  io.save("batch", text)
  writer.change("index", (edit change) => add_to(edit change, io.reader("batch"), portion_size))
}

test "a long batch keeps its order and its lines' numbers" {
  writer.create("index", 1 << 20)
  lines = List.filled_by(
    600,
    i => "\{\"op\":\"put\",\"id\":\"{i % 7}\",\"text\":\"{i}\"}{" ".repeat(1000)}",
  )

  portion_size = each(1, 100_000)
  expect apply(lines.join("\n") + "\n\nbad", portion_size) fails BadLine { number: 602, .. }
  apply(byte_order_mark + "\n" + lines.join("\n"), portion_size)
  index = snapshot.open("index")
  for i in 593..600 { expect index.get("{i % 7}") == "{i}".into_bytes() }
}
