import system { FakeDisk }
import ./model { Letter, spelled }
import ./sealed_file { Damaged }

with Fs, Disk, FileInfo, FileControl = FakeDisk.new()

// The documents' ids are 000, 002, 004 and so on.
fn sealed(texts: [List<u8>]) -> Segment {
  contents = List.filled_by(texts.size, i => Document { id: (2 * i).zero_pad(3), text: texts[i] })
  seal(".", 1, contents)
  open(".", 1)
}

test "documents read back" (letters: List<List<Letter>>, size: u8) {
  texts = letters.first_items(500).map(text => spelled(text))
  segment = sealed(texts)
  expect segment.document_count == texts.size
  var read_back = List<(Size, Text, List<u8>)>()
  segment.each_document(segment.all_spans(size), stored => {
    read_back.push((stored.ordinal, stored.id().utf8_lossy(), copy stored.text()))
  })

  expect read_back == List.filled_by(texts.size, i => (Size(i), (2 * i).zero_pad(3), copy texts[i]))
  for i, text in texts {
    id = (2 * i).zero_pad(3)
    [found] = segment.find([id.bytes]) else panic("it isn't found")
    expect found.size == documents.size_of(3, text.size)
      and segment.first_id(found.span) == id.bytes
  }
}

test "only the ids that are there are found" {
  segment = sealed(List.filled(400, []))
  ids = "0 000 001 002 0020 500 798 799".bytes.words().list()
  expect segment.find(ids).map(found => found.span.first) == [0, 1, 250, 399]
  expect segment.find([]).is_empty()
}

test "a file with good checksums and a wrong layout is damaged" {
  size = each(u64(0), 16, 1 << 50, 1 << 63)
  pages.save(path(".", 1), 1, add => for _ in Section.all { add(size.le_bytes()) })
  segment = open(".", 1) catch Damaged(_) { return }
  expect segment.first_id(Span { first: 0, end: 1, start: 0, stop: 0 }) fails Damaged { .. }
}

test "only the names that `path` makes are segments'" {
  expect number_in("12.segment") == 12
  expect number_in(each("012.segment", ".segment", "-1.segment", "12", "manifest")) is none
}

fn trigram(text: Str) -> Trigram { trigrams.at(text, 0) }

test "a segment has the count and the positions of each trigram" {
  segment = sealed([copy "abcabc".bytes, [], copy "abd".bytes, copy "abc".bytes])
  abc = segment.look_up([(trigram("abc"), trigram("abc"))])[0]
  expect abc.count == 3 and segment.positions_of(abc) == [0, 3, 9]

  both = segment.look_up([(trigram("aba"), trigram("abz"))])[0]
  expect both.count == 4 and segment.positions_of(both) == [0, 3, 6, 9]

  absent = trigram(each("aaa", "abe", "zzz"))
  nothing = segment.look_up([(absent, absent)])[0]
  expect nothing.count == 0 and segment.positions_of(nothing).is_empty()
}

test "positions lead to their documents, and never to an empty one" (sizes: List<u8>, step: u8) {
  texts = sizes.first_items(500).map(size => List.filled(size % 4, u8('a')))
  segment = sealed(texts)
  var owners = List<Size>()
  for ordinal, text in texts { owners.grow_by(text.size, ordinal) }

  sought = List.filled_by(owners.size, i => Size(i)).filter(i => i % (step % 7 + 1) == 0)
  var ordinals = List<Size>()
  segment.each_owner(sought, span => ordinals.push(span.first))
  expect ordinals == Set.of(sought.map(i => owners[i])).keys()
}
