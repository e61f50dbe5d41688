import sim
import system { FakeDisk }
import ./fixtures { LayoutName, document, here, segment_with }
import ./model { Letter, spelled }
import ./runs
import ./sealed_file { Damaged }
import ./documents
import ./pages

with Fs, Disk, FileInfo, FileControl = FakeDisk.new()

const unstamped = Identity { number: 1 }

// Each test runs on both layouts. The documents' ids are 000, 002, 004 and so on.
fn sealed(texts: [List<u8>]) -> Segment {
  contents = List.filled_by(texts.size, i => document((2 * i).zero_pad(3), texts[i]))
  segment_with(contents, each(LayoutName.all))
}

// Returns the position of each byte of the texts, laid end to end.
fn Segment.text_positions(self, texts: [List<u8>]) -> List<Size> {
  var found = List<Size>(), next = if @sections is :first(_) { 0 } else { layout.header_size }
  for text in texts {
    start = if @sections is :first(_) { next } else { next + records.id_at + 3 }
    for i in 0..text.size { found.push(start + i) }
    next += if @sections is :first(_) { text.size } else { records.size_of(3, text.size) }
  }

  found
}

test "documents read back" (letters: List<List<Letter>>, size: u8) {
  texts = letters.first_items(500).map(text => spelled(text))
  segment = sealed(texts)
  expect segment.document_count == texts.size
  var read_back = List<(Size, Text, List<u8>)>()
  segment.each_document(segment.all_spans(size), stored => {
    read_back.push((stored.ordinal, stored.id().utf8_lossy(), copy stored.text()))
  })

  expect read_back == List.filled_by(texts.size, i => (Size(i), (2 * i).zero_pad(3), copy texts[i]))
  for i, text in texts {
    id = (2 * i).zero_pad(3)
    [found] = segment.find(Wanted.new([id.bytes])) else panic("it isn't found")
    expect found.size == documents.size_of(3, text.size)
      and segment.first_id(found.span) == id.bytes
      and segment.id_at(i) == id.bytes
  }
}

// The proofs about scopes take this as given.
test "spans come in order, and each has its first document's id" (sizes: List<u8>, size: u8) {
  texts = sizes.first_items(500).map(text_size => List.filled(text_size % 40, u8('a')))
  segment = sealed(texts)
  owners = segment.owners(segment.text_positions(texts), Reach { gap: size % 50, size })
  for spans in [segment.all_spans(size), owners] {
    for i, span in spans {
      expect span.first < span.end <= (spans.get(i + 1)?.first else texts.size)
      expect segment.first_id(span) == (2 * span.first).zero_pad(3).bytes
    }
  }
}

test "only the ids that are there are found" {
  segment = sealed(List.filled(400, []))
  ids = "0 000 001 002 0020 500 798 799".bytes.words().list()
  expect segment.find(Wanted.new(ids)).map(found => found.span.first) == [0, 1, 250, 399]
  expect segment.find(Wanted.new([])).is_empty()
}

test "a file with good checksums and a wrong layout is damaged" {
  size = each(u64(0), 16, 1 << 50, 1 << 63)
  pages.save("1.segment", 1, add => for _ in 0..8 { add(size.le_bytes()) })
  segment = open(here(), unstamped) catch Damaged(_) { return }
  expect segment.first_id(Span { first: 0, end: 1, start: 0, stop: 0 }) fails Damaged { .. }
}

test "a header with a good checksum and wrong numbers is damaged" {
  _ = segment_with([document("a", "text")])
  right = try layout.read(sealed_file.open("1.segment", unstamped))
  wrong = each(Layout { ..right, document_count: 2 }, Layout { ..right, trigram_count: 1 << 50 })
  Fs.files["1.segment"][..layout.header_size].copy_from(wrong.header(unstamped))
  expect open(here(), unstamped) fails Damaged { .. }
}

test "ids that have the same hash aren't taken for each other" {
  var seen = Map<u64, Text>(), i = 0
  while not seen.has(layout.id_key("{i}", 0)) {
    seen[layout.id_key("{i}", 0)] = "{i}"
    i += 1
  }

  segment = segment_with([document("{i}", "text")])
  twin = seen[layout.id_key("{i}", 0)]
  expect segment.find(Wanted.new([twin.bytes])).is_empty()
}

// These have one hash, and are in order. Undoing the hash function gives any number of them.
const alike_ids = """
  1CVqxMgU 4Gm653Dk 5qgaaG1J 6EZhcYCt 9T5JTMGf AspXhCxk BnChL7QP DllMSxMq IT0KbeCR KuALvLYB
  LBDNBYWJ LJofBE5S OufhIsaT QiBfBbGI SRCmUKfN T7iZ3zbQ TUpdepwc YgdlsIPM akGjKn0m btkr3ZVO
  djLDrkBW e3F3X27I e5bfc1XG k7MlB1gZ kuyDbHEB lmJ0l5k9 noYZHAvq raSO1gyV yz3guhqN zGdVrbYQ
  """

// Returns the ordinals that a segment of the stored ids finds, and how many reads that takes.
fn find_among(stored: [[u8]], sought: [[u8]]) -> (List<Size>, Int) {
  segment = segment_with(stored.map(id => document(id.utf8_lossy(), "text")))
  reads_before = Disk.read_at_yielding.calls.size
  found = segment.find(Wanted.new(sought))
  (found.map(each_found => each_found.span.first), Disk.read_at_yielding.calls.size - reads_before)
}

test "many ids that have the same hash are each read once" {
  ids = alike_ids.bytes.words().list()
  expect Set.of(ids.map(id => layout.id_hash(id))).size == 1

  (found, reads) = find_among(ids, ids)
  expect found == List.filled_by(ids.size, i => Size(i))
  expect reads == ids.size + 2  // Each of two tables has one block.
}

fn some_of(ids: [Text]) -> List<[u8]> {
  var chosen = List<[u8]>()
  for id in ids {
    if Sim.below(3) > 0 { chosen.push(id.bytes) }
  }

  chosen
}

test "whatever their hashes, ids are found with no more reads than documents" (count: u8) {
  var ids = List<Text>()
  for id in alike_ids.words().list().first_items(count) { ids.extend([copy id, "{id} unlike"]) }

  (stored, sought) = (some_of(ids), some_of(ids))
  (found, reads) = find_among(stored, sought)
  expect found == List.filled_by(stored.size, i => Size(i)).filter(i => sought.has(stored[i]))
  expect reads <= stored.size + 2
}

test "a long id and a document of several windows read back, with all of their positions" {
  set_time_limit(120s)
  id = "i".repeat(300)
  var text = List.filled(5 * runs.window_size, u8('.'))
  start = layout.header_size + records.id_at + id.size
  edge = layout.header_size + runs.window_size - start
  offsets = [0, edge - 1, edge + runs.window_size, text.size - 3]
  for at in offsets { text[at..at + 3].copy_from("abc") }

  segment = segment_with([document(id, text), document("j", "abc")])
  found = segment.positions_of(segment.look_up([[(trigram("abc"), trigram("abc"))]])[0])
  expect found.size == 5 and found[..4] == offsets.map(at => Size(start + at))
  expect segment.first_id(segment.all_spans(1)[0]) == id.bytes
  expect segment.look_up([[(0, 0xff_ffff)]])[0].count == text.size + 3
}

test "a small segment is the same in memory as in a file" (letters: List<List<Letter>>) {
  var pile = Pile {}
  for i, text in letters.first_items(20) { pile.add(i.zero_pad(2), spelled(text)) }
  _ = seal(here(), unstamped, pile, pile.items)
  expect sealing.in_memory(unstamped, pile, pile.items) == io.read("1.segment")
}

test "only the names that `name_of` makes are segments'" {
  expect number_in("12.segment") == 12
  expect number_in(each("012.segment", ".segment", "-1.segment", "12", "manifest")) is none
}

fn trigram(text: Str) -> trigrams.Trigram { trigrams.at(text, 0) }

test "a segment has the count and the positions of each trigram" {
  texts: List<List<u8>> = [copy "abcabc".bytes, [], copy "abd".bytes, copy "abc".bytes]
  segment = sealed(texts)
  at = segment.text_positions(texts)
  abc = segment.look_up([[(trigram("abc"), trigram("abc"))]])[0]
  expect abc.count == 3 and segment.positions_of(abc) == [at[0], at[3], at[9]]

  both = segment.look_up([[(trigram("aba"), trigram("abz"))]])[0]
  expect both.count == 4 and segment.positions_of(both) == [at[0], at[3], at[6], at[9]]

  apart = segment.look_up([["aaa", "abd", "cab"].map(piece => trigrams.starting_with(piece))])[0]
  expect apart.count == 2 and segment.positions_of(apart) == [at[2], at[6]]

  absent = trigram(each("aaa", "abe", "zzz"))
  nothing = segment.look_up([[(absent, absent)]])[0]
  expect nothing.count == 0 and segment.positions_of(nothing).is_empty()
}

// The proofs about narrowing take this as given.
test "a lookup has the true count, lists and positions of any piece" (
  letters: List<List<Letter>>,
  query: List<Letter>,
) {
  texts = letters.first_items(40).map(text => spelled(text.first_items(60)))
  segment = sealed(texts)
  at = segment.text_positions(texts)
  for source in texts.first_items(3).map(text => copy text.last_items(3))
      + [spelled(query.first_items(3))] {
    for size in 1..=source.size {
      piece = source[..size]
      var expected = List<Size>(), found_trigrams = Set<trigrams.Trigram>(), start = 0
      for text in texts {
        padded = text + [0, 0]
        for offset in model.occurrences(padded, piece).filter(offset => offset < text.size) {
          expected.push(at[start + offset])
          found_trigrams.add(trigrams.at(padded, offset))
        }

        start += text.size
      }

      entries = segment.look_up([[trigrams.starting_with(piece)]])[0]
      expect entries.count == expected.size and segment.positions_of(entries) == expected
      expect entries.lists.map(list => list.trigram) == found_trigrams.keys().sorted()
    }
  }
}

test "positions lead to their documents, and never to an empty one" (sizes: List<u8>, step: u8) {
  texts = sizes.first_items(500).map(size => List.filled(size % 4, u8('a')))
  segment = sealed(texts)
  var owners = List<Size>()
  for ordinal, text in texts { owners.grow_by(text.size, ordinal) }

  sought = List.filled_by(owners.size, i => Size(i)).filter(i => i % (step % 7 + 1) == 0)
  at = segment.text_positions(texts)
  ordinals = segment.owners(sought.map(i => at[i]), Reach {}).map(span => span.first)
  expect ordinals == Set.of(sought.map(i => owners[i])).keys()

  // Spans that reach further are in order, and leave none of them out.
  var reached = List<Size>()
  for span in segment.owners(sought.map(i => at[i]), Reach { gap: step, size: 100 }) {
    for ordinal in span.first..span.end { reached.push(ordinal) }
  }

  expect reached == Set.of(reached).keys().sorted() and Set.of(reached).has_all(Set.of(ordinals))
}
