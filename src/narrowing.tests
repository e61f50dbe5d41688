import system { FakeDisk }
import ./fixtures { document, segment_with }
import ./model

with Fs, Disk, FileInfo, FileControl = FakeDisk.new()

fn segment_of(texts: [Text]) -> Segment {
  segment_with(List.filled_by(texts.size, i => document(i.zero_pad(4), texts[i])))
}

// Returns the offset and count of each clue, or none for a scan.
fn clues_for(texts: [Text], query: Str, ignores_case: Bool = false) -> List<(Size, Size)>? {
  sealed = segment_of(texts)
  :intersect(clues) = plan(sealed, Query { bytes: query, ignores_case }) else return none
  clues.map(clue => (clue.offset, clue.entries.count))
}

fn survivors(texts: [Text], query: Str, ignores_case: Bool = false) -> List<Size> {
  sealed = segment_of(texts)
  chosen = plan(sealed, Query { bytes: query, ignores_case })
  candidates(sealed, chosen, Scope.everything())
}

test "each segment chooses from its own counts" {
  expect clues_for(["abcd", "abc abc"], "abcd") == [(1, 1), (0, 3)]
  expect clues_for(["abcd", "bcd bcd"], "abcd") == [(0, 1), (1, 3)]
}

test "a trigram that the segment lacks rules all of it out" {
  expect clues_for(["abc cde"], "abcde") == [(1, 0)]
  expect survivors(["abc cde"], "abcde").is_empty()
}

test "the trigrams have to be at the right distances" {
  expect survivors(["abc bcd", "bcd abc", "..abcd", "bcd", "abcd"], "abcd") == [2, 4]
}

test "a segment that's mostly the query is scanned" {
  texts: List<Text> = ["b", "a".repeat(2000)]
  expect clues_for(texts, "aaaa") is none
  expect survivors(texts, "aaaa") == [0, 1]
}

test "a short query uses the index too, even at the end of a document" {
  texts: List<Text> = ["a?", "?", "!?!", "??x", "", "none"]
  expect clues_for(texts, "?") == [(0, 5)]
  expect survivors(texts, "?") == [0, 1, 2, 3]
  expect survivors(texts, "?!") == [2]
  expect survivors(texts, "ne") == [5]
  expect clues_for(texts, "") is none
}

test "if the rarest pieces leave many survivors, others thin them out" {
  var texts: List<Text> = List.filled(100, "rarest; other")
  texts.append(List.filled(200, "st other"))
  texts.push("rarest other")
  expect (try clues_for(texts, "rarest other")).map(clue => clue.0) == [0, 1, 2, 3, 5, 7, 9]
  expect survivors(texts, "rarest other") == [300]
}

test "the counts are true in a segment whose lists are joined from many runs and shares" {
  set_time_limit(120s)
  texts =
    List.filled_by(3000, i => List.filled_by(40, j => "{(i * 40 + j) * 7919 % 100_003} ").join(""))
  sealed = segment_of(texts)
  for query in ["0 7919 1", "99999", " 100002 "] {
    :intersect(clues) = plan(sealed, Query { bytes: query }) else panic("it's scanned")
    counts = List.filled_by(query.size - 2, offset => {
      texts.sum(text => model.occurrences(text, query[offset..offset + 3]).size)
    })

    expect clues.all(clue => clue.entries.count == counts[clue.offset])
    expect clues.first_items(3).map(clue => Int(clue.entries.count)) == counts.sorted()[..3]
  }
}

// Ids of four digits, of which a prefix of three has ten.
type Number = Int where 0 <= it < 320

test "the candidates are just those in the scope, and the spans have them all" (
  numbers: List<(Number, Bool)>,
  last: Number?,
  size: u16,
) {
  sealed = segment_of(List.filled_by(300, i => if i % 3 == 0 { "rare" } else { "other" }))
  prefixes = numbers.map(((n, is_wide)) => copy n.zero_pad(4).bytes[..4 - Int(is_wide)])
  after = last.map(n => n.zero_pad(4).into_bytes()) else []
  scope = Scope.new(prefixes, after)
  for query in ["", "rare"] {
    expected = List.filled_by(300, i => Size(i)).filter(i => {
      (query == "" or i % 3 == 0) and model.is_searched(i.zero_pad(4), prefixes, after)
    })

    chosen = plan(sealed, Query { bytes: query })
    expect candidates(sealed, chosen, scope) == expected
    found = spans(sealed, chosen, scope, BitSet.new(), size % 2000)
    expect expected.all(i => found.any(span => span.first <= i < span.end))
  }
}

fn reads_for(sealed: Segment, chosen: Plan, prefixes: [Text]) -> (List<Size>, Int) {
  scope = Scope.new(prefixes.map(prefix => copy prefix.bytes), [])
  before = Disk.read_at_yielding.calls.size
  found = spans(sealed, chosen, scope, BitSet.new(), 1)
  (found.map(span => span.first), Disk.read_at_yielding.calls.size - before)
}

test "a scope takes few reads to narrow by, however many prefixes it has" {
  sealed = segment_of(List.filled_by(2000, i => if i % 500 == 7 { "rare" } else { "other" }))
  (found, reads) = reads_for(sealed, :scan, ["12"])
  expect found == List.filled_by(100, i => Size(1200 + i)) and reads < 40

  rare = plan(sealed, Query { bytes: "rare" })
  (few, rare_reads) = reads_for(sealed, rare, List.filled_by(1000, i => i.zero_pad(4)))
  expect few == [7, 507] and rare_reads < 20

  // Only the first id and the last are read, each by way of a table.
  expect reads_for(sealed, rare, ["3"]) == ([], 4)
}

test "in any case, the rarest pieces are chosen by the sums of their spellings" {
  texts: List<Text> = ["abcd bcd", "ABC aBc Abcd"]
  expect clues_for(texts, "abcd") == [(0, 1), (1, 3)]
  expect clues_for(texts, each("abcd", "ABcD"), ignores_case: true) == [(1, 3), (0, 4)]
  expect clues_for(texts, "B", ignores_case: true) == [(0, 5)]
}

test "in any case, each piece may be spelled differently, at the right distances" {
  texts: List<Text> = ["ToDo", "TOD odo", "tODO", "todx", "..todo", "to\u{4}o", "xT"]
  expect survivors(texts, "todo", ignores_case: true) == [0, 2, 4]
  expect survivors(texts, "Xt", ignores_case: true) == [6]
}
