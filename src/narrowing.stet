// Narrows a search to the documents of one segment that may match. It may keep some that don't, but
// must never drop one that does.
import bitset { BitSet }
import ./list_scan
import ./places { Entries, Reach, Span }
import ./rarest
import ./segment { Segment }
import ./sweep
import ./trigrams

// Where a trigram has to be, counting from the start of a match.
pub data Clue { offset: Size, entries: Entries }

pub type Plan =
  | scan                          // every document is a candidate
  | intersect(clues: List<Clue>)  // the rarest comes first

pub fn plan(sealed: Segment, query: [u8]) -> Plan {
  if query.is_empty() { return :scan }

  // A longer list would take more time than it could save. That comes sooner if there's only one
  // piece, since no other list thins it out.
  most = 1000 + sealed.position_count / (if query.size <= 3 { 256 } else { 64 })
  clues = rarest_clues(sealed, query).filter(clue => clue.entries.count <= most)
  if clues.is_empty() { :scan } else { :intersect(clues) }
}

// A query of one or two bytes has a single clue, which is all the trigrams that begin with it.
fn rarest_clues(sealed: Segment, query: [u8]) -> List<Clue> {
  entries = sealed.look_up(
    List.filled_by(
      max(query.size - 2, 1),
      offset => trigrams.starting_with(query[offset..].first_items(3)),
    )
  )

  counts = entries.map(entry => entry.count)
  var pieces = rarest.choose(counts)
  if pieces[0].count >= many_survivors { pieces.append(rarest.choose_more(counts, pieces)) }
  pieces.map(piece => Clue { offset: piece.offset, entries: entries[piece.offset] })
}

// Fewer are checked too quickly for more pieces to help.
const many_survivors = 32

// Returns where a match may start, in ascending order.
fn starts_from(sealed: Segment, clues: [Clue]) -> List<Size> {
  var starts = sealed.positions_of(clues[0].entries)
  list_scan.to_starts(edit starts, clues[0].offset)

  // A query that has several clues has one list for each, unless the first has none.
  for at in 1..clues.size {
    (clue, before) = (clues[at], starts.size)
    if clue.entries.count / rarest.max_ratio >= before { break }
    starts = sealed.intersect(starts, clue.entries.lists[0], clue.offset)

    // If a piece from elsewhere in the query rules few out, most of the survivors are matches.
    if at >= rarest.max_pieces and starts.size > before - before / 8 { break }
  }

  starts
}

// Returns the ordinals of the documents that survive, in ascending order.
pub fn candidates(sealed: Segment, chosen: Plan) -> List<Size> {
  :intersect(clues) = chosen else return List.filled_by(sealed.document_count, i => i)
  var ordinals = List<Size>()
  sealed.each_owner(starts_from(sealed, clues), Reach {}, span => ordinals.push(span.first))
  ordinals
}

// Returns spans of up to about this size, which have all of the live documents that survive. They
// take in other documents wherever that's quicker than skipping them.
pub fn spans(sealed: Segment, chosen: Plan, masked: BitSet, size: Size) -> List<Span> {
  var found = List<Span>()
  match chosen {
    :scan => found = sealed.all_spans(size)
    :intersect(clues) => {
      reach = Reach { gap: sweep.read_cost, size }
      sealed.each_owner(starts_from(sealed, clues), reach, span => found.push(span))
    }
  }

  found.retain(span => masked.count_in(span.first, span.end) < span.end - span.first)
  found
}

// About how long `spans` takes, in the units of `sweep.read_cost`.
pub fn Plan.cost(self) -> Int {
  match self {
    :scan => 0
    :intersect(clues) => clues.first_items(rarest.max_pieces).sum(clue => clue.entries.count) * 10
  }
}
