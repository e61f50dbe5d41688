// Narrows a search to the documents of one segment that may match. It may keep some that don't, but
// must never drop one that does.
import bitset { BitSet }
import ./places { Entries, Span }
import ./positions
import ./rarest
import ./segment { Segment }
import ./sweep
import ./trigrams

// Where a trigram has to be, counting from the start of a match.
pub data Clue { offset: Size, entries: Entries }

pub type Plan =
  | scan                          // every document is a candidate
  | intersect(clues: List<Clue>)  // the rarest comes first

pub fn plan(sealed: Segment, query: [u8]) -> Plan {
  if query.is_empty() { return :scan }

  clues = rarest_clues(sealed, query)
  if is_too_common(clues[0].entries.count, sealed.position_count) {
    :scan
  } else {
    :intersect(clues)
  }
}

// Such a list would take more time and memory than the text that it stands for.
fn is_too_common(count: Size, position_count: Size) -> Bool { count > 1000 + position_count / 16 }

// A query of one or two bytes has a single clue, which is all the trigrams that begin with it.
fn rarest_clues(sealed: Segment, query: [u8]) -> List<Clue> {
  entries = sealed.look_up(
    List.filled_by(
      max(query.size - 2, 1),
      offset => trigrams.starting_with(query[offset..].first_items(3)),
    )
  )

  rarest.choose(entries.map(entry => entry.count))
    .map(piece => Clue { offset: piece.offset, entries: entries[piece.offset] })
}

// Returns where a match may start, in ascending order.
fn starts_from(sealed: Segment, clues: [Clue]) -> List<Size> {
  var starts = positions.starts_for(sealed.positions_of(clues[0].entries), clues[0].offset)
  for clue in clues[1..] {
    if starts.is_empty() { break }
    starts = positions.intersect(starts, sealed.positions_of(clue.entries), clue.offset)
  }

  starts
}

// Returns the ordinals of the documents that survive, in ascending order.
pub fn candidates(sealed: Segment, chosen: Plan) -> List<Size> {
  :intersect(clues) = chosen else return List.filled_by(sealed.document_count, i => i)
  var ordinals = List<Size>()
  sealed.each_owner(starts_from(sealed, clues), span => ordinals.push(span.first))
  ordinals
}

// Returns spans of up to about this size, which have all of the live documents that survive. They
// take in other documents wherever that's quicker than skipping them.
pub fn spans(sealed: Segment, chosen: Plan, masked: BitSet, size: Size) -> List<Span> {
  :intersect(clues) = chosen else return sealed.all_spans(size)
    .filter(span => masked.count_in(span.first, span.end) < span.end - span.first)

  var found = List<Span>()
  sealed.each_owner(starts_from(sealed, clues), span => {
    if masked.has(span.first) { return }
    if edit found.last() is some(last)
        and span.start - last.stop < sweep.read_cost
        and last.size() < size {
      (last.end, last.stop) = (span.end, span.stop)
    } else {
      found.push(span)
    }
  })

  found
}

// About how long `spans` takes, in the units of `sweep.read_cost`.
pub fn Plan.cost(self) -> Int {
  match self {
    :scan => 0
    :intersect(clues) => clues.sum(clue => clue.entries.count) * 12
  }
}
