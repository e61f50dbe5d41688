// Narrows a search to the documents of one segment that may match. It may keep some that don't, but
// must never drop one that does.
import ./positions
import ./rarest
import ./segment { Entries, Segment }
import ./trigrams

// Where a trigram has to be, counting from the start of a match.
pub data Clue { offset: Size, entries: Entries }

pub type Plan =
  | scan                          // every document is a candidate
  | intersect(clues: List<Clue>)  // the rarest comes first

pub fn plan(edit sealed: Segment, query: [u8]) -> Plan {
  if query.is_empty() { return :scan }

  clues = rarest_clues(edit sealed, query)
  if is_too_common(clues[0].entries.count, sealed.position_count) {
    :scan
  } else {
    :intersect(clues)
  }
}

// Such a list would take more time and memory than the text that it stands for.
fn is_too_common(count: Size, position_count: Size) -> Bool { count > 1000 + position_count / 16 }

// A query of one or two bytes has a single clue, which is all the trigrams that begin with it.
fn rarest_clues(edit sealed: Segment, query: [u8]) -> List<Clue> {
  var entries = List<Entries>()
  for offset in 0..max(query.size - 2, 1) {
    (low, high) = trigrams.starting_with(query[offset..].first_items(3))
    entries.push(sealed.look_up(low, high))
    if entries[offset].count == 0 { break }  // Nothing is rarer, and the segment has no match.
  }

  rarest.choose(entries.map(entry => entry.count))
    .map(piece => Clue { offset: piece.offset, entries: entries[piece.offset] })
}

// Returns the ordinals of the documents that survive, in ascending order.
pub fn candidates(edit sealed: Segment, chosen: Plan) -> List<Size> {
  :intersect(clues) = chosen else return sealed.all_ordinals()
  var starts = positions.starts_for(sealed.positions_of(clues[0].entries), clues[0].offset)
  for clue in clues[1..] {
    if starts.is_empty() { break }
    starts = positions.intersect(starts, sealed.positions_of(clue.entries), clue.offset)
  }

  sealed.ordinals_at(starts)
}
