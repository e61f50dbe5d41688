// Narrows a search to the documents of one segment that may match. It may keep some that don't, but
// must never drop one that does.
import bitset { BitSet }
import ./indexed {
  Document, covers, has_list, is_in_dictionary, is_in_lists, is_indexed, is_wanted, reaches,
}
import ./list_scan
import ./places { Entries, Reach, Span }
import ./positions { ascends }
import ./queries { Query }
import ./rarest
import ./scopes { Scope }
import ./segment { Segment }
import ./sweep
import ./trigrams { Range, trigram_at }

// Where one of some trigrams has to be, counting from the start of a match.
pub data Clue { offset: Size, entries: Entries }

pub type Plan =
  | scan                          // every document is a candidate
  | intersect(clues: List<Clue>)  // the rarest comes first

pub fn plan(sealed: Segment, query: Query) -> Plan {
  // The clues are the query's rarest pieces, by the counts that this same segment gave for them.
  claim if succeeds and not query.bytes.is_empty() {
    any Segment.look_up(asked, pieces) returned found {
      identical(asked, sealed)
        and are_pieces_of(pieces, query)
        and is_rarest(
          result,
          found,
          pieces.size,
          longest_list(sealed.position_count, query.bytes.size),
        )
    }
  }

  // They rule out no document that has the query.
  claim every document: Document {
    if succeeds and is_in_dictionary(sealed, document) and query.is_in(document.text) {
      may_match(result, document.text)
    }
  }

  if query.bytes.is_empty() { return :scan }
  (pieces, most) = (pieces_of(query), longest_list(sealed.position_count, query.bytes.size))
  found = sealed.look_up(pieces)
  chosen = choose(found, most)
  prove every document: Document {
    if (every i in 0..found.size { covers(found[i], pieces[i], document.text) })
        and query.is_in(document.text) {
      may_match(chosen, document.text)
    }
  } by {
    if range_list(0, document.text.size + 1).first_where(at => query.is_at(document.text, at))
        is some(at) {
      allows_match(chosen, found, pieces, most, query, document.text, at)
    }
  }

  chosen
}

// A longer list would take more time than it could save. That comes sooner if there's only one
// piece, since no other list thins it out.
fn longest_list(position_count: Size, query_size: Size) -> Size {
  // A piece is never too common to use if it fills only this much of the segment.
  claim result * 256 > position_count and (query_size <= 3 or result * 64 > position_count)

  1000 + position_count / (if query_size <= 3 { 256 } else { 64 })
}

// A query of one or two bytes has a single piece, which is all the trigrams that begin with it.
fn pieces_of(query: Query) -> List<List<Range>> {
  require not query.bytes.is_empty()
  claim are_pieces_of(result, query)

  List.filled_by(max(query.bytes.size - 2, 1), offset => query.spellings(offset))
}

spec fn are_pieces_of(pieces: [List<Range>], query: Query) -> Bool {
  pieces.size == max(query.bytes.size - 2, 1)
    and every offset, ranges in pieces { query.is_spelled_by(offset, ranges) }
}

// `found` is what a segment has of the first pieces, and no list may be longer than `most`.
spec fn is_rarest(chosen: Plan, found: [Entries], piece_count: Int, most: Size) -> Bool {
  :intersect(clues) = chosen
    else return found.size == piece_count and every entries in found { entries.count > most }

  clues.size > 0
    and (every clue in clues {
      clue.offset < found.size and clue.entries == found[clue.offset]
    })
    and (every j in 0..clues.size {
      every i in 0..j {
        clues[i].entries.count <= clues[j].entries.count and clues[i].offset != clues[j].offset
      }
    })
    // A piece only goes uncounted if the segment lacks the rarest.
    and (found.size == piece_count or clues[0].entries.count == 0)
    // A piece that's left out is no rarer than the first four, and there's a reason.
    and every offset, entries in found {
      (any clue in clues { clue.offset == offset })
        or ((every i in 0..min(clues.size, 4) { clues[i].entries.count <= entries.count })
          and (clues.size >= 4
            or entries.count > most
            or entries.count >= 256 * clues[0].entries.count))
    }
}

fn choose(found: [Entries], most: Size) -> Plan {
  claim every piece_count: Size {
    if places.answers_enough(found, piece_count) { is_rarest(result, found, piece_count, most) }
  }

  counts = found.map(entries => entries.count)
  var pieces = rarest.choose(counts)
  spec first = pieces
  if pieces[0].count >= many_survivors { pieces.append(rarest.choose_more(counts, pieces)) }
  prove first.is_prefix_of(pieces) and (first.size == 4 or pieces.size == first.size)

  usable = pieces.find_where(piece => piece.count > most) else pieces.size
  if usable == 0 { return :scan }
  clues =
    List.filled_by(usable, i => Clue { offset: pieces[i].offset, entries: found[pieces[i].offset] })

  :intersect(clues)
}

// Fewer are checked too quickly for more pieces to help.
const many_survivors = 32

// The plan allows a match at this offset of the text.
pub spec fn allows(chosen: Plan, text: [u8], at: Int) -> Bool {
  chosen is not :intersect(_) or (chosen is :intersect(clues) and fit(clues, text, at))
}

spec fn fit(clues: [Clue], text: [u8], at: Int) -> Bool {
  clues.size > 0 and every clue in clues {
    0 <= at
      and at + clue.offset < text.size
      and has_list(clue.entries, trigram_at(text, at + clue.offset))
  }
}

proof fn allows_match(
  chosen: Plan,
  found: [Entries],
  pieces: [List<Range>],
  most: Size,
  query: Query,
  text: [u8],
  at: Int,
) {
  require query.bytes.size > 0,
    are_pieces_of(pieces, query),
    found.size <= pieces.size,
    is_rarest(chosen, found, pieces.size, most)
  require every i in 0..found.size { covers(found[i], pieces[i], text) }
  require query.is_at(text, at)
  claim allows(chosen, text, at)
}

// Returns where a match may start, in ascending order.
fn starts_from(sealed: Segment, clues: [Clue]) -> List<Size> {
  claim if succeeds { ascends(result) }
  claim every document: Document {
    if succeeds and is_in_lists(sealed, document) { has_fits(result, clues, document) }
  }

  var starts = sealed.positions_of(clues[0].entries)
  list_scan.to_starts(edit starts, clues[0].offset)

  for at in 1..clues.size {
    invariant ascends(starts)
    invariant every document: Document {
      if is_in_lists(sealed, document) { has_fits(starts, clues, document) }
    }

    (clue, before) = (clues[at], starts.size)
    if clue.entries.count / rarest.max_ratio >= before { break }
    starts = sealed.intersect_any(starts, clue.entries, clue.offset)

    // If a piece from elsewhere in the query rules few out, most of the survivors are matches.
    if at >= rarest.max_pieces and starts.size > before - before / 8 { break }
  }

  starts
}

// The starts have each place in the document where the clues fit.
spec fn has_fits(starts: [Size], clues: [Clue], document: Document) -> Bool {
  every at in 0..document.text.size {
    if fit(clues, document.text, at) { indexed.has(starts, document.start + at) }
  }
}

// Returns the ordinals of the documents that survive, in ascending order.
pub fn candidates(sealed: Segment, chosen: Plan, scope: Scope) -> List<Size> {
  if chosen is :scan and scope.is_everything() {
    return List.filled_by(sealed.document_count, i => i)
  }

  survivors_in(sealed, chosen, scope, Reach {}).map(span => span.first)
}

// Returns spans of up to about this size, which have all of the live documents that survive. They
// take in other documents wherever that's quicker than skipping them.
pub fn spans(
  sealed: Segment,
  chosen: Plan,
  scope: Scope,
  masked: BitSet,
  size: Size,
) -> List<Span> {
  claim every document: Document {
    if succeeds
        and is_indexed(sealed, document)
        and is_wanted(sealed, scope, document)
        and not masked.has(document.ordinal)
        and may_match(chosen, document.text) {
      reaches(result, document.ordinal)
    }
  }

  var found = survivors_in(sealed, chosen, scope, Reach { gap: sweep.read_cost, size })
  found.retain(span => has_live(span, masked))
  found
}

// With no reach, each span is one document, and is in the scope.
fn survivors_in(sealed: Segment, chosen: Plan, scope: Scope, reach: Reach) -> List<Span> {
  claim every document: Document {
    if succeeds
        and is_indexed(sealed, document)
        and is_wanted(sealed, scope, document)
        and may_match(chosen, document.text) {
      reaches(result, document.ordinal)
    }
  }

  if scope.is_everything() { return all_survivors(sealed, chosen, reach) }
  if sealed.document_count == 0 { return [] }

  // A segment that's outside the scope has none of its lists read.
  last_id = sealed.id_at(sealed.document_count - 1)
  if not scope.may_have_any(sealed.id_at(0), last_id) { return [] }

  found = all_survivors(sealed, chosen, reach)
  if found.is_empty() { return [] }
  trim(sealed, scope, found, sealed.first_id(found[0]), last_id)
}

fn all_survivors(sealed: Segment, chosen: Plan, reach: Reach) -> List<Span> {
  claim every document: Document {
    if succeeds and is_indexed(sealed, document) and may_match(chosen, document.text) {
      reaches(result, document.ordinal)
    }
  }

  claim every document: Document {
    if succeeds and indexed.is_in_order(sealed, document) { indexed.are_in_order(result) }
  }

  match chosen {
    :scan => sealed.all_spans(reach.size)
    :intersect(clues) => sealed.owners(starts_from(sealed, clues), reach)
  }
}

// Leaves out the spans that are outside the scope. Their ids begin with `first_id`, and don't pass
// `limit`. It only reads ids near the scope's edges, and at most one for each span.
fn trim(sealed: Segment, scope: Scope, found: [Span], first_id: [u8], limit: [u8]) -> List<Span> {
  require not found.is_empty()
  claim every document: Document {
    if succeeds
        and scope.takes_in(document.id)
        and indexed.is_in_order(sealed, document)
        and indexed.are_in_order(found)
        and indexed.is_placed(first_id, found[0].first, document)
        and document.id[..] <= limit
        and reaches(found, document.ordinal) {
      reaches(result, document.ordinal)
    }
  }

  high = if found is [only] and only.end == only.first + 1 { first_id } else { limit }
  if not scope.may_have_any(first_id, high) { return [] }
  if found.size == 1 or scope.has_all(first_id, high) { return copy found }

  half = found.size / 2
  middle_id = sealed.first_id(found[half])
  trim(sealed, scope, found[..half], first_id, middle_id)
    + trim(sealed, scope, found[half..], middle_id, limit)
}

pub spec fn may_match(chosen: Plan, text: [u8]) -> Bool {
  opaque

  any at in 0..text.size + 1 { allows(chosen, text, at) }
}

fn has_live(span: Span, masked: BitSet) -> Bool {
  claim result == any ordinal in span.first..span.end { not masked.has(ordinal) }

  for ordinal in span.first..span.end {
    if not masked.has(ordinal) { return true }
  }

  false
}

// A scan only lists its spans here, which takes about one unit of cost for this many positions.
const positions_per_cost = 20

// Reading and intersecting a list takes about this many units for each of its positions.
const cost_per_position = 10

// About how long `spans` takes, in the units of `sweep.read_cost`. It only decides whether to
// narrow on all cores, so a rough figure will do.
pub fn Plan.cost(self, sealed: Segment) -> Int {
  match self {
    :scan => sealed.position_count / positions_per_cost
    :intersect(clues) => {
      clues.first_items(rarest.max_pieces).sum(clue => clue.entries.count) * cost_per_position
    }
  }
}
