// Narrows a search to the documents of one segment that may match. It may keep some that don't, but
// must never drop one that does.
import bitset { BitSet }
import ./list_scan
import ./places { Entries, Reach, Span }
import ./rarest
import ./segment { Segment }
import ./sweep
import ./trigrams { Trigram }

// Where a trigram has to be, counting from the start of a match.
pub data Clue { offset: Size, entries: Entries }

pub type Plan =
  | scan                          // every document is a candidate
  | intersect(clues: List<Clue>)  // the rarest comes first

pub fn plan(sealed: Segment, query: [u8]) -> Plan {
  // The clues are the query's rarest pieces, by the counts that this same segment gave for them.
  claim if succeeds and not query.is_empty() {
    any Segment.look_up(asked, ranges) returned found {
      identical(asked, sealed)
        and are_pieces_of(ranges, query)
        and is_rarest(result, found, ranges.size, longest_list(sealed.position_count, query.size))
    }
  }

  if query.is_empty() { return :scan }
  found = sealed.look_up(pieces_of(query))
  choose(found, longest_list(sealed.position_count, query.size))
}

// A longer list would take more time than it could save. That comes sooner if there's only one
// piece, since no other list thins it out.
fn longest_list(position_count: Size, query_size: Size) -> Size {
  1000 + position_count / (if query_size <= 3 { 256 } else { 64 })
}

// A query of one or two bytes has a single piece, which is all the trigrams that begin with it.
fn pieces_of(query: [u8]) -> List<(Trigram, Trigram)> {
  require not query.is_empty()
  claim are_pieces_of(result, query)

  List.filled_by(
    max(query.size - 2, 1),
    offset => trigrams.starting_with(query[offset..].first_items(3)),
  )
}

spec fn are_pieces_of(ranges: [(Trigram, Trigram)], query: [u8]) -> Bool {
  ranges.size == max(query.size - 2, 1) and every offset, range in ranges {
    range.0 == trigrams.trigram_at(query, offset)
      and range.1
        == range.0 + if query.size == 1 { 0xffff } else if query.size == 2 { 0xff } else { 0 }
  }
}

// `found` is what a segment has of the first pieces, and no list may be longer than `most`.
spec fn is_rarest(chosen: Plan, found: [Entries], piece_count: Int, most: Size) -> Bool {
  :intersect(clues) = chosen
    else return found.size == piece_count and every entries in found { entries.count > most }

  clues.size > 0
    and (every clue in clues {
      clue.offset < found.size and clue.entries == found[clue.offset]
    })
    and (every j in 0..clues.size {
      every i in 0..j {
        clues[i].entries.count <= clues[j].entries.count and clues[i].offset != clues[j].offset
      }
    })
    // A piece only goes uncounted if the segment lacks the rarest.
    and (found.size == piece_count or clues[0].entries.count == 0)
    // A piece that's left out is no rarer than the first four, and there's a reason.
    and every offset, entries in found {
      (any clue in clues { clue.offset == offset })
        or ((every i in 0..min(clues.size, 4) { clues[i].entries.count <= entries.count })
          and (clues.size >= 4
            or entries.count > most
            or entries.count >= 256 * clues[0].entries.count))
    }
}

fn choose(found: [Entries], most: Size) -> Plan {
  claim every piece_count: Size {
    if places.answers_enough(found, piece_count) { is_rarest(result, found, piece_count, most) }
  }

  counts = found.map(entries => entries.count)
  var pieces = rarest.choose(counts)
  spec first = pieces
  if pieces[0].count >= many_survivors { pieces.append(rarest.choose_more(counts, pieces)) }
  prove first.is_prefix_of(pieces) and (first.size == 4 or pieces.size == first.size)
  prove every j in 0..pieces.size {
    every i in 0..j {
      pieces[i].count <= pieces[j].count and pieces[i].offset != pieces[j].offset
    }
  }

  usable = pieces.find_where(piece => piece.count > most) else pieces.size
  if usable == 0 { return :scan }
  clues =
    List.filled_by(usable, i => Clue { offset: pieces[i].offset, entries: found[pieces[i].offset] })
  prove every i in 0..usable {
    clues[i].offset == pieces[i].offset and clues[i].entries.count == pieces[i].count
  }

  :intersect(clues)
}

// Fewer are checked too quickly for more pieces to help.
const many_survivors = 32

// Returns where a match may start, in ascending order.
fn starts_from(sealed: Segment, clues: [Clue]) -> List<Size> {
  var starts = sealed.positions_of(clues[0].entries)
  list_scan.to_starts(edit starts, clues[0].offset)

  // A query that has several clues has one list for each, unless the first has none.
  for at in 1..clues.size {
    (clue, before) = (clues[at], starts.size)
    if clue.entries.count / rarest.max_ratio >= before { break }
    starts = sealed.intersect(starts, clue.entries.lists[0], clue.offset)

    // If a piece from elsewhere in the query rules few out, most of the survivors are matches.
    if at >= rarest.max_pieces and starts.size > before - before / 8 { break }
  }

  starts
}

// Returns the ordinals of the documents that survive, in ascending order.
pub fn candidates(sealed: Segment, chosen: Plan) -> List<Size> {
  :intersect(clues) = chosen else return List.filled_by(sealed.document_count, i => i)
  var ordinals = List<Size>()
  sealed.each_owner(starts_from(sealed, clues), Reach {}, span => ordinals.push(span.first))
  ordinals
}

// Returns spans of up to about this size, which have all of the live documents that survive. They
// take in other documents wherever that's quicker than skipping them.
pub fn spans(sealed: Segment, chosen: Plan, masked: BitSet, size: Size) -> List<Span> {
  var found = List<Span>()
  match chosen {
    :scan => found = sealed.all_spans(size)
    :intersect(clues) => {
      reach = Reach { gap: sweep.read_cost, size }
      sealed.each_owner(starts_from(sealed, clues), reach, span => found.push(span))
    }
  }

  found.retain(span => masked.count_in(span.first, span.end) < span.end - span.first)
  found
}

// About how long `spans` takes, in the units of `sweep.read_cost`.
pub fn Plan.cost(self) -> Int {
  match self {
    :scan => 0
    :intersect(clues) => clues.first_items(rarest.max_pieces).sum(clue => clue.entries.count) * 10
  }
}
