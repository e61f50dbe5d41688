// Chooses which of a query's trigrams to look for in one segment.

// The trigram that's `offset` bytes into the query, and how often the segment has it.
pub data Piece { offset: Size, count: Size }

// By then, nearly all of the survivors are true matches.
pub const max_pieces = 4

// Reading this many positions takes about as long as checking one survivor. So a list that's this
// many times longer than the shortest costs more than it could save.
pub const max_ratio = 256

// Returns the rarest pieces, with the rarest of all first. `counts` has one for each offset.
pub fn choose(counts: [Size]) -> List<Piece> {
  require not counts.is_empty()
  claim 1 <= result.size <= max_pieces
  claim every piece in result {
    piece.offset < counts.size and piece.count == counts[piece.offset]
  }

  claim every i, a in result {
    every b in result[i + 1..] { a.count <= b.count and a.offset != b.offset }
  }

  // Whatever is left out is at least as common as all that's chosen, and has a reason.
  claim every offset, count in counts {
    if not result.any(piece => piece.offset == offset) {
      (every piece in result { piece.count <= count })
        and (result.size == max_pieces or count >= max_ratio * result[0].count)
    }
  }

  var pieces = List.filled_by(counts.size, offset => Piece { offset, count: counts[offset] })
  pieces.sort_by(piece => piece.count)
  var chosen = 1
  while chosen < min(pieces.size, max_pieces)
      and pieces[chosen].count / max_ratio < pieces[0].count {
    chosen += 1
  }

  pieces.truncate(chosen)
  pieces
}

// The rarest pieces often come from one word, which many documents have without the rest of the
// query. This returns up to as many again from other parts of it, still with the rarest first.
pub fn choose_more(counts: [Size], chosen: [Piece]) -> List<Piece> {
  var pieces = List.filled_by(counts.size, offset => Piece { offset, count: counts[offset] })
  pieces.sort_by(piece => piece.count)
  var more = List<Piece>()
  for piece in pieces {
    if more.size == max_pieces or piece.count / max_ratio >= chosen[0].count { break }
    if is_apart(piece, chosen) and is_apart(piece, more) { more.push(piece) }
  }

  more
}

// Whether it shares at most one byte with each of the others.
fn is_apart(piece: Piece, others: [Piece]) -> Bool {
  others.all(other => (other.offset - piece.offset).abs() >= 2)
}

test "more pieces come from other parts of the query" {
  counts: List<Size> = [1, 2, 3, 4, 5, 9, 8, 20, 30, 40, 256]
  expect choose_more(counts, choose(counts)).map(piece => piece.offset) == [6, 8]
}

fn offsets(counts: [Size]) -> List<Size> { choose(counts).map(piece => piece.offset) }

expect offsets([90, 7, 50, 3, 80, 20]) == [3, 1, 5, 2]
expect offsets([5, 5, 5, 5, 5]) == [0, 1, 2, 3]
expect offsets([512, 2, 511]) == [1, 2]
expect offsets([9, 0, 0, 1]) == [1]
