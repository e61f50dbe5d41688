// Chooses which of a query's trigrams to look for in one segment.

// The trigram that's `offset` bytes into the query, and how often the segment has it.
pub data Piece { offset: Size, count: Size }

// By then, nearly all of the survivors are true matches.
pub const max_pieces = 4

// Reading this many positions takes about as long as checking one survivor. So a list that's this
// many times longer than the shortest costs more than it could save.
pub const max_ratio = 256

// Returns the rarest pieces, with the rarest of all first. `counts` has one for each offset.
pub fn choose(counts: [Size]) -> List<Piece> {
  require not counts.is_empty()
  claim 1 <= result.size <= max_pieces
  claim every piece in result {
    piece.offset < counts.size and piece.count == counts[piece.offset]
  }

  claim every i, a in result {
    every b in result[i + 1..] { a.count <= b.count and a.offset != b.offset }
  }

  // Whatever is left out is at least as common as all that's chosen, and has a reason.
  claim every offset, count in counts {
    if not result.any(piece => piece.offset == offset) {
      (every piece in result { piece.count <= count })
        and (result.size == max_pieces or count >= max_ratio * result[0].count)
    }
  }

  var pieces = by_rarity(counts)
  var chosen = 1
  while chosen < min(pieces.size, max_pieces)
      and pieces[chosen].count / max_ratio < pieces[0].count {
    chosen += 1
  }

  pieces.truncate(chosen)
  pieces
}

// The rarest pieces often come from one word, which many documents have without the rest of the
// query. This returns up to as many again from other parts of it, still with the rarest first.
pub fn choose_more(counts: [Size], chosen: [Piece]) -> List<Piece> {
  require not chosen.is_empty()
  claim result.size <= max_pieces
  claim every piece in result {
    piece.offset < counts.size
      and piece.count == counts[piece.offset]
      and piece.count < max_ratio * chosen[0].count
      and is_apart(piece, chosen)
  }

  claim every i, a in result {
    every b in result[i + 1..] { a.count <= b.count and not overlaps(a, b) }
  }

  // Whatever is left out is too common, or gave way to pieces that are at least as rare.
  claim every offset, count in counts { is_settled(Piece { offset, count }, chosen, result) }

  pieces = by_rarity(counts)
  var more = List<Piece>()
  for i, piece in pieces {
    invariant every j in 0..i { is_settled(pieces[j], chosen, more) }
    invariant every taken in more {
      every j in i..pieces.size { taken.count <= pieces[j].count }
    }

    if more.size == max_pieces or piece.count / max_ratio >= chosen[0].count { break }
    if is_apart(piece, chosen) and is_apart(piece, more) { more.push(piece) }
  }

  more
}

// `choose_more` has taken this piece, or has a reason not to.
spec fn is_settled(piece: Piece, chosen: [Piece], more: [Piece]) -> Bool {
  piece.count >= max_ratio * (chosen.first()?.count else 0)
    or (any other in chosen { overlaps(piece, other) })
    or (any other in more { overlaps(piece, other) and other.count <= piece.count })
    or (more.size == max_pieces and every other in more { other.count <= piece.count })
}

// They share two or three bytes of the query.
spec fn overlaps(a: Piece, b: Piece) -> Bool { a.offset - 1 <= b.offset <= a.offset + 1 }

fn is_apart(piece: Piece, others: [Piece]) -> Bool {
  claim result == every other in others { not overlaps(piece, other) }

  others.all(other => (other.offset - piece.offset).abs() >= 2)
}

fn by_rarity(counts: [Size]) -> List<Piece> {
  var pieces = List.filled_by(counts.size, offset => Piece { offset, count: counts[offset] })
  pieces.sort_by(piece => piece.count)
  pieces
}

test "more pieces come from other parts of the query" {
  counts: List<Size> = [1, 2, 3, 4, 5, 9, 8, 20, 30, 40, 256]
  expect choose_more(counts, choose(counts)).map(piece => piece.offset) == [6, 8]
}

fn offsets(counts: [Size]) -> List<Size> { choose(counts).map(piece => piece.offset) }

expect offsets([90, 7, 50, 3, 80, 20]) == [3, 1, 5, 2]
expect offsets([5, 5, 5, 5, 5]) == [0, 1, 2, 3]
expect offsets([512, 2, 511]) == [1, 2]
expect offsets([9, 0, 0, 1]) == [1]
