// What a search looks for, and the trigrams that can stand for each piece of it.
import ./trigrams { Range, Trigram }

// If it ignores case, the letters A to Z match a to z. Any other byte matches only itself.
pub data Query { bytes: [u8], ignores_case: Bool = false }

pub spec fn Query.is_in(self, text: [u8]) -> Bool {
  any at in 0..text.size + 1 { @is_at(text, at) }
}

pub spec fn Query.is_at(self, text: [u8], at: Int) -> Bool {
  0 <= at
    and at + @bytes.size <= text.size
    and every k in 0..@bytes.size { @accepts(k, text[at + k]) }
}

// The byte matches the query's at this offset, if it has one there.
pub spec fn Query.accepts(self, offset: Int, byte: Int) -> Bool {
  own = @bytes.get(offset) else return true
  byte == own
    or (@ignores_case
      and (('A' <= own <= 'Z' and byte == Int(own) + 32)
        or ('a' <= own <= 'z' and byte == Int(own) - 32)))
}

// Comparing the bytes finds just the query's matches, if both are in lowercase when it ignores
// case.
pub proof fn is_found_by_comparing(query: Query, text: [u8], at: Int) {
  claim query.is_at(text, at)
    == if query.ignores_case {
      appears_at(text.lower_ascii(), query.bytes.lower_ascii(), at)
    } else {
      appears_at(text, query.bytes, at)
    }
}

// The ranges have just the trigrams that match the query at this offset, and none twice.
pub spec fn Query.is_spelled_by(self, offset: Int, ranges: [Range]) -> Bool {
  (every trigram: Trigram {
    trigrams.is_within(ranges, trigram)
      == (@accepts(offset, trigram / 65536)
        and @accepts(offset + 1, trigram / 256 % 256)
        and @accepts(offset + 2, trigram % 256))
  })
    and every j in 0..ranges.size {
      every i in 0..j { ranges[i].1 < ranges[j].0 }
    }
}

// Returns a range for each way to spell the three bytes at this offset, or as many as there are.
pub fn Query.spellings(self, offset: Size) -> List<Range> {
  require offset < @bytes.size
  claim @is_spelled_by(offset, result)

  piece = @bytes[offset..].first_items(3)
  if not @ignores_case { return [trigrams.starting_with(piece)] }

  var ranges = List<Range>()
  for first in cases_of(piece[0]) {
    for second in cases_of(piece.get(1) else 0) {
      for third in cases_of(piece.get(2) else 0) {
        ranges.push(trigrams.starting_with([first, second, third][..piece.size]))
      }
    }
  }

  ranges
}

fn cases_of(byte: u8) -> List<u8> {
  if byte.is_letter() { [byte.upper_ascii(), byte.lower_ascii()] } else { [byte] }
}

fn spelled(query: Str, offset: Size) -> List<Range> {
  Query { bytes: query, ignores_case: true }.spellings(offset)
}

fn ranges_of(pieces: Str) -> List<Range> {
  pieces.bytes.words().map(piece => trigrams.starting_with(piece))
}

expect spelled("xTod", 1) == ranges_of("TOD TOd ToD Tod tOD tOd toD tod")
expect spelled("z[A", 0) == ranges_of("Z[A Z[a z[A z[a")
expect spelled("@e", 0) == ranges_of("@E @e")
expect spelled("é`", 0) == ranges_of("é`")
