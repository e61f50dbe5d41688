// Why a run's sublists have exactly the offsets of each trigram.
part of runs

spec fn with_trigram(entries: [Entry], trigram: Int) -> [Entry] {
  entries.filter(entry => entry.trigram == trigram)
}

pub spec fn offsets_of(entries: [Entry], trigram: Int) -> [Size] {
  with_trigram(entries, trigram).map(entry => entry.offset)
}

spec fn is_sublist(head: u64, gaps: [u8], entries: [Entry]) -> Bool {
  opaque

  offsets = offsets_of(entries, trigram_of(head))
  offsets.size > 0
    and ascends(offsets)
    and first_of(head) == offsets[0]
    and last_of(head) == offsets[offsets.size - 1]
    and gaps == encoding(offsets[1..], offsets[0])
}

spec fn has_sublist(sublists: Sublists, i: Int, entries: [Entry]) -> Bool {
  end = if 0 <= i + 1 < sublists.starts.size {
    Int(sublists.starts[i + 1])
  } else {
    sublists.gaps.size
  }

  0 <= i < min(sublists.heads.size, sublists.starts.size)
    and sublists.starts[i] <= end <= sublists.gaps.size
    and is_sublist(sublists.heads[i], sublists.gaps[sublists.starts[i]..end], entries)
}

spec fn heads_ascend(heads: [u64]) -> Bool {
  every j in 0..heads.size {
    every i in 0..j { trigram_of(heads[i]) < trigram_of(heads[j]) }
  }
}

spec fn has_head(heads: [u64], trigram: Int) -> Bool {
  any head in heads { trigram_of(head) == trigram }
}

// There's one sublist for each trigram below `end` that the entries have, in order.
spec fn has_sublists(sublists: Sublists, entries: [Entry], end: Int) -> Bool {
  heads_ascend(sublists.heads)
    and (every head in sublists.heads { trigram_of(head) < end })
    and (every i in 0..sublists.heads.size { has_sublist(sublists, i, entries) })
    and every entry in entries {
      entry.trigram >= end or has_head(sublists.heads, entry.trigram)
    }
}

// Until they're all there, the last sublist ends where the gaps do.
spec fn is_draft(sublists: Sublists, entries: [Entry], end: Int) -> Bool {
  has_sublists(sublists, entries, end) and sublists.starts.size == sublists.heads.size
}

proof fn one_more_sublist(sublists: Sublists, next: Sublists, all: [Entry], head: u64, gaps: [u8]) {
  require is_draft(sublists, all, trigram_of(head)), is_sublist(head, gaps, all)
  require next.heads == sublists.heads + [head], next.gaps == sublists.gaps + gaps
  require next.starts.size == sublists.starts.size + 1, sublists.starts.is_prefix_of(next.starts)
  require next.starts[sublists.starts.size] == sublists.gaps.size
  claim is_draft(next, all, trigram_of(head) + 1)
}

spec fn offsets_ascend(entries: [Entry]) -> Bool {
  every j in 0..entries.size {
    every i in 0..j { entries[i].offset < entries[j].offset }
  }
}

proof fn entries_ascend(bytes: [u8], stretches: [Stretch]) {
  require every i in 1..stretches.size { stretches[i - 1].end <= stretches[i].start }
  claim offsets_ascend(entries_of(bytes, stretches))
  claim every entry in entries_of(bytes, stretches) {
    entry.offset < (stretches.last()?.end else 0)
  }

  decreases stretches.size

  if stretches.last() is some(last) {
    spec earlier = stretches[..stretches.size - 1]
    entries_ascend(bytes, earlier)
  }
}

// They're in the order of the low halves of their trigrams, and then of their offsets.
spec fn is_ordered(entries: [Entry]) -> Bool {
  every j in 0..entries.size {
    every i in 0..j { is_before(entries[i], entries[j]) }
  }
}

spec fn is_before(a: Entry, b: Entry) -> Bool {
  key_of(a, :low) < key_of(b, :low) or (key_of(a, :low) == key_of(b, :low) and a.offset < b.offset)
}

// `own` is those of the entries that have this high half, sorted.
spec fn is_bucket_of(own: [Entry], all: [Entry], high: Int) -> Bool {
  is_ordered(own)
    and (every entry in own { key_of(entry, :high) == high })
    and every trigram in high * half_count..(high + 1) * half_count {
      with_trigram(own, trigram) == with_trigram(all, trigram)
    }
}

proof fn low_buckets_are_ordered(all: [Entry], end: Int) {
  require offsets_ascend(all)
  claim is_ordered(low_buckets(all, end))
  claim every entry in low_buckets(all, end) { key_of(entry, :low) < end }
  decreases end

  if end > 0 { low_buckets_are_ordered(all, end - 1) }
}

proof fn in_one_bucket(all: [Entry], half: Half, key: Int, trigram: Trigram) {
  claim with_trigram(bucket(all, half, key), trigram)
    == if key_of(Entry { trigram, offset: 0 }, half) == key {
      with_trigram(all, trigram)
    } else {
      []
    }
}

proof fn low_buckets_keep(all: [Entry], end: Int, trigram: Trigram) {
  claim with_trigram(low_buckets(all, end), trigram)
    == if trigram % half_count < end { with_trigram(all, trigram) } else { [] }
  decreases end

  if end > 0 {
    low_buckets_keep(all, end - 1, trigram)
    in_one_bucket(all, :low, end - 1, trigram)
  }
}

proof fn is_sorted_bucket(all: [Entry], high: Int) {
  require offsets_ascend(all), 0 <= high < half_count

  spec own = bucket(in_low_order(all), :high, high)
  claim is_bucket_of(own, all, high)

  low_buckets_are_ordered(all, half_count)
  prove every trigram in high * half_count..(high + 1) * half_count {
    with_trigram(own, trigram) == with_trigram(all, trigram)
  } by {
    low_buckets_keep(all, half_count, trigram)
    in_one_bucket(in_low_order(all), :high, high, trigram)
  }
}

// The entries before `at` are those whose trigrams are below this one.
spec fn is_cut(own: [Entry], at: Int, trigram: Int) -> Bool {
  0 <= at <= own.size and every i, entry in own { (i < at) == (entry.trigram < trigram) }
}

// No sublist is due for the trigrams that come between two neighbors in a bucket.
proof fn skip_to(
  sublists: Sublists,
  all: [Entry],
  own: [Entry],
  high: Int,
  at: Int,
  from: Int,
  to: Int,
) {
  require is_draft(sublists, all, from),
    is_bucket_of(own, all, high),
    is_cut(own, at, from),
    is_cut(own, at, to)
  require high * half_count <= from <= to <= (high + 1) * half_count
  claim is_draft(sublists, all, to)

  prove every entry in all { not (from <= entry.trigram < to) } by {
    if from <= entry.trigram < to { prove with_trigram(all, entry.trigram).size > 0 }
  }
}

spec fn code_for(gap: Int) -> Int {
  if gap < 0x80 { return 0x0100_0000 + gap }
  if gap < 0x4000 { return 0x0200_0080 + gap % 0x80 + gap / 0x80 * 0x100 }
  0x0300_8080 + gap % 0x80 + gap / 0x80 % 0x80 * 0x100 + gap / 0x4000 * 0x1_0000
}

spec fn is_code(code: u32, before: Entry, entry: Entry) -> Bool {
  code == if before.trigram == entry.trigram { code_for(entry.offset - before.offset) } else { 0 }
}

// The bytes that a code stands for.
spec fn code_bytes(code: u32) -> [u8] {
  bytes: List<u8> = [u8(code % 256), u8(code / 256 % 256), u8(code / 65536 % 256)]
  bytes[..min(Int(code) / (1 << 24), 3)]
}

proof fn spells_gap(code: u32, gap: Int) {
  require 0 <= gap < window_size, code == code_for(gap)
  claim code_bytes(code) == leb128.encoding(gap)
}

proof fn codes_spell(codes: [u32], offsets: [Size]) {
  require offsets.size == codes.size + 1
  require every i, code in codes {
    0 <= offsets[i + 1] - offsets[i] < window_size and code == code_for(offsets[i + 1] - offsets[i])
  }

  claim codes.flat_map(code => code_bytes(code)) == encoding(offsets[1..], offsets[0])
  decreases codes.size

  if codes.size > 0 {
    spells_gap(codes[0], offsets[1] - offsets[0])
    codes_spell(codes[1..], offsets[1..])
  }
}

proof fn codes_make_sublist(
  all: [Entry],
  own: [Entry],
  high: Int,
  codes: [u32],
  first: Int,
  last: Int,
  head: u64,
) {
  require is_bucket_of(own, all, high), codes.size == own.size, 0 <= first <= last < own.size
  require every k in 1..own.size { is_code(codes[k], own[k - 1], own[k]) }
  require first == 0 or own[first - 1].trigram < own[first].trigram
  require last + 1 == own.size or codes[last + 1] == 0
  require every k in first + 1..last + 1 { codes[k] != 0 }

  spec trigram = own[first].trigram

  require trigram_of(head) == trigram,
    first_of(head) == own[first].offset,
    last_of(head) == own[last].offset

  claim is_cut(own, first, trigram) and is_cut(own, last + 1, trigram + 1)
  claim is_sublist(head, codes[first + 1..last + 1].flat_map(code => code_bytes(code)), all)

  prove every k in first..last + 1 { own[k].trigram == trigram }
  between_cuts(own, first, last + 1, trigram)
  spec offsets = offsets_of(all, trigram)
  prove offsets.size == last + 1 - first
    and every i, offset in offsets { offset == own[first + i].offset }
  codes_spell(codes[first + 1..last + 1], offsets)
}

proof fn between_cuts(own: [Entry], start: Int, end: Int, trigram: Int) {
  require start <= end, is_cut(own, start, trigram), is_cut(own, end, trigram + 1)
  claim with_trigram(own, trigram) == own[start..end]

  filter_none(own[..start], entry => entry.trigram == trigram)
  filter_all(own[start..end], entry => entry.trigram == trigram)
}
