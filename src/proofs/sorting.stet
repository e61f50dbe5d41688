// Why dealing a window's entries into buckets, by one half of their trigrams and then by the other,
// loses none and keeps those of each trigram in order.
part of runs

type Half = low | high

// The entries that are being sorted, and how many of them a pass has handled.
spec data Step { all: List<Entry>, done: Int }

spec fn key_of(entry: Entry, half: Half) -> Int {
  if half is :low { entry.trigram % half_count } else { entry.trigram / half_count }
}

// How an entry is stored in a bucket, which gives this half of its trigram.
spec fn item_of(entry: Entry, half: Half) -> Int {
  key_of(entry, if half is :low { :high } else { :low }) * (1 << offset_bits) + entry.offset
}

spec fn bucket(entries: [Entry], half: Half, key: Int) -> [Entry] {
  entries.filter(entry => key_of(entry, half) == key)
}

spec fn count_below(entries: [Entry], half: Half, key: Int) -> Int {
  entries.count(entry => key_of(entry, half) < key)
}

spec fn has_stretch(all: [Entry], done: Int, bytes: [u8], stretch: Stretch) -> Bool {
  0 <= done
    and done + stretch.end - stretch.start <= all.size
    and every i in done..done + stretch.end - stretch.start {
      all[i] == entry_at(bytes, stretch.start + i - done)
    }
}

proof fn next_stretch(bytes: [u8], stretches: [Stretch], i: Int) {
  require 0 <= i < stretches.size

  spec all = entries_of(bytes, stretches)
  spec before = entries_of(bytes, stretches[..i])
  spec end = before.size + stretches[i].end - stretches[i].start
  claim has_stretch(all, before.size, bytes, stretches[i])
  claim before == all[..before.size] and entries_of(bytes, stretches[..i + 1]) == all[..end]
}

spec fn is_counted(entries: [Entry], half: Half, counts: Counts) -> Bool {
  every key in 0..half_count { counts[key] == bucket(entries, half, key).size }
}

proof fn next_bucket(all: [Entry], half: Half, key: Int) {
  claim count_below(all, half, key + 1) == count_below(all, half, key) + bucket(all, half, key).size
}

// A bucket that's being filled ends before a later one starts.
proof fn stays_in_bucket(all: [Entry], done: Int, half: Half, key: Int, later: Int) {
  require 0 <= done <= all.size, key < later
  claim count_below(all, half, key) + bucket(all[..done], half, key).size
    <= count_below(all, half, later)
}

// `out` has these entries from `start` up to `end`.
spec fn holds(out: [u32], start: Int, end: Int, entries: [Entry], half: Half) -> Bool {
  0 <= start and end == start + entries.size and every at in start..end {
    at < out.size and out[at] == item_of(entries[at - start], half)
  }
}

// The first `done` entries are in their buckets, and `next` has where each bucket ends so far.
spec fn is_dealing(all: [Entry], done: Int, half: Half, next: Counts, out: [u32]) -> Bool {
  0 <= done <= all.size and every key in 0..half_count {
    holds(out, count_below(all, half, key), next[key], bucket(all[..done], half, key), half)
  }
}

spec fn is_dealt(all: [Entry], half: Half, ends: Counts, out: [u32]) -> Bool {
  every key in 0..half_count {
    ends[key] == count_below(all, half, key + 1)
      and holds(out, count_below(all, half, key), ends[key], bucket(all, half, key), half)
  }
}

proof fn one_more_dealt(
  all: [Entry],
  done: Int,
  half: Half,
  next: Counts,
  out: [u32],
  new_next: Counts,
  new_out: [u32],
) {
  require is_dealing(all, done, half, next, out), done < all.size

  spec own = key_of(all[done], half)

  require every key in 0..half_count { new_next[key] == next[key] + Int(key == own) }
  require next[own] < out.size == new_out.size, new_out[next[own]] == item_of(all[done], half)
  require every at in 0..out.size { at == next[own] or new_out[at] == out[at] }

  claim is_dealing(all, done + 1, half, new_next, new_out)

  prove every key in 0..half_count {
    holds(
      new_out,
      count_below(all, half, key),
      new_next[key],
      bucket(all[..done + 1], half, key),
      half,
    )
  } by {
    if key < own { stays_in_bucket(all, done, half, key, own) }
    if own < key { stays_in_bucket(all, done + 1, half, own, key) }
  }
}

proof fn all_dealt(all: [Entry], half: Half, ends: Counts, out: [u32]) {
  require is_dealing(all, all.size, half, ends, out)
  claim is_dealt(all, half, ends, out)
}

// The buckets of the low halves below `end`, one after the other.
spec fn low_buckets(all: [Entry], end: Int) -> [Entry] {
  if end <= 0 { [] } else { low_buckets(all, end - 1) + bucket(all, :low, end - 1) }
}

spec fn in_low_order(all: [Entry]) -> [Entry] { low_buckets(all, half_count) }

proof fn size_in_low_order(all: [Entry], end: Int) {
  claim low_buckets(all, end).size == count_below(all, :low, end)
  decreases end

  if end > 0 {
    size_in_low_order(all, end - 1)
    next_bucket(all, :low, end - 1)
  }
}

proof fn place_in_low_order(all: [Entry], low: Int, end: Int) {
  require 0 <= low < end

  spec start = count_below(all, :low, low)
  spec own = bucket(all, :low, low)
  claim start + own.size <= low_buckets(all, end).size
  claim every i in 0..own.size {
    low_buckets(all, end)[start + i] == own[i] and key_of(own[i], :low) == low
  }

  decreases end

  size_in_low_order(all, low)
  if low < end - 1 { place_in_low_order(all, low, end - 1) }
}

proof fn same_counts(all: [Entry], end: Int, high: Int) {
  claim count_below(low_buckets(all, end), :high, high)
    == all.count(entry => key_of(entry, :low) < end and key_of(entry, :high) < high)
  decreases end

  if end > 0 { same_counts(all, end - 1, high) }
}
