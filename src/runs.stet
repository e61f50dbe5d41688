// Makes a segment's position lists. Each window of its text is sorted by trigram into a *run*, on
// any core, and each list is then joined from its sublists in the runs.
part proofs/joining, proofs/sorting, proofs/sublists

import leb128
import sorted/numbers
import ./positions { ascends, encoding, is_list_of }
import ./trigrams { Trigram }

// A trigram is sorted by one half and then the other. In between, 32 bits hold an offset in the
// window and the half that isn't known from its place.
const offset_bits = 20
const offset_mask: u32 = (1 << offset_bits) - 1
const half_count = 1 << 12

// With larger windows there would be fewer sublists to join, but more of the sorting would miss the
// cache.
pub const window_size = 1 << 19

type Counts = [u32; half_count]

// The offsets in a window that are to be listed.
pub data Stretch { start: Size, end: Size } where start <= end <= window_size

// What there is to list: an offset, and the trigram that starts there.
pub spec data Entry { trigram: Trigram, offset: Offset }

pub type Offset = Int where 0 <= it < window_size

spec fn entry_at(bytes: [u8], offset: Offset) -> Entry {
  Entry { trigram: trigrams.trigram_at(bytes, offset), offset }
}

pub spec fn entries_of(bytes: [u8], stretches: [Stretch]) -> [Entry] {
  stretches.flat_map(stretch => entries_in(bytes, stretch))
}

spec fn entries_in(bytes: [u8], stretch: Stretch) -> [Entry] {
  claim result.size == stretch.end - stretch.start
  claim every i, entry in result { entry == entry_at(bytes, stretch.start + i) }

  range_list(stretch.start, stretch.end)
    .map(offset => entry_at(bytes, offset.clamp(0, window_size - 1)))
}

// A sublist is one trigram's offsets in a window. Its head has the trigram, and then the first and
// the last offset. The distances from each to the next are in `gaps`, as in a compressed list.
type Sublists {
  heads: List<u64> = [],
  starts: List<u32> = [],  // where each sublist's gaps start, and where the last one's end
  gaps: List<u8> = [],
}

// No memory holds a segment that goes further.
pub type Base = Size where it < 1 << 48

pub type Run {
  pub readonly base: Base,  // the position of offset 0
  sublists: Sublists,
  pub readonly entries: ProofOnly<List<Entry>>,
} where sublists.heads.size <= window_size
  claim has_sublists(@sublists, @entries, 1 << 24)
    and @sublists.starts.size == @sublists.heads.size + 1

// Gaps are copied this many at a time, so there are some spare bytes after them.
const copy_size = 32

// Space to make runs in. It's slow to clear, so each core keeps one.
pub type Sorter { by_low: List<u32> = [], sorted: List<u32> = [], draft: Sublists = Sublists {} }

pub fn Sorter.new() -> Sorter { Sorter {} }

// The bytes have to go on for three more after each stretch. A trigram takes in the first two.
pub fn Sorter.run_of(edit self, bytes: [u8], stretches: [Stretch], base: Base) -> Run {
  require every i in 1..stretches.size { stretches[i - 1].end <= stretches[i].start }

  // The run has each offset in the stretches once, under the trigram that starts there.
  claim result.entries == entries_of(bytes, stretches) and result.base == base

  spec all = entries_of(bytes, stretches)
  spec ordered = in_low_order(all)
  proof entries_ascend(bytes, stretches)
  highs = @sort(bytes, stretches)
  @draft.heads.clear()
  @draft.starts.clear()
  @draft.gaps.clear()
  var start = 0
  for high, end in highs {
    invariant start == count_below(ordered, :high, high)
      and is_draft(@draft, all, high * half_count)

    proof is_sorted_bucket(all, high)
    if end > start {
      items = @sorted[start..end]
      @draft.add_sublists(
        u64(high),
        items,
        edit @by_low[..end - start],
        proof_only(all),
        proof_only(bucket(ordered, :high, high)),
      )
    } else {
      proof skip_to(
        @draft,
        all,
        bucket(ordered, :high, high),
        high,
        0,
        high * half_count,
        (high + 1) * half_count,
      )
    }

    start = end
  }

  @draft.starts.push(u32(@draft.gaps.size))
  @draft.gaps.grow_by(copy_size, 0)
  Run { base, sublists: copy @draft, entries: proof_only(all) }  // A copy has no spare room.
}

// Sorts the stretches' offsets into `sorted`, and returns where those with each high half end.
fn Sorter.sort(edit self, bytes: [u8], stretches: [Stretch]) -> Counts {
  claim is_dealt(in_low_order(entries_of(bytes, stretches)), :high, result, @sorted)

  spec all = entries_of(bytes, stretches)
  var lows: Counts = [0; half_count], highs: Counts = [0; half_count]
  for i, stretch in stretches {
    spec done = entries_of(bytes, stretches[..i]).size
    count(bytes, stretch, edit lows, edit highs, proof_only(Step { all, done }))
  }

  size = to_starts(edit lows, proof_only(all), proof_only(:low))
  _ = to_starts(edit highs, proof_only(all), proof_only(:high))

  if size > @sorted.size {
    // Most windows are nearly full, so rounding up saves doing this again.
    room = min(size + size / 4, window_size)
    (@by_low, @sorted) = (List.filled(room, 0), List.filled(room, 0))
  }

  for i, stretch in stretches {
    spec done = entries_of(bytes, stretches[..i]).size
    proof next_stretch(bytes, stretches, i)
    deal_by_low(bytes, stretch, edit lows, edit @by_low, proof_only(Step { all, done }))
  }

  spec ordered = in_low_order(all)
  prove every high in 0..half_count { highs[high] == count_below(ordered, :high, high) } by {
    same_counts(all, half_count, high)
  }

  proof all_dealt(all, :low, lows, @by_low)
  var start = 0
  for low, end in lows {
    invariant start == count_below(all, :low, low)
      and is_dealing(ordered, start, :high, highs, @sorted)

    proof place_in_low_order(all, low, half_count)
    if end > start {
      deal_by_high(
        @by_low[start..end],
        u32(low),
        edit highs,
        edit @sorted,
        proof_only(Step { all: ordered, done: start }),
      )
    }

    start = end
  }

  proof size_in_low_order(all, half_count)
  highs
}

fn count(
  bytes: [u8],
  stretch: Stretch,
  edit lows: Counts,
  edit highs: Counts,
  step: ProofOnly<Step>,
) {
  spec all = step.all
  spec done = step.done
  proved require has_stretch(all, done, bytes, stretch)
  proved require is_counted(all[..done], :low, lows) and is_counted(all[..done], :high, highs)
  claim is_counted(all[..done + stretch.end - stretch.start], :low, lows)
  claim is_counted(all[..done + stretch.end - stretch.start], :high, highs)

  text = bytes[stretch.start..stretch.end + 3]
  for at in 0..text.size - 3 {
    invariant is_counted(all[..done + at], :low, lows)
      and is_counted(all[..done + at], :high, highs)

    four = text.load_be32(at)
    lows[(four >> 8) % half_count] += 1
    highs[four >> offset_bits] += 1
  }
}

// Turns each count into the total of those before it, and returns the total of all.
fn to_starts(edit counts: Counts, all: ProofOnly<List<Entry>>, half: ProofOnly<Half>) -> Size {
  proved require is_counted(all, half, counts)
  claim every key in 0..half_count { counts[key] == count_below(all, half, key) }

  var total: u32 = 0
  for key in 0..half_count {
    invariant total == count_below(all, half, key)

    // Those before `key` are starts by now, and the rest are still counts.
    invariant every k in 0..half_count {
      counts[k] == if k < key { count_below(all, half, k) } else { bucket(all, half, k).size }
    }

    (counts[key], total) = (total, total + counts[key])
  }

  total
}

// A place is written to soon after this many before it, so it's worth fetching then.
const write_ahead = 12

fn deal_by_low(
  bytes: [u8],
  stretch: Stretch,
  edit next: Counts,
  edit out: [u32],
  step: ProofOnly<Step>,
) {
  spec all = step.all
  spec done = step.done
  proved require has_stretch(all, done, bytes, stretch) and is_dealing(all, done, :low, next, out)
  claim is_dealing(all, done + stretch.end - stretch.start, :low, next, out)

  text = bytes[stretch.start..stretch.end + 3]
  for at in 0..text.size - 3 {
    invariant is_dealing(all, done + at, :low, next, out)

    four = text.load_be32(at)
    prove Int(four) / 256 == all[done + at].trigram
    item = with_offset(four, u32(stretch.start + at))
    deal(
      item,
      (four >> 8) % half_count,
      edit next,
      edit out,
      proof_only(Step { all, done: done + at }),
      proof_only(:low),
    )
  }
}

fn deal_by_high(items: [u32], low: u32, edit next: Counts, edit out: [u32], step: ProofOnly<Step>) {
  spec all = step.all
  spec done = step.done
  proved require is_dealing(all, done, :high, next, out) and done + items.size <= all.size
  proved require every i, item in items {
    item == item_of(all[done + i], :low) and key_of(all[done + i], :low) == low
  }

  claim is_dealing(all, done + items.size, :high, next, out)

  low_half = low << offset_bits
  for i, item in items {
    // Each bucket has its entries in the order that they came, which keeps the first pass's order.
    invariant is_dealing(all, done + i, :high, next, out)

    moved = with_offset(low_half, item & offset_mask)
    deal(
      moved,
      item >> offset_bits,
      edit next,
      edit out,
      proof_only(Step { all, done: done + i }),
      proof_only(:high),
    )
  }
}

// Replaces the low bits of a word.
inline fn with_offset(word: u32, offset: u32) -> u32 {
  proved require offset <= offset_mask
  claim result == word / (1 << offset_bits) * (1 << offset_bits) + offset

  (word & ~offset_mask) | offset
}

inline fn deal(
  item: u32,
  key: u32,
  edit next: Counts,
  edit out: [u32],
  step: ProofOnly<Step>,
  half: ProofOnly<Half>,
) {
  spec all = step.all
  spec done = step.done
  proved require is_dealing(all, done, half, next, out) and done < all.size
  proved require item == item_of(all[done], half) and key == key_of(all[done], half)
  claim is_dealing(all, done + 1, half, next, out)

  spec next_before = next
  spec out_before = out
  to = Int(next[key])
  out.prefetch(to + write_ahead)
  out[to] = item
  next[key] = u32(to + 1)
  proof one_more_dealt(all, done, half, next_before, out_before, next, out)
}

// Adds the sublists of the trigrams that have this high half. The items stand for `own`.
simd fn Sublists.add_sublists(
  edit self,
  high: u64,
  items: [u32],
  edit codes: [u32],
  all: ProofOnly<List<Entry>>,
  own: ProofOnly<List<Entry>>,
) {
  require codes.size == items.size > 0, high < half_count
  proved require is_draft(self, all, high * half_count) and is_bucket_of(own, all, high)
  proved require own.size == items.size
    and every i, item in items { item == item_of(own[i], :high) }
  claim is_draft(self, all, (high + 1) * half_count)

  var size: u32 = 0
  for i in 1..items.size {
    codes[i] = code_between(items[i - 1], items[i])
    size += codes[i] >> 24
  }

  spec var drafted = self
  spec var reached = Int(high) * half_count
  var at = @gaps.size, first = 0
  @gaps.grow_by(Int(size) + 3, 0)
  while first < items.size {
    invariant drafted.heads == @heads and drafted.starts == @starts and drafted.gaps == @gaps[..at]

    // Every trigram below `reached` has its sublist, and `first` starts the next one.
    invariant is_draft(drafted, all, reached) and is_cut(own, first, reached)

    @starts.push(u32(at))
    last = first + put_codes(codes[first + 1..], edit @gaps, edit at)
    head = head_of(high, items[first], items[last])
    @heads.push(head)

    spec gaps = codes[first + 1..last + 1].flat_map(code => code_bytes(code))
    spec next = Sublists { heads: @heads, starts: @starts, gaps: @gaps[..at] }
    proof codes_make_sublist(all, own, high, codes, first, last, head)
    proof skip_to(drafted, all, own, high, first, reached, own[first].trigram)
    proof one_more_sublist(drafted, next, all, head, gaps)
    spec drafted = next
    spec reached = own[first].trigram + 1
    first = last + 1
  }

  @gaps.truncate(at)
  proof skip_to(drafted, all, own, high, first, reached, (high + 1) * half_count)
}

// A code has a gap's bytes, and their number in its top byte. It's 0 where a sublist starts.
inline fn code_between(before: u32, item: u32) -> u32 {
  spec distance = Int(item) % (1 << offset_bits) - Int(before) % (1 << offset_bits)
  claim (result != 0) == (before / (1 << offset_bits) == item / (1 << offset_bits))
  claim result == 0 or distance < 0 or result == code_for(distance)

  gap = i32(item & offset_mask) - i32(before & offset_mask)
  spread = u32((gap & 0x7f) | ((gap & 0x3f80) << 1) | ((gap & 0x1f_c000) << 2))
  second: u32 = if gap >= 1 << 7 { 0x0200_0080 } else { 0x0100_0000 }
  third: u32 = if gap >= 1 << 14 { 0x0100_8000 } else { 0 }
  if (item ^ before) >> offset_bits == 0 { spread | second | third } else { 0 }
}

// Writes the codes that come before the first 0, and returns how many that is.
inline fn put_codes(codes: [u32], edit out: [u8], edit at: Int) -> Size {
  proved require 0 <= at <= out.size and every code in codes { code < 4 << 24 }
  claim result <= codes.size and (result == codes.size or codes[result] == 0)
  claim every i in 0..result { codes[i] != 0 }
  claim 0 <= at <= out.size
    and out[..at] == (old out)[..old at] + codes[..result].flat_map(code => code_bytes(code))

  for i, code in codes {
    if code == 0 { return i }
    out.store_le32(at, code)
    at += Int(code >> 24)
  }

  codes.size
}

inline fn head_of(high: u64, first: u32, last: u32) -> u64 {
  proved require high < half_count
  claim trigram_of(result) == high * half_count + first / (1 << offset_bits)
  claim first_of(result) == first % (1 << offset_bits)
    and last_of(result) == last % (1 << offset_bits)

  (high << 52) | (u64(first) << offset_bits) | u64(last & offset_mask)
}

inline fn trigram_of(head: u64) -> Trigram { Int(head >> (2 * offset_bits)) }

inline fn first_of(head: u64) -> Size { Int((head >> offset_bits) & offset_mask) }

inline fn last_of(head: u64) -> Size { Int(head & offset_mask) }

// The trigrams from `low` up to `end`.
pub data Share { low: Int, end: Int }

// Divides all the trigrams into shares whose lists should take about this many bytes.
pub fn shares(runs: [Run], size: Size) -> List<Share> {
  claim result.size > 0 and result[0].low == 0 and result[result.size - 1].end == 1 << 24
  claim every i in 1..result.size { result[i].low == result[i - 1].end }
  claim every share in result { share.low <= share.end }

  var found = List<Share>(), low = 0, reached = 0
  if runs.max_by(run => run.sublists.gaps.size) is some(sample) {
    for i, head in sample.sublists.heads {
      invariant low < 1 << 24
        and every later in sample.sublists.heads[i..] { low <= trigram_of(later) }

      before = (Int(sample.sublists.starts[i]) + 8 * i) * runs.size
      if before - reached < size { continue }
      found.push(Share { low, end: trigram_of(head) })
      (low, reached) = (trigram_of(head), before)
    }
  }

  found.push(Share { low, end: 1 << 24 })
  found
}

// The positions that the runs have for a trigram.
pub spec fn listed(runs: [Run], trigram: Int) -> [Size] {
  runs.flat_map(run => shifted(offsets_of(run.entries, trigram), run.base))
}

// So an offset that a run was given is in the list of the trigram that starts there.
pub proof fn is_listed(runs: [Run], run: Size, bytes: [u8], stretches: [Stretch], offset: Offset) {
  require run < runs.size, runs[run].entries == entries_of(bytes, stretches)
  require any stretch in stretches { stretch.start <= offset < stretch.end }

  spec trigram = trigrams.trigram_at(bytes, offset)
  claim listed(runs, trigram).has(runs[run].base + offset)

  if stretches.find_where(stretch => stretch.start <= offset < stretch.end) is some(i) {
    next_stretch(bytes, stretches, i)
    prove offsets_of(runs[run].entries, trigram).has(offset)
    prove shifted(offsets_of(runs[run].entries, trigram), runs[run].base)
      .has(runs[run].base + offset)
  }
}

// Adds the compressed list of each trigram in the share to `out`, in ascending order. After each,
// it calls `finish` with the trigram and where its list starts. The runs have to be in order.
pub fn join(
  runs: [Run],
  share: Share,
  edit out: List<u8>,
  finish: fn(edit List<u8>, Trigram, Size),
) {
  // Each list is exactly its trigram's positions, and no trigram comes twice.
  claim before finish_list(bytes, trigram, start, _) {
    start <= bytes.size
      and is_list_of(bytes[start..], listed(runs, trigram))
      and share.low <= trigram < share.end
      and every finish_list(_, earlier, _, _) returned _ { earlier < trigram }
  }

  // No trigram that has a position is left out.
  claim every trigram in share.low..share.end {
    listed(runs, trigram).is_empty() or was_finished(trigram)
  }

  (keys, size) = keys_of(runs, share)
  out.reserve(size + 8 * keys.size + copy_size)
  spec var so_far = List<Size>()
  var previous: Size = 0, list_start = out.size
  for k, key in keys {
    invariant list_start <= out.size
      and is_list_of(out[list_start..], so_far)
      and previous == (so_far.last() else 0)
    invariant if is_first(keys, k) {
      so_far.is_empty()
    } else {
      so_far == listed(runs[..run_number_of(keys[k - 1]) + 1], trigram_of(keys[k - 1]))
    }

    invariant k == keys.size
      or every finish_list(_, earlier, _, _) returned _ { earlier < trigram_of(keys[k]) }
    invariant every j in 0..k {
      was_finished(trigram_of(keys[j]))
        or (k < keys.size and trigram_of(keys[j]) == trigram_of(keys[k]))
    }

    (run, trigram) = (runs[run_number_of(key)], trigram_of(key))
    proof around_key(keys, k, runs, share)
    previous = run.put_sublist(index_of(key), previous, edit out, list_start, proof_only(so_far))
    spec so_far = so_far + shifted(offsets_of(run.entries, trigram), run.base)
    if k + 1 == keys.size or trigram_of(keys[k + 1]) != trigram {
      finish_list(edit out, trigram, list_start, finish)
      (previous, list_start) = (0, out.size)
      spec so_far = []
    }
  }

  prove every trigram in share.low..share.end {
    listed(runs, trigram).is_empty() or was_finished(trigram)
  } by {
    if not keys.any(key => trigram_of(key) == trigram) {
      none_between(keys, runs, share, trigram, 0, runs.size)
    }
  }
}

// A claim can't name the calls of `finish`, so they all go through here.
inline fn finish_list(
  edit out: List<u8>,
  trigram: Trigram,
  start: Size,
  finish: fn(edit List<u8>, Trigram, Size),
) {
  finish(edit out, trigram, start)
}

spec fn was_finished(wanted: Int) -> Bool {
  any finish_list(_, trigram, _, _) returned _ { trigram == wanted }
}

// A key has a sublist's trigram where a head does, and then its run's number and its index there.
inline fn key_for(trigram: Trigram, number: Size, index: Size) -> u64 {
  proved require number < 1 << offset_bits and index < 1 << offset_bits
  claim trigram_of(result) == trigram
    and run_number_of(result) == number
    and index_of(result) == index

  (u64(trigram) << 40) + (u64(number) << offset_bits) + u64(index)
}

inline fn run_number_of(key: u64) -> Size { first_of(key) }

inline fn index_of(key: u64) -> Size { last_of(key) }

// Returns the keys of the share's sublists in order, and the size of all their gaps.
fn keys_of(runs: [Run], share: Share) -> (List<u64>, Int) {
  require runs.size <= 1 << offset_bits  // No memory holds more.
  claim are_keys(result.0, runs, share)

  var keys = List<u64>(), size = 0
  for number, run in runs {
    invariant are_gathered(keys, runs, share, number, 0)

    (heads, starts) = (run.sublists.heads[..], run.sublists.starts[..])
    (first, end) = (count_heads_below(heads, share.low), count_heads_below(heads, share.end))
    for i in first..end {
      invariant are_gathered(keys, runs, share, number, i)

      key = key_for(trigram_of(heads[i]), number, i)
      proof one_more_key(keys, runs, share, key)
      keys.push(key)
    }

    for at in Int(starts[first])..Int(starts[end]) by 64 { run.sublists.gaps.prefetch(at) }
    for i in first..end by 16 { starts.prefetch(i) }
    size += Int(starts[end] - starts[first])
  }

  spec gathered = keys
  numbers.sort_u64s(edit keys)
  proof sorted_keys(gathered, keys, runs, share)
  (keys, size)
}

inline fn count_heads_below(heads: [u64], trigram: Int) -> Size {
  proved require heads_ascend(heads)
  claim result <= heads.size
    and every i, head in heads { (i < result) == (trigram_of(head) < trigram) }

  heads.partition_point(head => trigram_of(head) < trigram)
}

// Adds a sublist to the list at `_list_start`, which has these positions. Returns its last one.
inline fn Run.put_sublist(
  self,
  i: Size,
  previous: Size,
  edit out: List<u8>,
  _list_start: Size,
  so_far: ProofOnly<List<Size>>,
) -> Size {
  proved require i < @sublists.heads.size and _list_start <= out.size
  proved require is_list_of(out[_list_start..], so_far) and previous == (so_far.last() else 0)
  spec offsets = offsets_of(@entries, trigram_of(@sublists.heads[i]))
  spec all = so_far + shifted(offsets, @base)
  claim _list_start <= out.size and is_list_of(out[_list_start..], all) and result == all.last()

  head = @sublists.heads[i]
  (start, end) = (Int(@sublists.starts[i]), Int(@sublists.starts[i + 1]))
  distance = u64(@base + first_of(head) - previous)
  leb128.put(edit out, distance)
  if end - start <= copy_size {
    out.extend(@sublists.gaps[start..start + copy_size])
    out.truncate(out.size - copy_size + end - start)
  } else {
    out.extend(@sublists.gaps[start..end])
  }

  proof joins_sublist(so_far, head, @sublists.gaps[start..end], @entries, @base)
  @base + last_of(head)
}
