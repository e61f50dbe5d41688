// Makes a segment's position lists. Each window of its text is sorted by trigram into a *run*, on
// any core, and each list is then joined from its pieces in the runs.
import leb128
import sorted/numbers
import ./trigrams { Trigram }

// A trigram is sorted by one half and then the other. In between, 32 bits hold an offset in the
// window and the half that isn't known from its place.
const offset_bits = 20
const offset_mask: u32 = (1 << offset_bits) - 1
const half_count = 1 << 12

// With larger windows there would be fewer pieces to join, but more of the sorting would miss the
// cache.
pub const window_size = 1 << 19

type Counts = [u32; half_count]

// The offsets in a window that are to be listed.
pub data Stretch { start: Size, end: Size }

// A piece is one trigram's positions in the run. Its head has the trigram, and then the first and
// the last offset. The distances from each to the next are in `gaps`, as in a compressed list.
pub type Run {
  base: Size,  // the position of offset 0
  heads: List<u64> = [],
  starts: List<u32> = [],  // where each piece's gaps start, and where the last one's end
  gaps: List<u8> = [],
}

// Gaps are copied this many at a time, so there are some spare bytes after them.
const copy_size = 32

// Space to make runs in. It's slow to clear, so each core keeps one.
pub type Sorter { by_low: List<u32> = [], sorted: List<u32> = [], draft: Run = Run { base: 0 } }

pub fn Sorter.new() -> Sorter { Sorter {} }

// The bytes have to go on for three more after each stretch. A trigram takes in the first two.
pub fn Sorter.run_of(edit self, bytes: [u8], stretches: [Stretch], base: Size) -> Run {
  require every stretch in stretches { stretch.start <= stretch.end <= window_size }

  var lows: Counts = [0; half_count], highs: Counts = [0; half_count]
  for stretch in stretches {
    count(bytes[stretch.start..stretch.end + 3], edit lows, edit highs)
  }

  size = to_starts(edit lows)
  _ = to_starts(edit highs)

  if size > @sorted.size {
    // Most windows are nearly full, so rounding up saves doing this again.
    room = min(size + size / 4, window_size)
    (@by_low, @sorted) = (List.filled(room, 0), List.filled(room, 0))
  }

  var start = 0
  for stretch in stretches {
    deal_by_low(bytes[stretch.start..stretch.end + 3], u32(stretch.start), edit lows, edit @by_low)
  }

  for low, end in lows {
    if end > start {
      deal_by_high(@by_low[start..end], u32(low), edit highs, edit @sorted)
    }

    start = end
  }

  @draft.heads.clear()
  @draft.starts.clear()
  @draft.gaps.clear()
  start = 0
  for high, end in highs {
    if end > start {
      @draft.add_pieces(u64(high), @sorted[start..end], edit @by_low[..end - start])
    }

    start = end
  }

  @draft.starts.push(u32(@draft.gaps.size))
  @draft.gaps.grow_by(copy_size, 0)
  Run { ..copy @draft, base }  // A copy has no spare room.
}

fn count(bytes: [u8], edit lows: Counts, edit highs: Counts) {
  for at in 0..bytes.size - 3 {
    four = bytes.load_be32(at)
    lows[(four >> 8) % half_count] += 1
    highs[four >> offset_bits] += 1
  }
}

// Turns each count into the total of those before it, and returns the total of all.
fn to_starts(edit counts: Counts) -> Size {
  var total: u32 = 0
  for edit item in counts { (item, total) = (total, total + item) }
  total
}

// A place is written to soon after this many before it, so it's worth fetching then.
const write_ahead = 12

fn deal_by_low(bytes: [u8], first_offset: u32, edit next: Counts, edit out: [u32]) {
  require first_offset + bytes.size - 3 <= window_size

  for at in 0..bytes.size - 3 {
    four = bytes.load_be32(at)
    edit slot = next[(four >> 8) % half_count]
    to = Int(slot)
    out.prefetch(to + write_ahead)
    out[to] = (four & ~offset_mask) | u32(first_offset + at)
    slot = u32(to + 1)
  }
}

fn deal_by_high(items: [u32], low: u32, edit next: Counts, edit out: [u32]) {
  low_half = low << offset_bits
  for item in items {
    edit slot = next[item >> offset_bits]
    to = Int(slot)
    out.prefetch(to + write_ahead)
    out[to] = low_half | (item & offset_mask)
    slot = u32(to + 1)
  }
}

// Adds the pieces of the trigrams that have this high half.
simd fn Run.add_pieces(edit self, high: u64, items: [u32], edit codes: [u32]) {
  require codes.size == items.size > 0

  // A code has a gap's bytes, and their number in its top byte. It's 0 where a piece starts.
  var size: u32 = 0
  for i in 1..items.size {
    gap = i32(items[i] & offset_mask) - i32(items[i - 1] & offset_mask)
    spread = u32((gap & 0x7f) | ((gap & 0x3f80) << 1) | ((gap & 0x1f_c000) << 2))
    second: u32 = if gap >= 1 << 7 { 0x0200_0080 } else { 0x0100_0000 }
    third: u32 = if gap >= 1 << 14 { 0x0100_8000 } else { 0 }
    is_same = (items[i] ^ items[i - 1]) >> offset_bits == 0
    codes[i] = if is_same { spread | second | third } else { 0 }
    size += codes[i] >> 24
  }

  var at = @gaps.size, first = 0
  @gaps.grow_by(Int(size) + 3, 0)
  while first < items.size {
    @starts.push(u32(at))
    last = first + put_codes(codes[first + 1..], edit @gaps, edit at)
    @heads.push((high << 52) | (u64(items[first]) << offset_bits) | u64(items[last] & offset_mask))
    first = last + 1
  }

  @gaps.truncate(at)
}

// Writes the codes that come before the first 0, and returns how many that is.
inline fn put_codes(codes: [u32], edit out: [u8], edit at: Int) -> Size {
  for i, code in codes {
    if code == 0 { return i }
    out.store_le32(at, code)
    at += Int(code >> 24)
  }

  codes.size
}

fn trigram_of(head: u64) -> Trigram { Int(head >> (2 * offset_bits)) }

// The trigrams from `low` up to `end`.
pub data Share { low: Int, end: Int }

// Divides all the trigrams into shares whose lists should take about this many bytes.
pub fn shares(runs: [Run], size: Size) -> List<Share> {
  var found = List<Share>(), low = 0, reached = 0
  if runs.max_by(run => run.gaps.size) is some(sample) {
    for i, head in sample.heads {
      before = (Int(sample.starts[i]) + 8 * i) * runs.size
      if before - reached < size { continue }
      found.push(Share { low, end: trigram_of(head) })
      (low, reached) = (trigram_of(head), before)
    }
  }

  found.push(Share { low, end: 1 << 24 })
  found
}

// Adds the compressed list of each trigram in the share to `out`, in ascending order. After each,
// it calls `finish` with the trigram and where its list starts. The runs have to be in order.
pub fn join(
  runs: [Run],
  share: Share,
  edit out: List<u8>,
  finish: fn(edit List<u8>, Trigram, Size),
) {
  // A key has a piece's trigram, its run and its index there.
  var keys = List<u64>(), size = 0
  for number, run in runs {
    first = run.heads.partition_point(head => trigram_of(head) < share.low)
    end = run.heads.partition_point(head => trigram_of(head) < share.end)
    for i in first..end {
      keys.push((u64(trigram_of(run.heads[i])) << 40) + (u64(number) << offset_bits) + u64(i))
    }

    for at in Int(run.starts[first])..Int(run.starts[end]) by 64 { run.gaps.prefetch(at) }
    for i in first..end by 16 { run.starts.prefetch(i) }
    size += Int(run.starts[end] - run.starts[first])
  }

  numbers.sort_u64s(edit keys)
  out.reserve(size + 8 * keys.size + copy_size)
  var previous = 0, list_start = out.size
  for k, key in keys {
    run = runs[Int((key >> offset_bits) & offset_mask)]
    i = Int(key & offset_mask)
    head = run.heads[i]
    leb128.put(edit out, u64(run.base + Int((head >> offset_bits) & offset_mask) - previous))
    previous = run.base + Int(head & offset_mask)

    (start, end) = (Int(run.starts[i]), Int(run.starts[i + 1]))
    if end - start <= copy_size {
      out.extend(run.gaps[start..start + copy_size])
      out.truncate(out.size - copy_size + end - start)
    } else {
      out.extend(run.gaps[start..end])
    }

    if k + 1 == keys.size or trigram_of(keys[k + 1]) != trigram_of(key) {
      finish(edit out, trigram_of(key), list_start)
      (previous, list_start) = (0, out.size)
    }
  }
}
