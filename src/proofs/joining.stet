// Why joining the runs' sublists in the order of their keys gives each trigram's whole list.
part of runs

spec fn shifted(offsets: [Size], base: Base) -> [Size] {
  offsets.map(offset => base + min(offset, window_size))
}

proof fn shift_keeps_gaps(offsets: [Size], previous: Size, base: Base) {
  require previous < window_size, every offset in offsets { offset < window_size }
  claim encoding(shifted(offsets, base), base + previous) == encoding(offsets, previous)
  decreases offsets.size

  if offsets.first() is some(first) { shift_keeps_gaps(offsets[1..], first, base) }
}

proof fn encodings_join(a: [Size], b: [Size], previous: Size) {
  claim encoding(a + b, previous) == encoding(a, previous) + encoding(b, a.last() else previous)
  decreases a.size

  if a.first() is some(first) { encodings_join(a[1..], b, first) }
}

proof fn joins_sublist(so_far: [Size], head: u64, gaps: [u8], entries: [Entry], base: Base) {
  spec distance = base + first_of(head) - (so_far.last() else 0)

  require ascends(so_far), is_sublist(head, gaps, entries), distance >= 0

  spec offsets = offsets_of(entries, trigram_of(head))
  spec all = so_far + shifted(offsets, base)
  claim ascends(all) and all.last() == base + last_of(head)
  claim encoding(all, 0) == encoding(so_far, 0) + leb128.encoding(distance) + gaps

  shift_keeps_gaps(offsets[1..], offsets[0], base)
  prove shifted(offsets, base)[1..] == shifted(offsets[1..], base)
  encodings_join(so_far, shifted(offsets, base), 0)
}

// The key stands for a sublist in the share.
spec fn is_key(key: u64, runs: [Run], share: Share) -> Bool {
  run_number_of(key) < runs.size
    and index_of(key) < runs[run_number_of(key)].sublists.heads.size
    and trigram_of(runs[run_number_of(key)].sublists.heads[index_of(key)]) == trigram_of(key)
    and share.low <= trigram_of(key) < share.end
}

spec fn has_key(keys: [u64], trigram: Int, number: Int) -> Bool {
  any key in keys { trigram_of(key) == trigram and run_number_of(key) == number }
}

spec fn comes_before(key: u64, number: Int, index: Int) -> Bool {
  run_number_of(key) < number or (run_number_of(key) == number and index_of(key) < index)
}

// There's one key for each sublist in the share that comes before this one.
spec fn are_gathered(keys: [u64], runs: [Run], share: Share, number: Int, index: Int) -> Bool {
  (every key in keys {
    is_key(key, runs, share) and comes_before(key, number, index)
  })
    and (every j in 0..keys.size {
      every i in 0..j { keys[i] != keys[j] }
    })
    and every n, run in runs {
      every i, head in run.sublists.heads {
        if (n < number or (n == number and i < index))
            and share.low <= trigram_of(head) < share.end {
          has_key(keys, trigram_of(head), n)
        }
      }
    }
}

proof fn one_more_key(keys: [u64], runs: [Run], share: Share, key: u64) {
  require are_gathered(keys, runs, share, run_number_of(key), index_of(key)),
    is_key(key, runs, share)
  claim are_gathered(keys + [key], runs, share, run_number_of(key), index_of(key) + 1)
}

spec fn is_below(a: u64, b: u64) -> Bool {
  trigram_of(a) < trigram_of(b)
    or (trigram_of(a) == trigram_of(b) and run_number_of(a) < run_number_of(b))
}

// There's one key for each sublist in the share, in the order of their trigrams and then their
// runs.
spec fn are_keys(keys: [u64], runs: [Run], share: Share) -> Bool {
  (every key in keys { is_key(key, runs, share) })
    and (every j in 0..keys.size {
      every i in 0..j { is_below(keys[i], keys[j]) }
    })
    and every n, run in runs {
      every head in run.sublists.heads {
        if share.low <= trigram_of(head) < share.end { has_key(keys, trigram_of(head), n) }
      }
    }
}

proof fn sorted_keys(gathered: [u64], keys: [u64], runs: [Run], share: Share) {
  require are_gathered(gathered, runs, share, runs.size, 0), is_permutation(keys, gathered)
  require every i in 1..keys.size { keys[i - 1] <= keys[i] }
  claim are_keys(keys, runs, share)

  prove every key in keys { is_key(key, runs, share) }

  prove every j in 0..keys.size {
    every i in 0..j { keys[i] < keys[j] }
  }
}

// Runs that have no key for a trigram add nothing to its list.
proof fn none_between(keys: [u64], runs: [Run], share: Share, trigram: Int, from: Int, to: Int) {
  require are_keys(keys, runs, share),
    share.low <= trigram < share.end,
    0 <= from <= to <= runs.size
  require every key in keys {
    trigram_of(key) != trigram or not (from <= run_number_of(key) < to)
  }

  claim listed(runs[..to], trigram) == listed(runs[..from], trigram)
  decreases to - from

  if from < to {
    none_between(keys, runs, share, trigram, from, to - 1)
    spec run = runs[to - 1]
    prove not has_head(run.sublists.heads, trigram)
  }
}

// Whether a list starts with `keys[k]`, or they've all ended.
spec fn is_first(keys: [u64], k: Int) -> Bool {
  k <= 0 or k >= keys.size or trigram_of(keys[k - 1]) != trigram_of(keys[k])
}

proof fn around_key(keys: [u64], k: Int, runs: [Run], share: Share) {
  require are_keys(keys, runs, share), 0 <= k < keys.size

  spec trigram = trigram_of(keys[k])
  spec n = run_number_of(keys[k])
  spec from = if is_first(keys, k) { 0 } else { run_number_of(keys[k - 1]) + 1 }
  claim is_key(keys[k], runs, share) and from <= n
  claim k + 1 == keys.size or trigram <= trigram_of(keys[k + 1])
  claim listed(runs[..n + 1], trigram)
    == listed(runs[..from], trigram) + shifted(offsets_of(runs[n].entries, trigram), runs[n].base)
  claim if is_first(keys, k + 1) { listed(runs, trigram) == listed(runs[..n + 1], trigram) }

  none_between(keys, runs, share, trigram, from, n)
  if is_first(keys, k + 1) { none_between(keys, runs, share, trigram, n + 1, runs.size) }
}
