// Why sorting ids a few bytes at a time leaves the last item that has each, in order.
part of piles

spec fn byte_at(id: [u8], at: Int) -> u8 { id.get(at) else 0 }

spec fn agree(a: [u8], b: [u8], depth: Int) -> Bool {
  every at in 0..depth { byte_at(a, at) == byte_at(b, at) }
}

spec fn top_byte(key: u64, k: Int) -> u8 {
  if 0 <= k < 8 { u8.wrap(key >> (56 - 8 * k)) } else { 0 }
}

spec fn id_for(ids: [List<u8>], bits: IndexBits, key: u64) -> [u8] {
  ids.get(index_of(key, bits)) else []
}

// The key has its id's bytes from `depth` on.
spec fn is_key(ids: [List<u8>], bits: IndexBits, depth: Int, key: u64) -> Bool {
  every k in 0..8 - bits / 8 {
    top_byte(key, k) == byte_at(id_for(ids, bits, key), depth + k)
  }
}

// The keys are for items that come in this order, and whose ids agree and are below all later ones.
spec fn is_tie(ids: [List<u8>], bits: IndexBits, keys: [u64], tie: Tie) -> Bool {
  is_group(ids, bits, keys, tie)
    and (every q in tie.low..tie.high {
      every p in tie.low..q { index_of(keys[p], bits) < index_of(keys[q], bits) }
    })
    and (tie.depth == 0
      or last_byte_of(keys[tie.low], bits)
        == byte_at(id_for(ids, bits, keys[tie.low]), tie.depth - 1))
}

spec fn is_group(ids: [List<u8>], bits: IndexBits, keys: [u64], tie: Tie) -> Bool {
  tie.low < tie.high <= keys.size and every p in tie.low..tie.high {
    index_of(keys[p], bits) < ids.size
      and (every q in tie.low..tie.high {
        agree(id_for(ids, bits, keys[p]), id_for(ids, bits, keys[q]), tie.depth)
      })
      and every q in tie.high..keys.size { id_for(ids, bits, keys[p]) < id_for(ids, bits, keys[q]) }
  }
}

// The keys before this have been dealt with.
spec fn done_below(ties: [Tie], ids: [List<u8>]) -> Size {
  ties.last()?.low else min(ids.size, 1 << 56)
}

// The ties cover the rest of the keys.
spec fn is_sorting(ids: [List<u8>], bits: IndexBits, keys: [u64], ties: [Tie]) -> Bool {
  keys.size == ids.size <= 1 << 56 and every t, tie in ties {
    is_tie(ids, bits, keys, tie)
      and tie.high == (if t == 0 { keys.size } else { ties[t - 1].low })
      and every u in 0..t { tie.high <= ties[u].low }
  }
}

spec fn has_index(keys: [u64], bits: IndexBits, low: Size, high: Int, index: Int) -> Bool {
  any p in low..min(high, keys.size) { index_of(keys[p], bits) == index }
}

// Each item's id has been picked, or else the item is among the rest, whose ids are all higher.
spec fn is_picking(
  ids: [List<u8>],
  bits: IndexBits,
  keys: [u64],
  done: Size,
  picked: [Size],
) -> Bool {
  are_last(picked, ids)
    and (every i in picked {
      every q in done..keys.size { ids[i] < id_for(ids, bits, keys[q]) }
    })
    and every index, id in ids {
      (any i in picked { ids[i] == id }) or has_index(keys, bits, done, keys.size, index)
    }
}

proof fn starts_sorting(ids: [List<u8>], bits: IndexBits, keys: [u64], ties: [Tie]) {
  require keys.size == ids.size < 1 << bits, every i, key in keys { key == i }
  require if keys.size == 0 {
    ties.size == 0
  } else {
    ties == [Tie { low: 0, high: keys.size, depth: 0 }]
  }

  claim is_sorting(ids, bits, keys, ties) and is_picking(ids, bits, keys, done_below(ties, ids), [])

  prove every i in 0..keys.size { index_of(keys[i], bits) == i }
}

proof fn ended_ids_are_equal(a: [u8], b: [u8], depth: Int) {
  require every byte in a { byte != 0 }, every byte in b { byte != 0 }
  require depth > 0, agree(a, b, depth), byte_at(a, depth - 1) == 0
  claim a == b
}

proof fn settles(ids: [List<u8>], bits: IndexBits, keys: [u64], ties: [Tie], picked: [Size]) {
  require have_no_zero(ids), ties.size > 0, is_sorting(ids, bits, keys, ties)

  spec tie = ties[ties.size - 1]

  require is_picking(ids, bits, keys, tie.low, picked)
  require tie.high == tie.low + 1 or (tie.depth > 0 and last_byte_of(keys[tie.low], bits) == 0)

  spec rest = ties[..ties.size - 1]
  spec last = index_of(keys[tie.high - 1], bits)
  claim is_sorting(ids, bits, keys, rest) and done_below(rest, ids) == tie.high
  claim is_picking(ids, bits, keys, tie.high, picked + [last])

  prove is_tie(ids, bits, keys, tie)
  prove every p in tie.low..tie.high {
    id_for(ids, bits, keys[p]) == id_for(ids, bits, keys[tie.low])
  } by {
    if tie.high > tie.low + 1 {
      ended_ids_are_equal(id_for(ids, bits, keys[tie.low]), id_for(ids, bits, keys[p]), tie.depth)
    }
  }
}

proof fn keeps_top_bytes(word: u64, key: u64, bits: IndexBits, made: u64) {
  spec index_mask = u64((1 << bits) - 1)

  require made == (word.swap_bytes() & ~index_mask) | (key & index_mask)

  claim index_of(made, bits) == index_of(key, bits)
  claim every k in 0..8 {
    k >= 8 - bits / 8 or top_byte(made, k) == u8.wrap(word >> (8 * k))
  }
}

spec fn have_distinct_indexes(keys: [u64], bits: IndexBits) -> Bool {
  every q in 0..keys.size {
    every p in 0..q { index_of(keys[p], bits) != index_of(keys[q], bits) }
  }
}

// `keys` are for the same items as `before`, and are in the order of their next bytes.
spec fn are_resorted(
  ids: [List<u8>],
  bits: IndexBits,
  depth: Int,
  before: [u64],
  keys: [u64],
) -> Bool {
  (every key in keys {
    is_key(ids, bits, depth, key) and has_index(before, bits, 0, before.size, index_of(key, bits))
  })
    and (every key in before { has_index(keys, bits, 0, keys.size, index_of(key, bits)) })
    and if have_distinct_indexes(before, bits) {
      every q in 0..keys.size {
        every p in 0..q { keys[p] < keys[q] }
      }
    }
}

proof fn sorts_keys(
  ids: [List<u8>],
  bits: IndexBits,
  depth: Int,
  before: [u64],
  loaded: [u64],
  keys: [u64],
) {
  require loaded.size == before.size,
    is_permutation(keys, loaded),
    every i in 1..keys.size { keys[i - 1] <= keys[i] }
  require every p, key in loaded {
    index_of(key, bits) == index_of(before[p], bits) and is_key(ids, bits, depth, key)
  }

  claim are_resorted(ids, bits, depth, before, keys)
}

spec fn is_sorted_tie(ids: [List<u8>], bits: IndexBits, keys: [u64], tie: Tie) -> Bool {
  is_group(ids, bits, keys, tie) and every q in tie.low..tie.high {
    is_key(ids, bits, tie.depth, keys[q]) and every p in tie.low..q { keys[p] < keys[q] }
  }
}

proof fn resorted(
  ids: [List<u8>],
  bits: IndexBits,
  before: [u64],
  keys: [u64],
  ties: [Tie],
  picked: [Size],
) {
  require ties.size > 0, is_sorting(ids, bits, before, ties), keys.size == before.size

  spec tie = ties[ties.size - 1]

  require is_picking(ids, bits, before, tie.low, picked)
  require are_resorted(ids, bits, tie.depth, before[tie.low..tie.high], keys[tie.low..tie.high])
  require every p in tie.high..keys.size { keys[p] == before[p] }

  spec rest = ties[..ties.size - 1]
  claim is_sorting(ids, bits, keys, rest) and done_below(rest, ids) == tie.high
  claim is_sorted_tie(ids, bits, keys, tie) and is_picking(ids, bits, keys, tie.low, picked)

  stays_group(ids, bits, before, keys, tie)
}

spec fn have_same_indexes(a: [u64], b: [u64], bits: IndexBits, tie: Tie) -> Bool {
  tie.high <= a.size == b.size
    and (every p in tie.high..a.size { a[p] == b[p] })
    and (every p in tie.low..tie.high {
      has_index(a, bits, tie.low, tie.high, index_of(b[p], bits))
    })
    and every p in tie.low..tie.high { has_index(b, bits, tie.low, tie.high, index_of(a[p], bits)) }
}

proof fn stays_group(ids: [List<u8>], bits: IndexBits, before: [u64], keys: [u64], tie: Tie) {
  require is_tie(ids, bits, before, tie),
    keys.size == before.size,
    every p in tie.high..keys.size { keys[p] == before[p] }

  spec own = keys[tie.low..tie.high]
  spec own_before = before[tie.low..tie.high]

  require are_resorted(ids, bits, tie.depth, own_before, own)

  claim is_sorted_tie(ids, bits, keys, tie) and have_same_indexes(before, keys, bits, tie)
}

// The keys from `low` up to `end` have the same bytes, and the next one's differ.
spec fn is_run(keys: [u64], bits: IndexBits, low: Int, end: Int, high: Int) -> Bool {
  0 <= low < end <= high <= keys.size
    and (every p in low..end { keys[p] >> bits == keys[end - 1] >> bits })
    and (end == high or keys[end - 1] >> bits != keys[end] >> bits)
}

spec fn first_difference(a: u64, b: u64) -> Int { (a ^ b).leading_zeros() / 8 }

proof fn compares_bytes(a: u64, b: u64, bits: IndexBits) {
  spec first = first_difference(a, b)
  claim if a <= b { a >> bits <= b >> bits }
  claim if a >> bits == b >> bits {
    (a < b) == (index_of(a, bits) < index_of(b, bits))
      and every k in 0..8 { k >= 8 - bits / 8 or top_byte(a, k) == top_byte(b, k) }
  }

  claim if a >> bits < b >> bits {
    0 <= first < 8 - bits / 8
      and top_byte(a, first) < top_byte(b, first)
      and every k in 0..8 { k >= first or top_byte(a, k) == top_byte(b, k) }
  }

  claim last_byte_of(a, bits) == top_byte(a, 7 - bits / 8)
}

proof fn is_lower(a: [u8], b: [u8], at: Int) {
  require at >= 0, every byte in a { byte != 0 }, agree(a, b, at), byte_at(a, at) < byte_at(b, at)
  require every byte in b { byte != 0 }
  claim a < b
}

proof fn compares_keys(ids: [List<u8>], bits: IndexBits, depth: Size, a: u64, b: u64) {
  spec x = id_for(ids, bits, a)
  spec y = id_for(ids, bits, b)

  require have_no_zero(ids),
    is_key(ids, bits, depth, a),
    is_key(ids, bits, depth, b),
    agree(x, y, depth)

  claim if a >> bits == b >> bits { agree(x, y, depth + 8 - bits / 8) }
  claim if a >> bits < b >> bits { x < y }

  compares_bytes(a, b, bits)

  if a >> bits < b >> bits { is_lower(x, y, depth + first_difference(a, b)) }
}

proof fn is_deeper_tie(ids: [List<u8>], bits: IndexBits, keys: [u64], tie: Tie, deeper: Tie) {
  require have_no_zero(ids),
    is_sorted_tie(ids, bits, keys, tie),
    deeper.depth == tie.depth + 8 - bits / 8
  require tie.low <= deeper.low, is_run(keys, bits, deeper.low, deeper.high, tie.high)
  claim is_tie(ids, bits, keys, deeper)

  prove every p in deeper.low..deeper.high {
    every q in deeper.low..deeper.high {
      agree(id_for(ids, bits, keys[p]), id_for(ids, bits, keys[q]), deeper.depth)
        and (p >= q or index_of(keys[p], bits) < index_of(keys[q], bits))
    }
  } by {
    compares_bytes(keys[p], keys[q], bits)
  }

  prove every p in deeper.low..deeper.high {
    every q in deeper.high..tie.high { id_for(ids, bits, keys[p]) < id_for(ids, bits, keys[q]) }
  } by {
    compares_keys(ids, bits, tie.depth, keys[p], keys[q])
  }
}
