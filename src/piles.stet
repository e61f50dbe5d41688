// A pile is many documents in one buffer, which is much quicker than an allocation for each.
part proofs/latest

import sorted/numbers
import ./documents
import ./layout

// What an item's text is.
pub type Kind =
  | document  // the text of the document that has its id
  | removal   // nothing, since a change is to remove that document
  | output    // the rest of what a search prints for that document, which begins with its id

// An id is at `start` in the pile's bytes, and its text follows it.
pub data Item { start: Size, id_size: Size, text_size: Size, kind: Kind = :document }

pub fn Item.size(self) -> Size { documents.size_of(@id_size, @text_size) }

// The items are in the order that they were added, with no bytes between them.
pub data Pile { bytes: List<u8> = [], items: List<Item> = [] }

pub inline fn Pile.id(self, item: Item) -> [u8] { @bytes[item.start..item.start + item.id_size] }

pub inline fn Pile.text(self, item: Item) -> [u8] {
  @bytes[item.start + item.id_size..item.start + item.id_size + item.text_size]
}

// The total of the items' sizes.
pub fn Pile.size(self) -> Size { @bytes.size + @items.size * documents.size_of(0, 0) }

pub fn Pile.add(edit self, id: [u8], text: [u8]) {
  @items.push(Item { start: @bytes.size, id_size: id.size, text_size: text.size })
  @bytes.extend(id)
  @bytes.extend(text)
}

pub fn Pile.add_removal(edit self, id: [u8]) {
  @items.push(Item { start: @bytes.size, id_size: id.size, text_size: 0, kind: :removal })
  @bytes.extend(id)
}

// Adds some items that are next to each other in another pile.
pub fn Pile.add_from(edit self, other: Pile, items: [Item]) {
  start = items.first()?.start else return
  for item in items {
    @items.push(Item { ..item, start: @bytes.size + item.start - start })
  }

  @bytes.extend(other.bytes_of(items))
}

// Returns the ids and texts of some items that are next to each other.
pub inline fn Pile.bytes_of(self, items: [Item]) -> [u8] {
  last = items.last() else return []
  @bytes[items[0].start..last.start + last.id_size + last.text_size]
}

// Keeps the buffer's memory for the items that come next.
pub fn Pile.remove_first(edit self, count: Size) {
  size = @items.get(count)?.start else @bytes.size
  @bytes.remove_range(0, size)
  @items.remove_range(0, count)
  for edit item in @items { item.start -= size }
}

// Removes the items from `at` on, and returns them in a pile that has room to grow.
pub fn Pile.split_off(edit self, at: Size) -> Pile {
  var rest = Pile {}
  rest.bytes.reserve(1 << 20)
  rest.add_from(self, @items[at..])
  @bytes.truncate(@bytes.size - rest.bytes.size)
  @items.truncate(at)
  rest
}

// Passes on and removes each run of items that fills a segment, as long as an item is left after
// it.
pub fn Pile.take_full<E>(edit self, segment_size: Size, use: fn(Pile, [Item]) fails E) {
  var first = 0, size = 0
  for i in 0..@items.size {
    if size >= segment_size or i - first == layout.max_documents {
      use(self, @items[first..i])
      (first, size) = (i, 0)
    }

    size += @items[i].size()
  }

  if first > 0 { @remove_first(first) }
}

pub spec fn Pile.ids_of(self, items: [Item]) -> [List<u8>] {
  items.map(item => @bytes.slice(item.start, item.start + item.id_size) else [])
}

pub spec fn have_no_zero(ids: [List<u8>]) -> Bool {
  every id in ids {
    every byte in id { byte != 0 }
  }
}

// These indexes are those of the last item that has each id, in the order of the ids.
pub spec fn are_latest(picked: [Size], ids: [List<u8>]) -> Bool {
  are_last(picked, ids) and every id in ids {
    any i in picked { ids[i] == id }
  }
}

spec fn are_last(picked: [Size], ids: [List<u8>]) -> Bool {
  (every i in picked {
    i < ids.size and every later in i + 1..ids.size { ids[later] != ids[i] }
  })
    and every k in 0..picked.size {
      every j in 0..k { ids[picked[j]] < ids[picked[k]] }
    }
}

// A key has the next few bytes of an id, and below them the item's index, in so many bits.
type IndexBits = Int where 0 <= it <= 56 and it % 8 == 0

// The ids of `keys[low..high]` are the same for their first `depth` bytes.
data Tie { low: Size, high: Size, depth: Size }

// Returns the last of these items that has each id, in the order of the ids.
pub fn Pile.latest(self, items: [Item]) -> List<Item> {
  spec ids = @ids_of(items)
  claim if have_no_zero(ids) {
    any picked: List<Size> {
      are_latest(picked, ids)
        and result.size == picked.size
        and every j, i in picked { result[j] == items[i] }
    }
  }

  // Keys that tie are sorted again by the next few bytes. An id has no zero byte, so zeros mark its
  // end.
  bits: IndexBits = u64(items.size).bit_width().round_up(8)
  var keys = List.filled_by(items.size, i => u64(i)), found = List<Item>()
  var ties: List<Tie> = []  // The lowest comes last.
  if not items.is_empty() { ties.push(Tie { low: 0, high: items.size, depth: 0 }) }
  spec var picked = List<Size>()
  proof starts_sorting(ids, bits, keys, ties)
  while ties.last() is some(last_tie) {
    invariant keys.size == items.size and found.size == picked.size
    invariant every j, i in picked { i < items.size and found[j] == items[i] }
    invariant if have_no_zero(ids) {
      is_sorting(ids, bits, keys, ties)
        and is_picking(ids, bits, keys, done_below(ties, ids), picked)
    }

    tie = copy last_tie
    spec before = ties
    _ = ties.pop()
    if tie.high == tie.low + 1 or (tie.depth > 0 and last_byte_of(keys[tie.low], bits) == 0) {
      last = index_of(keys[tie.high - 1], bits)
      found.push(items[last])
      proof if have_no_zero(ids) { settles(ids, bits, keys, before, picked) }
      spec picked = picked + [last]
      continue
    }

    spec unsorted = keys
    @sort_keys(items, bits, tie.depth, edit keys[tie.low..tie.high])
    proof if have_no_zero(ids) { resorted(ids, bits, unsorted, keys, before, picked) }
    split(keys, bits, tie, edit ties, proof_only(ids))
  }

  prove if have_no_zero(ids) { are_latest(picked, ids) }
  found
}

inline fn index_of(key: u64, bits: IndexBits) -> Size { Int(key & ((u64(1) << bits) - 1)) }

inline fn last_byte_of(key: u64, bits: IndexBits) -> u8 { u8.wrap(key >> bits) }

// Gives each key the bytes of its id from `depth` on, and sorts them.
inline fn Pile.sort_keys(self, items: [Item], bits: IndexBits, depth: Size, edit keys: [u64]) {
  spec ids = @ids_of(items)
  claim keys.size == old keys.size and are_resorted(ids, bits, depth, old keys, keys)

  for at in 0..keys.size {
    rest = @id(items[index_of(keys[at], bits)])[depth..]
    keys[at] = with_bytes(keys[at], bits, rest)
  }

  spec loaded = keys
  numbers.sort_u64s(edit keys)
  proof sorts_keys(ids, bits, depth, old keys, loaded, keys)
}

inline fn with_bytes(key: u64, bits: IndexBits, rest: [u8]) -> u64 {
  claim index_of(result, bits) == index_of(key, bits)
  claim every k in 0..8 - bits / 8 { top_byte(result, k) == byte_at(rest, k) }

  (word, index_mask) = (rest.load_le64_padded(), (u64(1) << bits) - 1)
  made = (word.swap_bytes() & ~index_mask) | (key & index_mask)
  proof keeps_top_bytes(word, key, bits, made)
  made
}

// Adds a deeper tie for each run of these sorted keys that have the same bytes.
inline fn split(
  keys: [u64],
  bits: IndexBits,
  tie: Tie,
  edit ties: List<Tie>,
  ids: ProofOnly<List<List<u8>>>,
) {
  spec is_ready = have_no_zero(ids)
    and is_sorting(ids, bits, keys, old ties)
    and done_below(old ties, ids) == tie.high
    and is_sorted_tie(ids, bits, keys, tie)
  claim if is_ready {
    is_sorting(ids, bits, keys, ties) and done_below(ties, ids) == tie.low
  }

  var end = tie.high
  for at in reverse tie.low..tie.high {
    invariant if is_ready {
      is_sorting(ids, bits, keys, ties)
        and done_below(ties, ids) == end
        and at <= end <= tie.high
        and (at > tie.low) == (end > tie.low)
        and (at == tie.low or is_run(keys, bits, at - 1, end, tie.high))
    }

    if at == tie.low or keys[at - 1] >> bits != keys[at] >> bits {
      deeper = Tie { low: at, high: end, depth: tie.depth + 8 - bits / 8 }
      proof if is_ready { is_deeper_tie(ids, bits, keys, tie, deeper) }
      ties.push(deeper)
      end = at
    }
  }
}
