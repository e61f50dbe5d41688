// A pile is many documents in one buffer, which is much quicker than an allocation for each.
import sorted/numbers
import ./documents
import ./layout

// An id is at `start` in the pile's bytes, and its text follows it. In a change, a marked item is a
// removal.
pub data Item { start: Size, id_size: Size, text_size: Size, is_marked: Bool = false }

pub fn Item.size(self) -> Size { documents.size_of(@id_size, @text_size) }

// The items are in the order that they were added, with no bytes between them.
pub data Pile { bytes: List<u8> = [], items: List<Item> = [] }

pub inline fn Pile.id(self, item: Item) -> [u8] { @bytes[item.start..item.start + item.id_size] }

pub inline fn Pile.text(self, item: Item) -> [u8] {
  @bytes[item.start + item.id_size..item.start + item.id_size + item.text_size]
}

// The total of the items' sizes.
pub fn Pile.size(self) -> Size { @bytes.size + @items.size * documents.size_of(0, 0) }

pub fn Pile.add(edit self, id: [u8], text: [u8]) {
  @items.push(Item { start: @bytes.size, id_size: id.size, text_size: text.size })
  @bytes.extend(id)
  @bytes.extend(text)
}

pub fn Pile.add_marked(edit self, id: [u8], text: [u8] = []) {
  @add(id, text)
  @items[@items.size - 1].is_marked = true
}

// Adds some items that are next to each other in another pile.
pub fn Pile.add_from(edit self, other: Pile, items: [Item]) {
  start = items.first()?.start else return
  for item in items {
    @items.push(Item { ..item, start: @bytes.size + item.start - start })
  }

  @bytes.extend(other.bytes_of(items))
}

// Returns the ids and texts of some items that are next to each other.
pub inline fn Pile.bytes_of(self, items: [Item]) -> [u8] {
  last = items.last() else return []
  @bytes[items[0].start..last.start + last.id_size + last.text_size]
}

// Keeps the buffer's memory for the items that come next.
pub fn Pile.remove_first(edit self, count: Size) {
  size = @items.get(count)?.start else @bytes.size
  @bytes.remove_range(0, size)
  @items.remove_range(0, count)
  for edit item in @items { item.start -= size }
}

// Removes the items from `at` on, and returns them in a pile that has room to grow.
pub fn Pile.split_off(edit self, at: Size) -> Pile {
  var rest = Pile {}
  rest.bytes.reserve(1 << 20)
  rest.add_from(self, @items[at..])
  @bytes.truncate(@bytes.size - rest.bytes.size)
  @items.truncate(at)
  rest
}

// Passes on and removes each run of items that fills a segment, as long as an item is left after
// it.
pub fn Pile.take_full<E>(edit self, segment_size: Size, use: fn(Pile, [Item]) fails E) {
  var first = 0, size = 0
  for i in 0..@items.size {
    if size >= segment_size or i - first == layout.max_documents {
      use(self, @items[first..i])
      (first, size) = (i, 0)
    }

    size += @items[i].size()
  }

  if first > 0 { @remove_first(first) }
}

// Returns the last of these items that has each id, in the order of the ids.
pub fn Pile.latest(self, items: [Item]) -> List<Item> {
  // A key has the next few bytes of an id, and below them the item's index. Keys that tie on those
  // bytes are sorted again by the next few. An id has no zero byte, so zeros mark its end.
  index_bits = u64(items.size).bit_width().round_up(8)
  index_mask = (u64(1) << index_bits) - 1
  var keys = List.filled_by(items.size, i => u64(i)), found = List<Item>()
  var ties: List<(Size, Size, Size)> = [(0, items.size, 0)]  // The lowest range comes last.
  while ties.pop() is some((low, high, depth)) {
    if high == low { continue }
    last = items[Int(keys[high - 1] & index_mask)]
    if high == low + 1 or (depth > 0 and (keys[low] >> index_bits) & 0xff == 0) {
      found.push(last)
      continue
    }

    for edit key in keys[low..high] {
      rest = @id(items[Int(key & index_mask)])[depth..]
      key = (rest.load_le64_padded().swap_bytes() & ~index_mask) | (key & index_mask)
    }

    numbers.sort_u64s(edit keys[low..high])
    var end = high
    for at in reverse low..high {
      if at == low or (keys[at - 1] ^ keys[at]) > index_mask {
        ties.push((at, end, depth + 8 - index_bits / 8))
        end = at
      }
    }
  }

  found
}
