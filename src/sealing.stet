// Writes a segment, as src/layout.stet describes it. A large one is made on all cores.
import cores
import io
import sorted/numbers
import ./layout { Layout }
import ./piles { Item, Pile }
import ./positions
import ./records
import ./runs { Run, Share, Sorter, Stretch, window_size }
import ./sealed_file
import ./tables

// The lists are joined and written in shares of about this size.
const share_size = 512 << 10

// The items have to be in the order of their ids.
pub fn write(file: io.File, number: Size, pile: Pile, items: [Item], has_lists: Bool) {
  var groups = List<Group>(), position = layout.header_size
  for i, item in items {
    size = records.size_of(item.id_size, item.text_size)
    if edit groups.last() is some(group) and group.size + size <= window_size {
      (group.end, group.size) = (i + 1, group.size + size)
    } else {
      groups.push(Group { first: i, end: i + 1, position, size })
    }

    position += size
  }

  all_made = make_each(groups.size, (at, edit space) => {
    var made = space.make_records(number, pile, items, groups[at])
    file.write_at(groups[at].position, space.bytes)
    if has_lists { made.runs = space.make_runs(groups[at]) }
    made
  })

  var id_keys = List<u64>(), all_runs = List<Run>()
  for made in take all_made {
    all_runs.append(take made.runs)
    id_keys.extend(made.id_keys)
  }

  lists = write_lists(file, number, all_runs, position)
  write_tables(number, items, id_keys, lists, (at, bytes) => file.write_at(at, bytes))
}

// Returns what `write` would write, for a segment that's small.
pub fn in_memory(number: Size, pile: Pile, items: [Item]) -> List<u8> {
  size = items.sum(item => records.size_of(item.id_size, item.text_size))
  group = Group { first: 0, end: items.size, position: layout.header_size, size }
  var space = Space {}, bytes = List.filled(layout.header_size, u8(0))
  made = space.make_records(number, pile, items, group)
  bytes.extend(space.bytes)

  var lists = Written { end: bytes.size }
  joined = join(number, space.make_runs(group), Share { low: 0, end: 1 << 24 })
  bytes.extend(joined.blocks)
  lists.add(joined)
  write_tables(number, items, take made.id_keys, lists, (at, part) => {
    bytes.grow_to(at + part.size, 0)
    bytes[at..at + part.size].copy_from(part)
  })

  bytes
}

// Writes the tables, and then the header.
fn write_tables<E>(
  number: Size,
  items: [Item],
  take id_keys: List<u64>,
  take lists: Written,
  write_at: fn(Size, [u8]) fails E,
) {
  var starts: List<u64> = [u64(layout.header_size)], keys = id_keys, rows = take lists.rows
  for i, item in items {
    starts.push(starts[i] + u64(records.size_of(item.id_size, item.text_size)))
  }

  numbers.sort_u64s(edit keys)
  sections = Layout {
    document_count: items.size,
    position_count: items.sum(item => item.text_size),
    trigram_count: rows.size / 2,
    lists_start: Size(starts[items.size]),
    tables_start: lists.end,
  }

  rows.extend([layout.dictionary_key(1 << 24, lists.count), u64(lists.end)])
  for (at, words) in [
    (sections.starts().start, starts[..]),
    (sections.ids().start, keys[..]),
    (sections.dictionary().start, rows[..]),
  ] {
    write_at(at, tables.encode(words, number, at))
  }

  write_at(0, sections.header(number))
}

// Records that fit in a window together, or one that doesn't.
type Group { first: Size, end: Size, position: Size, size: Size }
type Made { first: Size, runs: List<Run> = [], id_keys: List<u64> = [] }

// What a core keeps from one group to the next.
type Space {
  bytes: List<u8> = [],       // the group's records
  texts: List<Stretch> = [],  // where their texts are
  sorter: Sorter = Sorter.new(),
}

locked port Turns = Counter

port type Counter { next: Size = 0 }

pub fn Counter.take_next(edit self) -> Size { replace(edit @next, @next + 1) }

// Each core takes the next group whenever it's free. The results are in the groups' order.
fn make_each(
  count: Size,
  make: concurrent fn(Size, edit Space) -> Made fails io.Error,
) -> List<Made> {
  if count <= 1 {
    var space = Space {}
    return List.filled_by(count, at => make(at, edit space))
  }

  by_core = with Turns = Counter {} {
    cores.map(List.filled(min(cores.count(), count), 0), _ => {
      var space = Space {}, made = List<Made>()
      loop {
        at = Turns.take_next()
        if at >= count { return made }
        made.push(make(at, edit space))
      }
    })
  }

  var all_made = List<Made>()
  for made in take by_core { all_made.append(made) }
  all_made.sorted_by(made => made.first)
}

fn Space.make_records(edit self, number: Size, pile: Pile, items: [Item], group: Group) -> Made {
  var made = Made { first: group.first }
  @texts.clear()
  @bytes.clear()
  @bytes.reserve(group.size + 1)
  for ordinal in group.first..group.end {
    if items.get(ordinal + 4) is some(later) {
      for line in 0..4 { pile.bytes.prefetch(later.start + 64 * line) }
    }

    (id, text) = (pile.id(items[ordinal]), pile.text(items[ordinal]))
    start = @bytes.size + records.id_at + id.size
    @texts.push(Stretch { start, end: start + text.size })
    records.put(edit @bytes, number, group.position + @bytes.size, id, text)
    made.id_keys.push(layout.id_key(id, ordinal))
  }

  made
}

fn Space.make_runs(edit self, group: Group) -> List<Run> {
  var made = List<Run>()
  @bytes.push(0)  // Trigrams are read as four bytes.
  for base in 0..group.size by window_size {
    inside = @texts
      .filter(text => base < text.end and text.start < base + window_size)
      .map(text => Stretch {
        start: max(text.start - base, 0),
        end: min(text.end - base, window_size),
      })

    made.push(@sorter.run_of(@bytes[base..], inside, group.position + base))
  }

  made
}

// The lists that have been written, and their rows of the dictionary.
type Written { end: Size, count: Size = 0, rows: List<u64> = [] }

// Some lists' blocks, and their rows as if no list came before them.
type Joined { blocks: List<u8>, count: Size, rows: List<u64> }

fn write_lists(file: io.File, number: Size, all_runs: [Run], start: Size) -> Written {
  shares = runs.shares(all_runs, share_size)
  var written = Written { end: start }
  if all_runs.size <= 1 {
    for share in shares { written.write(file, join(number, all_runs, share)) }
  } else {
    written = cores.fold(
      shares,
      :in_order,
      written,
      share => join(number, all_runs, share),
      (edit so_far, take joined) => so_far.write(file, joined),
    )
  }

  written
}

fn join(number: Size, all_runs: [Run], share: Share) -> Joined {
  var blocks = List<u8>(), rows = List<u64>(), count = 0
  runs.join(all_runs, share, edit blocks, (edit out, trigram, start) => {
    rows.extend([layout.dictionary_key(trigram, count), u64(start)])
    count += positions.count_in(out[start..])
    sealed_file.end_block(edit out, start, number, layout.list_place(trigram))
  })

  Joined { blocks, count, rows }
}

fn Written.write(edit self, file: io.File, joined: Joined) {
  file.write_at(@end, joined.blocks)
  @add(joined)
}

fn Written.add(edit self, joined: Joined) {
  for row in joined.rows.chunks(2) { @rows.extend([row[0] + u64(@count), row[1] + u64(@end)]) }
  @end += joined.blocks.size
  @count += joined.count
}
