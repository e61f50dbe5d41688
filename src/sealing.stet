// Writes a segment, as src/layout.stet describes it. A large one is made on all cores.
import cores
import io
import parallel
import sorted/numbers
import ./layout { Layout }
import ./piles { Item, Pile }
import ./positions
import ./records
import ./runs { Run, Share, Sorter, Stretch, window_size }
import ./sealed_file { Identity }
import ./tables

// The lists are joined and written in shares of about this size.
const share_size = 256 << 10

// The items have to be in the order of their ids.
pub fn write(file: io.File, identity: Identity, pile: Pile, items: [Item], has_lists: Bool) {
  var groups = List<Group>(), group = Group {}
  for item in items {
    if not group.has_room_for(item) { groups.push(group.start_next()) }
    group.add(item)
  }

  groups.push(group)
  all_made = with Spaces = Pool {} {
    if groups is [only] {
      [write_group(file, identity, only, pile, items, has_lists)].list()
    } else {
      cores.map(groups, each_group => {
        write_group(
          file,
          identity,
          each_group,
          pile,
          items[each_group.first..each_group.end],
          has_lists,
        )
      })
    }
  }

  write_rest(file, identity, all_made)
}

// Does the same for the documents that `next` gives, a group at a time, so that they're never all
// in memory. Returns the source as that leaves it.
pub fn write_stream<Q: Owned, E: Copy>(
  file: io.File,
  identity: Identity,
  take source: Q,
  next: concurrent fn(edit Q) -> (Group, Pile)? fails E,
) -> Q {
  (all_made, rest) = with Spaces = Pool {} {
    cores.fold_stream(
      source,
      next,
      :in_order,
      List<Made>(),
      (take batch) => write_group(file, identity, batch.0, batch.1, batch.1.items, true),
      (edit so_far, take made) => so_far.push(made),
    )
  }

  write_rest(file, identity, all_made)
  rest
}

// Returns what `write` would write, for a segment that's small.
pub fn in_memory(identity: Identity, pile: Pile, items: [Item]) -> List<u8> {
  var space = Space {}, bytes = List.filled(layout.header_size, u8(0))
  made = space.make_records(identity, Group {}, pile, items)
  bytes.extend(space.bytes)

  var lists = Written { end: bytes.size }
  joined = join(identity, space.make_runs(layout.header_size), Share { low: 0, end: 1 << 24 })
  bytes.extend(joined.blocks)
  lists.add(joined)
  write_tables(identity, made, lists, (at, part) => {
    bytes.grow_to(at + part.size, 0)
    bytes[at..at + part.size].copy_from(part)
  })

  bytes
}

// The documents from `first` up to `end`, whose records fit in a window, or else one that doesn't.
pub type Group {
  first: Size = 0,
  pub readonly end: Size = 0,
  position: Size = layout.header_size,
  size: Size = 0,
}

pub fn Group.new() -> Group { Group {} }

pub fn Group.has_room_for(self, item: Item) -> Bool {
  @size == 0 or @size + records.size_of(item.id_size, item.text_size) <= window_size
}

pub fn Group.add(edit self, item: Item) {
  @end += 1
  @size += records.size_of(item.id_size, item.text_size)
}

// Makes this the empty group that comes next, and returns what it was.
pub fn Group.start_next(edit self) -> Group {
  replace(edit self, Group { first: @end, end: @end, position: @position + @size })
}

// What the rest of a segment needs from some of its documents.
type Made {
  ends: List<u64> = [],  // where each record ends
  id_keys: List<u64> = [],
  position_count: Size = 0,
  runs: List<Run> = [],
}

// Where a document's text is in its group's records.
data Extent { start: Size, end: Size }

// What a core works in, and hands on for another group.
type Space {
  bytes: List<u8> = [],  // the group's records
  texts: List<Extent> = [],
  sorter: Sorter = Sorter.new(),
}

locked port Spaces = Pool

port type Pool { idle: List<Space> = [] }

pub fn Pool.borrow(edit self) -> Space { @idle.pop() else Space {} }

pub fn Pool.give_back(edit self, take space: Space) { @idle.push(space) }

fn write_group(
  file: io.File,
  identity: Identity,
  group: Group,
  pile: Pile,
  items: [Item],
  has_lists: Bool,
) -> Made {
  var space = Spaces.borrow()
  space.bytes.clear()
  space.bytes.reserve_exact(group.size + 1)
  var made = space.make_records(identity, group, pile, items)
  file.write_at(group.position, space.bytes)
  if has_lists { made.runs = space.make_runs(group.position) }
  if group.size <= window_size { Spaces.give_back(space) }
  made
}

// Writes all that comes after the records.
fn write_rest(file: io.File, identity: Identity, take all_made: List<Made>) {
  var whole = Made {}
  for made in take all_made {
    whole.ends.extend(made.ends)
    whole.id_keys.extend(made.id_keys)
    whole.position_count += made.position_count
    whole.runs.append(take made.runs)
  }

  lists = write_lists(file, identity, whole.runs, whole.lists_start())
  whole.runs = []
  write_tables(identity, whole, lists, (at, bytes) => file.write_at(at, bytes))
}

fn Made.lists_start(self) -> Size { Size(@ends.last() else u64(layout.header_size)) }

// Writes the tables, and then the header.
fn write_tables<E>(
  identity: Identity,
  whole: Made,
  take lists: Written,
  write_at: fn(Size, [u8]) fails E,
) {
  var keys = copy whole.id_keys, rows = take lists.rows
  numbers.sort_u64s(edit keys)
  sections = Layout {
    document_count: keys.size,
    position_count: whole.position_count,
    trigram_count: rows.size / 2,
    lists_start: whole.lists_start(),
    tables_start: lists.end,
  }

  starts = [u64(layout.header_size)] + whole.ends
  rows.extend([layout.dictionary_key(1 << 24, lists.count), u64(lists.end)])
  for (at, words) in [
    (sections.starts().start, starts[..]),
    (sections.ids().start, keys[..]),
    (sections.dictionary().start, rows[..]),
  ] {
    write_at(at, tables.encode(words, identity, at))
  }

  write_at(0, sections.header(identity))
}

// `bytes` has to be empty.
fn Space.make_records(
  edit self,
  identity: Identity,
  group: Group,
  pile: Pile,
  items: [Item],
) -> Made {
  var made = Made {}
  @texts.clear()
  for i, item in items {
    if items.get(i + 4) is some(later) {
      for line in 0..4 { pile.bytes.prefetch(later.start + 64 * line) }
    }

    (id, text) = (pile.id(item), pile.text(item))
    start = @bytes.size + records.id_at + id.size
    @texts.push(Extent { start, end: start + text.size })
    records.put(edit @bytes, identity, group.position + @bytes.size, id, text)
    made.ends.push(u64(group.position + @bytes.size))
    made.id_keys.push(layout.id_key(id, group.first + i))
    made.position_count += text.size
  }

  made
}

fn Space.make_runs(edit self, position: Size) -> List<Run> {
  bases = List.filled_by(@bytes.size.ceil_div(window_size), i => Size(i * window_size))
  @bytes.push(0)  // Trigrams are read as four bytes.
  (bytes, texts) = (@bytes[..], @texts[..])
  if bases.size <= windows_per_job {
    return bases.map(base => run_at(edit @sorter, bytes, texts, base, position))
  }

  var made = List<Run>()
  for some_runs in take parallel.map(bases.chunks(windows_per_job).list(), job => {
    var sorter = Sorter.new()
    job.map(base => run_at(edit sorter, bytes, texts, base, position))
  }) {
    made.append(some_runs)
  }

  made
}

// A document that has more windows than this is sorted on several cores.
const windows_per_job = 4

fn run_at(edit sorter: Sorter, bytes: [u8], texts: [Extent], base: Size, position: Size) -> Run {
  inside = texts
    .filter(text => base < text.end and text.start < base + window_size)
    .map(text => Stretch {
      start: max(text.start - base, 0),
      end: min(text.end - base, window_size),
    })

  sorter.run_of(bytes[base..], inside, position + base)
}

// The lists that have been written, and their rows of the dictionary.
type Written { end: Size, count: Size = 0, rows: List<u64> = [] }

// Some lists' blocks, and their rows as if no list came before them.
type Joined { blocks: List<u8>, count: Size, rows: List<u64> }

fn write_lists(file: io.File, identity: Identity, all_runs: [Run], start: Size) -> Written {
  shares = runs.shares(all_runs, share_size)
  var written = Written { end: start }
  if all_runs.size <= 1 {
    for share in shares { written.write(file, join(identity, all_runs, share)) }
  } else {
    written = cores.fold(
      shares,
      :in_order,
      written,
      share => join(identity, all_runs, share),
      (edit so_far, take joined) => so_far.write(file, joined),
    )
  }

  written
}

fn join(identity: Identity, all_runs: [Run], share: Share) -> Joined {
  var blocks = List<u8>(), rows = List<u64>(), count = 0
  runs.join(all_runs, share, edit blocks, (edit out, trigram, start) => {
    rows.extend([layout.dictionary_key(trigram, count), u64(start)])
    count += positions.count_in(out[start..])
    sealed_file.end_block(edit out, start, identity, layout.list_place(trigram))
  })

  Joined { blocks, count, rows }
}

fn Written.write(edit self, file: io.File, joined: Joined) {
  file.write_at(@end, joined.blocks)
  @add(joined)
}

fn Written.add(edit self, joined: Joined) {
  for row in joined.rows.chunks(2) { @rows.extend([row[0] + u64(@count), row[1] + u64(@end)]) }
  @end += joined.blocks.size
  @count += joined.count
}
