// Writes a segment, as src/layout.stet describes it. A large one is made on all cores.
import cores
import io
import sorted/numbers
import ./layout { Layout }
import ./piles { Item, Pile }
import ./positions
import ./records
import ./runs { Run, Share, Sorter, Stretch, window_size }
import ./sealed_file
import ./tables

// The lists are joined and written in shares of about this size.
const share_size = 512 << 10

// The items have to be in the order of their ids.
pub fn write(file: io.File, number: Size, pile: Pile, items: [Item], has_lists: Bool) {
  var starts: List<u64> = [u64(layout.header_size)], groups = List<Group>(), position_count = 0
  for i, item in items {
    size = records.size_of(item.id_size, item.text_size)
    if edit groups.last() is some(group) and group.size + size <= window_size {
      (group.end, group.size) = (i + 1, group.size + size)
    } else {
      groups.push(Group { first: i, end: i + 1, position: Size(starts[i]), size })
    }

    starts.push(starts[i] + u64(size))
    position_count += item.text_size
  }

  var id_keys = List<u64>(), all_runs = List<Run>()
  all_made = make_each(groups.size, (at, edit space) => {
    write_group(file, number, pile, items, groups[at], has_lists, edit space)
  })

  for made in take all_made {
    all_runs.append(take made.runs)
    id_keys.extend(made.id_keys)
  }

  lists_start = Size(starts[items.size])
  lists = write_lists(file, number, all_runs, lists_start)
  sections = Layout {
    document_count: items.size,
    position_count,
    trigram_count: lists.rows.size / 2 - 1,
    lists_start,
    tables_start: lists.end,
  }

  numbers.sort_u64s(edit id_keys)
  write_table(file, number, sections.starts().start, starts)
  write_table(file, number, sections.ids().start, id_keys)
  write_table(file, number, sections.dictionary().start, lists.rows)
  file.write_at(0, sections.header(number))
}

fn write_table(file: io.File, number: Size, start: Size, words: [u64]) {
  file.write_at(start, tables.encode(words, number, start))
}

// Records that fit in a window together, or one that doesn't.
type Group { first: Size, end: Size, position: Size, size: Size }
type Made { first: Size, runs: List<Run> = [], id_keys: List<u64> = [] }

// What a core keeps from one group to the next.
type Space { bytes: List<u8> = [], sorter: Sorter = Sorter.new() }

locked port Turns = Counter

port type Counter { next: Size = 0 }

pub fn Counter.take_next(edit self) -> Size { replace(edit @next, @next + 1) }

// Each core takes the next group whenever it's free. The results are in the groups' order.
fn make_each(
  count: Size,
  make: concurrent fn(Size, edit Space) -> Made fails io.Error,
) -> List<Made> {
  if count <= 1 {
    var space = Space {}
    return List.filled_by(count, at => make(at, edit space))
  }

  by_core = with Turns = Counter {} {
    cores.map(List.filled(min(cores.count(), count), 0), _ => {
      var space = Space {}, made = List<Made>()
      loop {
        at = Turns.take_next()
        if at >= count { return made }
        made.push(make(at, edit space))
      }
    })
  }

  var all_made = List<Made>()
  for made in take by_core { all_made.append(made) }
  all_made.sorted_by(made => made.first)
}

fn write_group(
  file: io.File,
  number: Size,
  pile: Pile,
  items: [Item],
  group: Group,
  has_lists: Bool,
  edit space: Space,
) -> Made {
  var texts = List<Stretch>(), made = Made { first: group.first }
  edit bytes = space.bytes
  bytes.clear()
  bytes.reserve(group.size + 1)
  for ordinal in group.first..group.end {
    if items.get(ordinal + 4) is some(later) { pile.bytes.prefetch(later.start) }
    (id, text) = (pile.id(items[ordinal]), pile.text(items[ordinal]))
    start = bytes.size + records.id_at + id.size
    texts.push(Stretch { start, end: start + text.size })
    records.put(edit bytes, number, group.position + bytes.size, id, text)
    made.id_keys.push(layout.id_key(id, ordinal))
  }

  file.write_at(group.position, bytes)
  if not has_lists { return made }

  bytes.push(0)  // Trigrams are read as four bytes.
  for base in 0..group.size by window_size {
    inside = texts
      .filter(text => base < text.end and text.start < base + window_size)
      .map(text => Stretch {
        start: max(text.start - base, 0),
        end: min(text.end - base, window_size),
      })

    made.runs.push(space.sorter.run_of(bytes[base..], inside, group.position + base))
  }

  made
}

// The lists that have been written, and their rows of the dictionary.
type Written { end: Size, count: Size = 0, rows: List<u64> = [] }

// Some lists' blocks, and their rows as if no list came before them.
type Joined { blocks: List<u8>, count: Size, rows: List<u64> }

fn write_lists(file: io.File, number: Size, all_runs: [Run], start: Size) -> Written {
  shares = runs.shares(all_runs, share_size)
  var written = Written { end: start }
  if all_runs.size <= 1 {
    for share in shares { written.add(file, join(number, all_runs, share)) }
  } else {
    written = cores.fold(
      shares,
      :in_order,
      written,
      share => join(number, all_runs, share),
      (edit so_far, take joined) => so_far.add(file, joined),
    )
  }

  written.rows.extend([layout.dictionary_key(1 << 24, written.count), u64(written.end)])
  written
}

fn join(number: Size, all_runs: [Run], share: Share) -> Joined {
  var blocks = List<u8>(), rows = List<u64>(), count = 0
  runs.join(all_runs, share, edit blocks, (edit out, trigram, start) => {
    rows.extend([layout.dictionary_key(trigram, count), u64(start)])
    count += positions.count_in(out[start..])
    sealed_file.end_block(edit out, start, number, layout.list_place(trigram))
  })

  Joined { blocks, count, rows }
}

fn Written.add(edit self, file: io.File, joined: Joined) {
  file.write_at(@end, joined.blocks)
  for row in joined.rows.chunks(2) { @rows.extend([row[0] + u64(@count), row[1] + u64(@end)]) }
  @end += joined.blocks.size
  @count += joined.count
}
