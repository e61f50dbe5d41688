// Gives out the live documents of some segments in the order of their ids, to be sealed again.
import ./layout
import ./piles { Pile }
import ./queries { Query }
import ./scopes { Scope }
import ./sealing { Group }
import ./snapshot { Snapshot }
import ./sweep { Sweep }

// Each call has to be given the snapshot that it was made from.
pub type Live {
  unread: Sweep,
  segment_size: Size,
  ready: Pile = Pile {},
  group: Group = Group.new(),
  pub readonly size: Size = 0,  // the total size of those that the present segment has been given
}

pub fn Live.of(sources: Snapshot, segment_size: Size) -> Live {
  Live { unread: sources.narrow(Query { bytes: "" }, Scope.everything()), segment_size }
}

pub fn Live.empty() -> Live { Live.of(Snapshot { parts: [] }, 0) }

pub fn Live.cost(self) -> Int { @unread.cost() }

pub fn Live.take_all(edit self, sources: Snapshot) -> Pile {
  while not @unread.is_done() { @read_more(sources) }
  replace(edit @ready, Pile {})
}

fn Live.read_more(edit self, sources: Snapshot) {
  @ready = @unread.advance(
    sources.parts,
    1,
    replace(edit @ready, Pile {}),
    (stored, edit pile) => pile.add(stored.id(), stored.text()),
    Pile.add_from,
  )
}

// Says whether there are more than this many left, and if so has them ready.
fn Live.has_more_than(edit self, sources: Snapshot, count: Size) -> Bool {
  while @ready.items.size <= count and not @unread.is_done() { @read_more(sources) }
  @ready.items.size > count
}

// Returns false if there's nothing left for another segment.
pub fn Live.start_segment(edit self, sources: Snapshot) -> Bool {
  (@group, @size) = (Group.new(), 0)
  @has_more_than(sources, 0)
}

// Returns the segment's next group and its documents, or none once it's full or has them all.
pub fn Live.next(edit self, sources: Snapshot) -> (Group, Pile)? {
  var count = 0
  while @size < @segment_size
      and @group.end < layout.max_documents
      and @has_more_than(sources, count)
      and @group.has_room_for(@ready.items[count]) {
    @group.add(@ready.items[count])
    @size += @ready.items[count].size()
    count += 1
  }

  if count == 0 { return none }
  rest = @ready.split_off(count)
  (@group.start_next(), replace(edit @ready, rest))
}
