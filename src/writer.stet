// Changes an index. A change seals new segments, which nobody can see yet, and then saves one
// manifest that both lists them and masks the documents that they replace.
import cores
import file_changes
import io
import ./documents { Id }
import ./layout
import ./live_documents { Live }
import ./manifest { Listing, Manifest, SegmentSize }
import ./merge_policy
import ./parts { Part }
import ./piles { Item, Pile }
import ./sealed_file { Identity }
import ./sealing
import ./segment
import ./snapshot { Snapshot }

pub data ManifestLost { folder: Text }

pub ManifestLost is Shown {
  fn text(self) -> LogLine { "{@folder} has segments, but their manifest is missing" }
}

// Makes an empty index, unless the folder has an index already.
pub fn create(folder: Path, segment_size: SegmentSize) {
  io.make_folders(folder)
  _lock = io.lock("{folder}/")
  if manifest.find(folder) is not none {
    return io.sync(folder)  // Whoever made it may have been killed before it was durable.
  }

  // A new index would write over them.
  if io.list_names(folder).any(name => segment.number_in(name) is not none) {
    fail ManifestLost { folder: "{folder}" }
  }

  manifest.save(folder, Manifest.new(segment_size))
}

// Makes all of the puts and removals that `fill` asks for, or none. Other changes wait their turn.
pub fn change<E>(folder: Path, fill: fn(edit Change) fails E) {
  // The masks and the new forms are saved together, and success means that they were saved.
  claim manifest.save.calls.size <= 1
  claim before manifest.save(_, saved) {
    last prepare returned changed and identical(saved, changed)
  }

  claim if succeeds { manifest.save returned _ }

  _lock = io.lock("{folder}/") catch e {
    _ = manifest.load(folder)  // This says that there's no index more clearly than the lock would.
    fail e
  }

  // A change that was killed may have left files, and this one may need their space.
  before = remove_leftovers(folder)
  merged_before = before.merged_count()
  changed = prepare(folder, before, fill) catch e {
    // The first failure matters more, and the next change retries.
    _ = remove_leftovers(folder) catch _ { fail e }
    fail e
  }

  manifest.save(folder, changed)
  if changed.merged_count() > merged_before { _ = remove_leftovers(folder) }
}

// Seals the change's segments, and returns the manifest that would make it happen.
fn prepare<E>(folder: Path, take before: Manifest, fill: fn(edit Change) fails E) -> Manifest {
  var draft = Change { folder, manifest: before }
  fill(edit draft)
  draft.flush()

  // This ends, because a merge replaces several small segments with at most one.
  loop {
    due = merge_policy.due(draft.manifest)
    if due.is_empty() { break }
    draft.rewrite(due)
  }

  if draft.unsynced.take() is some(last) { segment.finish(folder, last) }
  draft.manifest
}

// Removes the segments that were merged, and the files of changes that didn't happen. Returns the
// manifest.
fn remove_leftovers(folder: Path) -> Manifest {
  saved = manifest.load(folder)
  names = io.list_names(folder)
  numbers = names.filter_map(name => segment.number_in(name))
  if names.size > numbers.size + 1 { _ = file_changes.remove_temps(folder) }
  unlisted = numbers.filter(number => not saved.lists(number))
  if unlisted.is_empty() { return saved }

  // If its writer was killed, a power cut could still bring back a manifest that lists them.
  io.sync(folder)
  is_slow = unlisted.sum(number => segment.file_size(folder, number)) > 32 << 20
  _ = each_of(unlisted, is_slow, number => segment.remove(folder, number))
  io.sync(folder)
  saved
}

// A change that has more than a segment's worth *spills* each into a temporary file, and merges
// those at the end. That way its segments have no ids in between each other's, which makes searches
// quicker.
pub type Change {
  folder: Path,
  manifest: Manifest,
  pending: Pile = Pile {},  // the puts and removals that are only in memory, in order
  spills: List<Part> = [],
  unsynced: segment.Unsynced? = none,  // the last segment that it has sealed
}

// Each is an open file.
const max_spills = 64

// Adds a document, in place of any that has its id.
pub fn Change.put(edit self, id: Id, text: [u8]) {
  @add((edit pending, _) => pending.add(id, text))
}

pub fn Change.remove(edit self, id: Id) { @add((edit pending, _) => pending.add_marked(id)) }

// Lets `fill` add any puts and removals to a pile. It's told the room that's left in the next
// segment, and saves memory by stopping soon after that.
pub fn Change.add<E>(edit self, fill: fn(edit Pile, Size) fails E) {
  fill(edit @pending, max(@manifest.segment_size - @pending.size(), 1))
  if @pending.size() <= min(@manifest.segment_size, layout.max_documents) { return }

  var pending = replace(edit @pending, Pile {})
  pending.take_full(@manifest.segment_size, (pile, items) => {
    @spill(pile, @mask(pile, items))
    if @spills.size == max_spills { @seal_all(@spills.take()) }
  })

  @pending = pending
}

// Rewrites the index without its masked documents, and with its small segments joined.
pub fn Change.merge(edit self) {
  @flush()
  @rewrite(merge_policy.worth_merging(@manifest))
}

// Seals all that's pending or spilled.
fn Change.flush(edit self) {
  pending = replace(edit @pending, Pile {})
  if pending.items.is_empty() { return }
  latest = @mask(pending, pending.items)
  if @spills.is_empty() { return @seal(pending, latest) }

  @spill(pending, latest)
  _ = take pending  // The rest needs its memory.
  @seal_all(@spills.take())
}

// Masks the earlier forms of these items' documents, and returns the new forms in order.
fn Change.mask(edit self, pile: Pile, items: [Item]) -> List<Item> {
  latest = pile.latest(items)
  ids = latest.map(item => pile.id(item))
  wanted = segment.Wanted.new(ids)
  (folder, is_many) = (@folder, ids.size > 2000)
  listed =
    each_of(@manifest.listings, is_many, listing => Part.open(folder, listing).segment.find(wanted))
  for at, all_found in listed {
    for found in all_found { @manifest.mask(at, found.span.first, found.size) }
  }

  for at, all_found in each_of(@spills, is_many, part => part.segment.find(wanted)) {
    for found in all_found { @spills[at].mask(found.span.first) }
  }

  latest.filter(item => not item.is_marked)
}

// Starting the other cores takes about a millisecond, which only a lot of work is worth.
inline fn each_of<T, R: Copy + Owned, E: Copy>(
  items: [T],
  is_slow: Bool,
  work: concurrent fn(T) -> R fails E,
) -> List<R> {
  if is_slow and items.size > 1 { cores.map(items, work) } else { items.map(work) }
}

fn Change.spill(edit self, pile: Pile, items: [Item]) {
  @spills.push(Part.of_spill(segment.spill(@folder, pile, items)))
}

// Replaces these segments with new ones that hold their live documents.
fn Change.rewrite(edit self, listings: List<Listing>) {
  @seal_all(snapshot.parts_of(@folder, listings))
  for listing in listings { @manifest.remove_segment(listing.number) }
}

// Seals the live documents of these parts.
fn Change.seal_all(edit self, take parts: List<Part>) {
  sources = Snapshot { parts }
  var live = Live.of(sources, @manifest.segment_size)
  if live.is_few() {
    var pile = live.take_all(sources)
    pile.take_full(@manifest.segment_size, (full, items) => @seal(full, items))
    return @seal(pile, pile.items)
  }

  while live.start_segment(sources) { @seal_next(edit live, sources) }
}

fn Change.seal(edit self, pile: Pile, items: [Item]) {
  // It doesn't write over a listed segment.
  claim before segment.seal(_, sealed, _, _, _) { not (old @manifest).lists(sealed.number) }

  if items.is_empty() { return }
  size = items.sum(item => item.size())
  identity = Identity.fresh(@manifest.next_number)
  if @manifest.has_room_for(size) {
    return @manifest.add_segment(identity.stamp, size, sealing.in_memory(identity, pile, items))
  }

  @unsynced = segment.seal(@folder, identity, pile, items, @unsynced.take())
  @manifest.add_segment(identity.stamp, size)
}

fn Change.seal_next(edit self, edit live: Live, sources: Snapshot) {
  // Nor does this.
  claim before segment.seal_next(_, sealed, _, _, _) { not (old @manifest).lists(sealed.number) }

  identity = Identity.fresh(@manifest.next_number)
  @unsynced = segment.seal_next(@folder, identity, edit live, sources, @unsynced.take())
  @manifest.add_segment(identity.stamp, live.size)
}
