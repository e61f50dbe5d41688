// Changes an index. A change seals new segments, which nobody can see yet, and then saves one
// manifest that both lists them and masks the documents that they replace.
import file_changes
import io
import ./documents { Id }
import ./layout
import ./manifest { Listing, Manifest, SegmentSize }
import ./merge_policy
import ./piles { Item, Pile }
import ./segment
import ./snapshot
import ./sweep

pub data ManifestLost { folder: Text }

pub ManifestLost is Shown {
  fn text(self) -> LogLine { "{@folder} has segments, but their manifest is missing" }
}

// Makes an empty index, unless the folder has an index already.
pub fn create(folder: Path, segment_size: SegmentSize) {
  io.make_folders(folder)
  _lock = io.lock("{folder}/")
  if manifest.find(folder) is not none {
    return io.sync(folder)  // Whoever made it may have been killed before it was durable.
  }

  // A new index would write over them.
  if io.list_names(folder).any(name => segment.number_in(name) is not none) {
    fail ManifestLost { folder: "{folder}" }
  }

  manifest.save(folder, Manifest.new(segment_size))
}

// Makes all of the puts and removals that `fill` asks for, or none. Other changes wait their turn.
pub fn change<E>(folder: Path, fill: fn(edit Change) fails E) {
  // The masks and the new forms are saved together, and success means that they were saved.
  claim manifest.save.calls.size <= 1
  claim before manifest.save(_, saved) {
    last prepare returned changed and identical(saved, changed)
  }

  claim if succeeds { manifest.save returned _ }

  _ = manifest.load(folder)  // This says that there's no index more clearly than the lock would.
  _lock = io.lock("{folder}/")

  // A change that was killed may have left files, and this one may need their space.
  _ = file_changes.remove_temps(folder)
  remove_unlisted(folder)

  changed = prepare(folder, fill) catch e {
    // The first failure matters more, and the next change retries.
    remove_unlisted(folder) catch _ {}
    fail e
  }

  manifest.save(folder, changed)
  remove_unlisted(folder)
}

// Seals the change's segments, and returns the manifest that would make it happen.
fn prepare<E>(folder: Path, fill: fn(edit Change) fails E) -> Manifest {
  var draft = Change { folder, manifest: manifest.load(folder) }
  fill(edit draft)
  draft.flush()

  // This ends, because a merge replaces several small segments with at most one.
  loop {
    due = merge_policy.due(draft.manifest)
    if due.is_empty() { return draft.manifest }
    draft.rewrite(due)
  }
}

// Removes the segments that were merged, and those of changes that didn't happen.
fn remove_unlisted(folder: Path) {
  saved = manifest.load(folder)
  numbers = io.list_names(folder).filter_map(name => segment.number_in(name))
  unlisted = numbers.filter(number => not saved.lists(number))
  if unlisted.is_empty() { return }

  // If its writer was killed, a power cut could still bring back a manifest that lists them.
  io.sync(folder)
  for number in unlisted { segment.remove(folder, number) }
}

pub type Change {
  folder: Path,
  manifest: Manifest,
  pending: Pile = Pile {},  // the puts and removals that haven't been sealed, in order
}

// Adds a document, in place of any that has its id.
pub fn Change.put(edit self, id: Id, text: [u8]) {
  @add((edit pending, _) => pending.add(id, text))
}

pub fn Change.remove(edit self, id: Id) { @add((edit pending, _) => pending.add_marked(id)) }

// Lets `fill` add any puts and removals to a pile. It's told the room that's left in the next
// segment, and saves memory by stopping soon after that.
pub fn Change.add<E>(edit self, fill: fn(edit Pile, Size) fails E) {
  fill(edit @pending, @room())
  if @room() == 0 { @seal_pending(masks: true, only_full: true) }
}

fn Change.room(self) -> Size { max(@manifest.segment_size - @pending.size(), 0) }

// Rewrites the index without its masked documents, and with its small segments joined.
pub fn Change.merge(edit self) {
  @flush()
  @rewrite(merge_policy.worth_merging(@manifest))
}

fn Change.flush(edit self) { @seal_pending(masks: true, only_full: false) }

// Seals the pending documents a segment at a time. With `masks`, it masks their earlier forms.
fn Change.seal_pending(edit self, masks: Bool, only_full: Bool) {
  var pending = replace(edit @pending, Pile {}), first = 0, size = 0
  for i, item in pending.items {
    size += item.size()
    is_full = size >= @manifest.segment_size or i + 1 - first == layout.max_documents
    if not is_full and (only_full or i + 1 < pending.items.size) { continue }

    latest = pending.latest(pending.items[first..i + 1])
    if masks { @mask(latest.map(each_item => pending.id(each_item))) }
    @seal(pending, latest.filter(each_item => not each_item.is_marked))
    (first, size) = (i + 1, 0)
  }

  pending.remove_first(first)
  @pending = pending
}

fn Change.mask(edit self, ids: [[u8]]) {
  wanted = segment.Wanted.new(ids)
  for at in 0..@manifest.listings.size {
    for found in segment.open(@folder, @manifest.listings[at].number).find(wanted) {
      @manifest.mask(at, found.span.first, found.size)
    }
  }
}

// Replaces these segments with new ones that hold their live documents.
fn Change.rewrite(edit self, listings: [Listing]) {
  sources = snapshot.of(@folder, listings)
  var everything = sources.narrow("")
  while not everything.is_done() {
    allowance = max(@room(), sweep.parallel_cost)
    @pending = everything.advance(
      sources.parts,
      allowance,
      replace(edit @pending, Pile {}),
      (stored, edit pile) => pile.add(stored.id(), stored.text()),
      Pile.add_from,
    )

    if @room() == 0 { @seal_pending(masks: false, only_full: true) }
  }

  @seal_pending(masks: false, only_full: false)
  for listing in listings { @manifest.remove_segment(listing.number) }
}

fn Change.seal(edit self, pile: Pile, items: [Item]) {
  // It doesn't write over a listed segment.
  claim before segment.seal(_, number, _, _) { not (old @manifest).lists(number) }

  if items.is_empty() { return }
  segment.seal(@folder, @manifest.next_number, pile, items)
  @manifest.add_segment(items.sum(item => item.size()))
}
