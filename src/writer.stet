// Changes an index. A change seals new segments, which nobody can see yet, and then saves one
// manifest that both lists them and masks the documents that they replace.
import io
import ./documents { Id }
import ./index_files { IndexFiles }
import ./index_folder { IndexFolder }
import ./indexed { is_found }
import ./layout
import ./live_documents { Live }
import ./manifest { Listing, Manifest, SegmentSize }
import ./merge_policy
import ./old_forms
import ./on_cores
import ./parts { Part }
import ./piles { Item, Pile }
import ./sealed_file { Identity }
import ./sealing
import ./segment { Segment, Wanted }
import ./snapshot { Snapshot }
import ./sweep
import ./turns

pub data ManifestLost { folder: Text }

pub ManifestLost is Shown {
  fn text(self) -> LogLine { "{@folder} has segments, but their manifest is missing" }
}

// Makes an empty index, unless the folder has an index already.
pub fn create(path: Path, segment_size: SegmentSize) {
  io.make_folders(path)
  turns.in_turn(path, folder => create_in(folder, segment_size))
}

fn create_in(folder: IndexFolder, segment_size: SegmentSize) {
  if manifest.find(folder) is not none {
    return folder.sync()  // Whoever made it may have been killed before it was durable.
  }

  // A new index would write over them.
  if folder.list_names().any(name => segment.number_in(name) is not none) {
    fail ManifestLost { folder: folder.folder_name() }
  }

  manifest.save(folder, Manifest.new(segment_size), is_first: true)
}

// Makes all of the puts and removals that `fill` asks for, or none. Other changes wait their turn.
pub fn change<E>(path: Path, fill: fn(edit Change) fails E) {
  // The masks and the new forms are saved together, and success means that they were saved.
  claim manifest.save.calls.size <= 1
  claim before manifest.save(_, saved) {
    last prepare returned changed and identical(saved, changed)
  }

  claim if succeeds { manifest.save returned _ }

  // It also means that the folder was still at its path after that.
  claim if succeeds {
    after manifest.save(_, _) returned _ { IndexFolder.is_in_place returned true }
  }

  turns.in_turn(path, folder => change_in(folder, fill))
}

fn change_in<E>(folder: IndexFolder, fill: fn(edit Change) fails E) {
  base = turns.require_base(folder)

  // A change that was killed may have left files, and this one may need their space.
  before = remove_leftovers(folder)
  merged_before = before.merged_count()
  changed = {
    prepared = prepare(folder, before, fill)
    base.require_current()
    prepared
  } catch e {
    // The first failure matters more, and the next change retries.
    _ = remove_leftovers(folder) catch _ {}
    base.blame_restore()
    fail e
  }

  manifest.save(folder, changed)
  if changed.merged_count() > merged_before { _ = remove_leftovers(folder) }
}

// Seals the change's segments, and returns the manifest that would make it happen.
fn prepare<E>(
  folder: IndexFolder,
  take before: Manifest,
  fill: fn(edit Change) fails E,
) -> Manifest {
  var draft = Change { folder, manifest: before }
  fill(edit draft)
  draft.flush()

  // This ends, because a merge replaces several small segments with at most one.
  loop {
    due = merge_policy.due(draft.manifest)
    if due.is_empty() { break }
    draft.rewrite(due)
  }

  if draft.unsynced.take() is some(last) { segment.finish(folder, last) }
  draft.manifest
}

// Freeing a file takes time in step with its size. Past this many bytes, it's worth all cores.
const slow_removal_size = 32 << 20

// Removes the segments that were merged, and the files of changes that didn't happen. Returns the
// manifest.
fn remove_leftovers(folder: IndexFolder) -> Manifest {
  saved = manifest.load(folder)
  numbers = folder.list_names().filter_map(name => segment.number_in(name))
  unlisted = numbers.filter(number => not saved.lists(number))
  if unlisted.is_empty() { return saved }

  // If the manifest is an old one or another index's, these may have the only copy of a document.
  for listing in saved.listings { _ = Part.open(folder, listing) }

  // If its writer was killed, a power cut could still bring back a manifest that lists them.
  folder.sync()
  is_slow = unlisted.sum(number => segment.file_size(folder, number)) > slow_removal_size
  _ = on_cores.map_if_slow(unlisted, is_slow, number => segment.remove(folder, number))
  folder.sync()
  saved
}

// A change that has more than a segment's worth *spills* each into a temporary file, and merges
// those at the end. That way its segments have no ids in between each other's, which makes searches
// quicker.
pub type Change {
  folder: read IndexFolder,
  manifest: Manifest,
  pending: Pile = Pile {},  // the puts and removals that are only in memory, in order
  spills: List<Part> = [],
  unsynced: segment.Unsynced? = none,  // the last segment that it has sealed

  // Sealing again is streamed from this cost up, since less isn't worth the other cores. It's
  // public only so that src/live_documents.tests can stream a few documents.
  pub streaming_cost: Size = sweep.parallel_cost,
}

// Each is an open file.
const max_spills = 64

// Adds a document, in place of any that has its id.
pub fn Change.put(edit self, id: Id, text: [u8]) {
  @add((edit pending, _) => pending.add(id, text))
}

pub fn Change.remove(edit self, id: Id) { @add((edit pending, _) => pending.add_removal(id)) }

// Lets `fill` add any puts and removals to a pile. It's told the room that's left in the next
// segment, and saves memory by stopping soon after that.
pub fn Change.add<E>(edit self, fill: fn(edit Pile, Size) fails E) {
  // New forms are only spilled once their old ones are masked.
  claim before Change.spill(_, _, spilled) {
    last Change.mask returned latest and spilled == latest
  }

  fill(edit @pending, max(@manifest.segment_size - @pending.size(), 1))
  if @pending.size() <= min(@manifest.segment_size, layout.max_documents) { return }

  var pending = replace(edit @pending, Pile {})
  pending.take_full(@manifest.segment_size, (pile, items) => {
    @spill(pile, @mask(pile, items))
    if @spills.size == max_spills { @seal_all(@spills.take()) }
  })

  @pending = pending
}

// Rewrites the index without its masked documents, and with its small segments joined.
pub fn Change.merge(edit self) {
  @flush()
  @rewrite(merge_policy.worth_merging(@manifest))
}

// Seals all that's pending or spilled.
fn Change.flush(edit self) {
  // Every pending put and removal gets to mask its old form, and just the new forms are written.
  claim if succeeds and not old @pending.items.is_empty() {
    any Change.mask(_, pile, items) returned latest {
      pile == old @pending
        and items == old @pending.items
        and ((any Change.seal(_, from, sealed) returned _ { from == pile and sealed == latest })
          or any Change.spill(_, from, spilled) returned _ { from == pile and spilled == latest })
    }
  }

  // No spill is dropped, whether it was there already or is made here.
  claim if succeeds and not old @spills.is_empty() {
    any Change.seal_all(_, sealed) returned _ { sealed.size == old @spills.size + 1 }
  }

  pending = replace(edit @pending, Pile {})
  if pending.items.is_empty() and @spills.is_empty() { return }
  latest = @mask(pending, pending.items)
  if @spills.is_empty() { return @seal(pending, latest) }

  @spill(pending, latest)
  _ = take pending  // The rest needs its memory.
  @seal_all(@spills.take())
}

// Masks the earlier forms of these items' documents, and returns the new forms in order.
fn Change.mask(edit self, pile: Pile, items: [Item]) -> List<Item> {
  spec ids = pile.ids_of(items)

  // No old form is left, in a listed segment or in a spill, if each finds the ids that it has.
  claim every id in ids {
    every ordinal: Size {
      if succeeds and piles.have_no_zero(ids) {
        (every listing in @manifest.listings {
          if is_found(listing.identity(), id, ordinal) { listing.masked.ordinals.has(ordinal) }
        })
          and every part in @spills {
            if is_found(part.segment.identity(), id, ordinal) { part.is_masked(ordinal) }
          }
      }
    }
  }

  // The new forms are the puts that are the last word on their ids.
  claim if succeeds {
    any Pile.latest(from, asked) returned latest {
      from == pile and asked == items and result == latest.filter(item => item.kind is not :removal)
    }
  }

  // No segment or spill is asked for any other id, so no other document is masked.
  claim before Segment.find(_, sought) {
    any Pile.latest(from, asked) returned latest {
      from == pile and asked == items and sought.ids == latest.map(item => pile.id(item))
    }
  }

  claim @spills.size == old @spills.size

  latest = pile.latest(items)
  latest_ids = latest.map(item => pile.id(item))
  old_forms.mask(@folder, edit @manifest, edit @spills, Wanted.new(latest_ids))
  latest.filter(item => item.kind is not :removal)
}

fn Change.spill(edit self, pile: Pile, items: [Item]) {
  claim if succeeds { @spills.size == old @spills.size + 1 }

  @spills.push(Part.of_spill(segment.spill(@folder, pile, items), items.sum(item => item.size())))
}

// Replaces these segments with new ones that hold their live documents.
fn Change.rewrite(edit self, listings: List<Listing>) {
  @seal_all(snapshot.parts_of(@folder, listings))
  for listing in listings { @manifest.remove_segment(listing.number) }
}

// Seals the live documents of these parts.
fn Change.seal_all(edit self, take parts: List<Part>) {
  sources = Snapshot { parts }
  var live = Live.of(sources, @manifest.segment_size)
  if live.cost() < @streaming_cost {
    var pile = live.take_all(sources)
    pile.take_full(@manifest.segment_size, (full, items) => @seal(full, items))
    return @seal(pile, pile.items)
  }

  while live.start_segment(sources) { @seal_next(edit live, sources) }
}

fn Change.seal(edit self, pile: Pile, items: [Item]) {
  // It doesn't write over a listed segment.
  claim before segment.seal(_, sealed, _, _, _) { not (old @manifest).lists(sealed.number) }

  if items.is_empty() { return }
  size = items.sum(item => item.size())
  identity = Identity.fresh(@manifest.next_number)
  if @manifest.has_room_for(size) {
    return @manifest.add_segment(identity.stamp, size, sealing.in_memory(identity, pile, items))
  }

  @unsynced = segment.seal(@folder, identity, pile, items, @unsynced.take())
  @manifest.add_segment(identity.stamp, size)
}

fn Change.seal_next(edit self, edit live: Live, sources: Snapshot) {
  // Nor does this.
  claim before segment.seal_next(_, sealed, _, _, _) { not (old @manifest).lists(sealed.number) }

  identity = Identity.fresh(@manifest.next_number)
  @unsynced = segment.seal_next(@folder, identity, edit live, sources, @unsynced.take())
  @manifest.add_segment(identity.stamp, live.size)
}
