// Changes an index. A change seals new segments, which nobody can see yet, and then saves one
// manifest that both lists them and masks the documents that they replace.
import file_changes
import io
import ./documents { Document, Id }
import ./manifest { Listing, Manifest, SegmentSize }
import ./merge_policy
import ./segment
import ./snapshot

pub data ManifestLost { folder: Text }

pub ManifestLost is Shown {
  fn text(self) -> LogLine { "{@folder} has segments, but their manifest is missing" }
}

// Makes an empty index, unless the folder has an index already.
pub fn create(folder: Path, segment_size: SegmentSize) {
  io.make_folders(folder)
  _lock = io.lock("{folder}/")
  if manifest.find(folder) is not none {
    return io.sync(folder)  // Whoever made it may have been killed before it was durable.
  }

  // A new index would write over them.
  if io.list_names(folder).any(name => segment.number_in(name) is not none) {
    fail ManifestLost { folder: "{folder}" }
  }

  manifest.save(folder, Manifest.new(segment_size))
}

// Makes all of the puts and removals that `fill` asks for, or none. Other changes wait their turn.
pub fn change<E>(folder: Path, fill: fn(edit Change) fails E) {
  // The masks and the new forms are saved together, and success means that they were saved.
  claim manifest.save.calls.size <= 1
  claim before manifest.save(_, saved) {
    last prepare returned changed and identical(saved, changed)
  }

  claim if succeeds { manifest.save returned _ }

  _ = manifest.load(folder)  // This says that there's no index more clearly than the lock would.
  _lock = io.lock("{folder}/")

  // A change that was killed may have left files, and this one may need their space.
  _ = file_changes.remove_temps(folder)
  remove_unlisted(folder)

  changed = prepare(folder, fill) catch e {
    // The first failure matters more, and the next change retries.
    remove_unlisted(folder) catch _ {}
    fail e
  }

  manifest.save(folder, changed)
  remove_unlisted(folder)
}

// Seals the change's segments, and returns the manifest that would make it happen.
fn prepare<E>(folder: Path, fill: fn(edit Change) fails E) -> Manifest {
  var draft = Change { folder, manifest: manifest.load(folder) }
  fill(edit draft)
  draft.flush()

  // This ends, because a merge replaces several small segments with at most one.
  loop {
    due = merge_policy.due(draft.manifest)
    if due.is_empty() { return draft.manifest }
    draft.rewrite(due)
  }
}

// Removes the segments that were merged, and those of changes that didn't happen.
fn remove_unlisted(folder: Path) {
  saved = manifest.load(folder)
  numbers = io.list_names(folder).filter_map(name => segment.number_in(name))
  unlisted = numbers.filter(number => not saved.lists(number))
  if unlisted.is_empty() { return }

  // If its writer was killed, a power cut could still bring back a manifest that lists them.
  io.sync(folder)
  for number in unlisted { segment.remove(folder, number) }
}

pub type Change {
  folder: Path,
  manifest: Manifest,
  pending: Map<Id, List<u8>?> = Map(),  // each id's latest text, or none if it was removed
  pending_size: Size = 0,
}

// Adds a document, in place of any that has its id.
pub fn Change.put(edit self, id: Id, take text: List<u8>) { @set(id, text) }

pub fn Change.remove(edit self, id: Id) { @set(id, none) }

// Rewrites the index without its masked documents, and with its small segments joined.
pub fn Change.merge(edit self) {
  @flush()
  @rewrite(merge_policy.worth_merging(@manifest))
}

fn Change.set(edit self, id: Id, take text: List<u8>?) {
  @pending_size += documents.size_of(id, text?.size else 0)
  @pending[id] = text
  if @pending_size >= @manifest.segment_size { @flush() }
}

// Masks the earlier forms of the pending documents, and seals the new forms.
fn Change.flush(edit self) {
  ids = @pending.keys().sorted()
  if ids.is_empty() { return }
  @mask(ids)

  var contents = List<Document>()
  for id in ids {
    if @pending[id].take() is some(text) { contents.push(Document { id, text }) }
  }

  @seal(contents)
  @pending.clear()
  @pending_size = 0
}

fn Change.mask(edit self, ids: [Id]) {
  for at in 0..@manifest.listings.size {
    var sealed = segment.open(@folder, @manifest.listings[at].number)
    for ordinal in sealed.find(ids) {
      id = sealed.id(ordinal)
      @manifest.mask(at, ordinal, documents.size_of(id, sealed.text_size(ordinal)))
    }
  }
}

// Replaces these segments with new ones that hold their live documents.
fn Change.rewrite(edit self, listings: [Listing]) {
  var sources = snapshot.of(@folder, listings), contents = List<Document>(), size = 0
  sources.search("", (id, text) => {
    contents.push(Document { id, text })
    size += documents.size_of(id, text.size)
    if size >= @manifest.segment_size {
      @seal(contents)
      (contents, size) = ([], 0)
    }
  })

  @seal(contents)
  for listing in listings { @manifest.remove_segment(listing.number) }
}

fn Change.seal(edit self, contents: [Document]) {
  // It doesn't write over a listed segment.
  claim before segment.seal(_, number, _) { not (old @manifest).lists(number) }

  if contents.is_empty() { return }
  segment.seal(@folder, @manifest.next_number, contents)
  @manifest.add_segment(
    contents.sum(document => documents.size_of(document.id, document.text.size))
  )
}
