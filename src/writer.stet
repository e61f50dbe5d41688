// Changes an index. A change seals new segments, which nobody can see yet, and then saves one
// manifest that both lists them and masks the documents that they replace.
import io
import ./documents { Document, Id }
import ./manifest { Manifest, SegmentSize }
import ./segment

pub data ManifestLost { folder: Text }

pub ManifestLost is Shown {
  fn text(self) -> LogLine { "{@folder} has segments, but their manifest is missing" }
}

// Makes an empty index, unless the folder has an index already.
pub fn create(folder: Path, segment_size: SegmentSize) {
  io.make_folders(folder)
  _lock = io.lock("{folder}/")
  if manifest.find(folder) is not none {
    return io.sync(folder)  // Whoever made it may have been killed before it was durable.
  }

  // A new index would write over them.
  if io.list_names(folder).any(name => segment.number_in(name) is not none) {
    fail ManifestLost { folder: "{folder}" }
  }

  manifest.save(folder, Manifest.new(segment_size))
}

// Makes all of the puts and removals that `fill` asks for, or none. Other changes wait their turn.
pub fn change<E>(folder: Path, fill: fn(edit Change) fails E) {
  _ = manifest.load(folder)  // This says that there's no index more clearly than the lock would.
  _lock = io.lock("{folder}/")
  var draft = Change { folder, manifest: manifest.load(folder) }
  fill(edit draft)
  draft.flush()
  manifest.save(folder, draft.manifest)
}

pub type Change {
  folder: Path,
  manifest: Manifest,
  pending: Map<Id, List<u8>?> = Map(),  // each id's latest text, or none if it was removed
  pending_size: Size = 0,
}

// Adds a document, in place of any that has its id.
pub fn Change.put(edit self, id: Id, take text: List<u8>) { @set(id, text) }

pub fn Change.remove(edit self, id: Id) { @set(id, none) }

fn Change.set(edit self, id: Id, take text: List<u8>?) {
  @pending_size += documents.size_of(id, text?.size else 0)
  @pending[id] = text
  if @pending_size >= @manifest.segment_size { @flush() }
}

// Masks the earlier forms of the pending documents, and seals the new forms.
fn Change.flush(edit self) {
  ids = @pending.keys().sorted()
  if ids.is_empty() { return }
  @mask(ids)

  var contents = List<Document>()
  for id in ids {
    if @pending[id].take() is some(text) { contents.push(Document { id, text }) }
  }

  @seal(contents)
  @pending.clear()
  @pending_size = 0
}

fn Change.mask(edit self, ids: [Id]) {
  for at in 0..@manifest.listings.size {
    var sealed = segment.open(@folder, @manifest.listings[at].number)
    for ordinal in sealed.find(ids) {
      id = sealed.id(ordinal)
      @manifest.mask(at, ordinal, documents.size_of(id, sealed.text_size(ordinal)))
    }
  }
}

fn Change.seal(edit self, contents: [Document]) {
  if contents.is_empty() { return }
  segment.seal(@folder, @manifest.next_number, contents)
  @manifest.add_segment(
    contents.sum(document => documents.size_of(document.id, document.text.size))
  )
}
