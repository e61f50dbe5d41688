// A segment is a sealed file of documents, with a list of positions for each of their trigrams.
// It's sealed in one layout, and can also be read in the first release's. Reading changes nothing,
// so several cores can share one.
import bitset { BitSet }
import io
import tasks
import sorted/numbers
import ./first_layout { FirstLayout }
import ./index_files { IndexFiles, manifest_name }
import ./index_folder { IndexFolder }
import ./indexed { Document, has_all, is_in_lists }
import ./layout { Layout }
import ./list_scan
import ./live_documents { Live }
import ./piles { Item, Pile }
import ./places { Entries, Found, ListPlace, Reach, Span, Stored }
import ./positions { ascends, decoding }
import ./records
import ./sealed_file { Identity, SealedFile, no_stamp }
import ./sealing
import ./snapshot { Snapshot }
import ./trigrams { Range, trigram_at }

const suffix = ".segment"

fn name_of(number: Size) -> Text { "{number}{suffix}" }

// Returns the number of the segment that has this file name, or none if it isn't a segment's.
pub fn number_in(name: Str) -> Size? {
  number = try Size.of(try (try name.strip_suffix(suffix)).parse_digits(10))
  if name == name_of(number) { number } else { none }
}

pub fn file_size(folder: IndexFolder, number: Size) -> Int { folder.size_of(name_of(number)) }

// It's gone for good once the folder is synced.
pub fn remove(folder: IndexFolder, number: Size) { folder.remove(name_of(number)) }

// A segment's file, which isn't durable yet. A crash may leave part of it, which does no harm,
// since it's listed only after `finish`.
pub type Unsynced { file: io.File }

// Seals the items, which have to be in the order of their ids. Meanwhile, it syncs the segment that
// was sealed before.
pub fn seal(
  folder: IndexFolder,
  identity: Identity,
  pile: Pile,
  items: [Item],
  take before: Unsynced? = none,
) -> Unsynced {
  file = folder.create(name_of(identity.number))
  while_syncing(before, () => sealing.write(file, identity, pile, items, has_lists: true))
  Unsynced { file }
}

// Does the same for the next segment's worth of these documents.
pub fn seal_next(
  folder: IndexFolder,
  identity: Identity,
  edit live: Live,
  sources: Snapshot,
  take before: Unsynced?,
) -> Unsynced {
  file = folder.create(name_of(identity.number))
  while_syncing(before, () => {
    source = replace(edit live, Live.empty())
    live = sealing.write_stream(file, identity, source, (edit rest) => rest.next(sources))
  })

  Unsynced { file }
}

fn while_syncing<E: Copy>(take before: Unsynced?, work: fn() fails E) {
  if before is some(earlier) {
    _ = tasks.all(() => work(), () => earlier.file.sync())
  } else {
    work()
  }
}

// Makes the last segment of a change durable, and the names of all of them.
pub fn finish(folder: IndexFolder, take last: Unsynced) {
  last.file.sync()
  folder.sync()
}

// Returns a temporary segment of the items. It has no position lists, so it can only be scanned.
// Its file has no name, and is gone once it's dropped.
pub fn spill(folder: IndexFolder, pile: Pile, items: [Item]) -> Segment {
  // No manifest lists this number, so if a kill leaves the name, the next change removes it.
  identity = Identity.fresh(0)
  file = folder.create_unnamed(name_of(identity.number))
  sealing.write(file, identity, pile, items, has_lists: false)
  of(sealed_file.of(file, identity))
}

type AnyLayout = first(FirstLayout) | latest(Layout)

pub type Segment {
  file: SealedFile,
  sections: AnyLayout,
  pub readonly document_count: Size,
  pub readonly position_count: Size,
}

pub fn Segment.identity(self) -> Identity { @file.identity }

pub fn open(folder: any IndexFiles, identity: Identity) -> Segment {
  claim if succeeds { result.identity() == identity }

  of(sealed_file.of(folder.open(name_of(identity.number)), identity))
}

// Opens a segment that's in the manifest.
pub fn in_manifest(folder: any IndexFiles, identity: Identity, take contents: List<u8>) -> Segment {
  claim if succeeds { result.identity() == identity }

  of(sealed_file.in_memory("{folder.path_of(manifest_name)}", contents, identity))
}

fn of(take file: SealedFile) -> Segment {
  claim if succeeds { result.identity() == file.identity }

  if layout.read(file) is some(found) {
    (document_count, position_count) = (found.document_count, found.position_count)
    return Segment { file, sections: :latest(found), document_count, position_count }
  }

  // The first layout's checksums leave out the stamp, since it had none.
  if file.identity.stamp != no_stamp { fail file.damaged() }
  found = first_layout.read(file)
  (document_count, position_count) = (found.document_count, found.position_count)
  Segment { file, sections: :first(found), document_count, position_count }
}

// Fails unless it has all of the masked documents, and the others' sizes add up to `expected`.
pub fn Segment.check_live_size(self, masked: BitSet, expected: Size) {
  live_size = match @sections {
    :first(sections) => sections.live_size(@file, masked)
    :latest(sections) => sections.live_size(@file, masked)
  }

  if live_size != expected { fail @file.damaged() }
}

// Returns all of the documents, in spans of about this size.
pub fn Segment.all_spans(self, size: Size) -> List<Span> {
  match @sections {
    :first(sections) => sections.all_spans(@file, size)
    :latest(sections) => sections.all_spans(@file, size)
  }
}

// Returns spans that have all of these ascending positions. With no reach, each is one document.
pub fn Segment.owners(self, sought: [Size], reach: Reach) -> List<Span> {
  match @sections {
    :first(sections) => sections.owners(@file, sought, reach)
    :latest(sections) => sections.owners(@file, sought, reach)
  }
}

pub fn Segment.first_id(self, span: Span) -> List<u8> {
  match @sections {
    :first(sections) => sections.id_at(@file, span.first)
    :latest(_) => take records.read_id(@file, span).0
  }
}

pub fn Segment.id_at(self, ordinal: Size) -> List<u8> {
  match @sections {
    :first(sections) => sections.id_at(@file, ordinal)
    :latest(sections) => sections.id_at(@file, ordinal)
  }
}

pub fn Segment.each_document<E>(self, spans: [Span], visit: fn(Stored) fails E) {
  match @sections {
    :first(sections) => sections.each_document(@file, spans, visit)
    :latest(_) => records.each_document(@file, spans, visit)
  }
}

// Ids that are ready to be looked for in any number of segments.
pub type Wanted { pub readonly ids: [[u8]], hashes: List<u64> }

// The ids have to be in order.
pub fn Wanted.new(ids: [[u8]]) -> Wanted {
  claim result.ids == ids

  var hashes = List.filled_by(ids.size, i => {
    if ids.get(i + 16) is some(later) { later.prefetch(0) }
    layout.id_hash(ids[i])
  })

  numbers.sort_u64s(edit hashes)
  hashes.dedup()
  Wanted { ids, hashes }
}

// Returns the documents that have one of these ids, in order.
pub fn Segment.find(self, wanted: Wanted) -> List<Found> {
  match @sections {
    :first(sections) => sections.find(@file, wanted.ids)
    :latest(sections) => sections.find(@file, wanted.ids, wanted.hashes)
  }
}

// Looks up the trigrams in each piece's ranges, without reading their lists. It stops after a piece
// that has none, since nothing is rarer.
pub fn Segment.look_up(self, pieces: [List<Range>]) -> List<Entries> {
  claim if succeeds { places.answers_enough(result, pieces.size) }

  match @sections {
    :first(sections) => sections.look_up(@file, pieces)
    :latest(sections) => sections.look_up(@file, pieces)
  }
}

// Returns a compressed list, and a limit on its positions.
fn Segment.read_list(self, list: ListPlace) -> (List<u8>, Size) {
  match @sections {
    :first(sections) => (sections.read_list(@file, list), @position_count)
    :latest(sections) => (
      @file.read_block(list.start, list.end, layout.list_place(list.trigram)),
      sections.lists_start,
    )
  }
}

// Returns the starts that have a position of one of those trigrams `offset` bytes on.
pub fn Segment.intersect_any(
  self,
  take starts: List<Size>,
  entries: Entries,
  offset: Size,
) -> List<Size> {
  proved require ascends(starts)
  claim if succeeds { ascends(result) }
  claim every document: Document {
    if succeeds and is_in_lists(self, document) {
      keeps_all(starts, result, entries.lists, offset, document)
    }
  }

  // It keeps no start that each list's own intersection dropped.
  claim if succeeds {
    every start in result {
      any Segment.intersect(_, given, list, distance) returned own {
        given == starts and entries.lists.has(list) and distance == offset and own.has(start)
      }
    }
  }

  if entries.lists is [only] { return @intersect(starts, only, offset) }

  var kept = List<Size>()
  for list in entries.lists { kept.append(@intersect(starts, list, offset)) }

  kept.sort_by_int(start => start)
  kept
}

// Each start in the document is kept if one of these lists' trigrams is `offset` bytes on.
spec fn keeps_all(
  starts: [Size],
  kept: [Size],
  lists: [ListPlace],
  offset: Size,
  document: Document,
) -> Bool {
  every list in lists {
    every at in 0..document.text.size - offset {
      if trigram_at(document.text, at + offset) == list.trigram
          and indexed.has(starts, document.start + at) {
        indexed.has(kept, document.start + at)
      }
    }
  }
}

// Returns the starts that have a position of this list's trigram `offset` bytes on.
fn Segment.intersect(self, take starts: List<Size>, list: ListPlace, offset: Size) -> List<Size> {
  proved require ascends(starts)
  claim if succeeds {
    ascends(result)
      and any Segment.read_list(_, asked) returned read {
        asked == list
          and decoding(read.0, [], read.1) is some(listed)
          and result == list_scan.confirmed(starts, listed, offset)
      }
  }

  claim every document: Document {
    if succeeds and is_in_lists(self, document) {
      every at in 0..document.text.size - offset {
        if trigram_at(document.text, at + offset) == list.trigram
            and indexed.has(starts, document.start + at) {
          indexed.has(result, document.start + at)
        }
      }
    }
  }

  (bytes, limit) = @read_list(list)
  list_scan.intersect(starts, bytes, limit, offset) else fail @file.damaged()
}

// Returns the positions of those trigrams.
pub fn Segment.positions_of(self, entries: Entries) -> List<Size> {
  claim if succeeds { ascends(result) }
  claim every document: Document {
    if succeeds and is_in_lists(self, document) { has_all(result, entries.lists, document) }
  }

  var found = List<Size>()
  found.reserve(min(entries.count, @file.size))
  for i, list in entries.lists {
    invariant i > 0 or found.is_empty()
    invariant i > 1 or ascends(found)
    invariant every document: Document {
      if is_in_lists(self, document) { has_all(found, entries.lists[..i], document) }
    }

    (bytes, limit) = @read_list(list)
    if not list_scan.read_into(edit found, bytes, limit) { fail @file.damaged() }
  }

  if entries.lists.size > 1 { found.sort_by_int(position => position) }
  found
}
