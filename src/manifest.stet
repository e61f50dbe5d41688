// The manifest says which segments make up an index, and which of their documents are masked. It's
// the only file that is ever replaced, so saving it is what makes a change happen.
import bitset { BitSet }
import bytes { Bytes }
import xxh
import ./index_files { IndexFiles, NoIndex, manifest_name }
import ./index_folder { IndexFolder }
import ./indexed
import ./masking { Masks }
import ./places { Found }
import ./sealed_file { Damaged, Identity, no_stamp }

pub type SegmentSize = Size where it >= 1

// What changes about a segment after it's sealed.
pub data Listing {
  number: Size,
  live_size: Size,  // the total `documents.size_of` of those that aren't masked
  masked: Masks,
  contents: List<u8> = [],  // the segment itself, if it's so small that it has no file of its own
  stamp: u64 = no_stamp,
}

pub fn Listing.identity(self) -> Identity { Identity { number: @number, stamp: @stamp } }

// Masks these documents, and takes the size of each that was live off the live size.
pub fn Listing.mask(edit self, found: [Found]) {
  claim adds_masks(old self, self, found)

  for form in found {
    if @masked.ordinals.add(form.span.first) { @live_size -= form.size }
  }
}

pub Listing is Bytes {
  version = 2
  fn upgrade(take old: ListingV1) -> Listing {
    Listing { number: old.number, live_size: old.live_size, masked: Masks { ordinals: old.masked } }
  }
}

data ListingV1 { number: Size, live_size: Size, masked: BitSet }
pub ListingV1 is Bytes

pub type Manifest {
  pub readonly segment_size: SegmentSize,  // a segment is sealed once its documents reach this size
  // A number is never used again, so a reader can't take a new segment for one that was merged.
  pub readonly next_number: Size = 1,
  pub readonly listings: List<Listing> = [],
}
  claim every listing in @listings { listing.number < @next_number }
  claim every method { @next_number >= old @next_number }
  // A document that's masked stays so for as long as its segment is listed.
  claim every method {
    every listing in @listings {
      listing.number >= old @next_number or any was in old @listings { keeps_masks(was, listing) }
    }
  }

// It's the same segment, with these documents masked as well and no others.
pub spec fn adds_masks(was: Listing, now: Listing, found: [Found]) -> Bool {
  now.identity() == was.identity() and every ordinal: Size {
    now.masked.ordinals.has(ordinal)
      == (was.masked.ordinals.has(ordinal) or indexed.is_among(found, ordinal))
  }
}

spec fn keeps_masks(was: Listing, now: Listing) -> Bool {
  now.identity() == was.identity() and every ordinal: Size {
    if was.masked.ordinals.has(ordinal) { now.masked.ordinals.has(ordinal) }
  }
}

Manifest is Bytes { is_saved = true }

pub fn Manifest.new(segment_size: SegmentSize) -> Manifest { Manifest { segment_size } }

pub fn Manifest.into_listings(take self) -> List<Listing> { take @listings }

pub fn Manifest.lists(self, number: Size) -> Bool {
  @listings.any(listing => listing.number == number)
}

// How many segments have ever been merged.
pub fn Manifest.merged_count(self) -> Int { @next_number - 1 - @listings.size }

// Every command reads the whole manifest, so it only takes a segment of about one short comment.
const inline_size_limit = 640

// Nor does it take one unless this many would fit in a full segment. So its segments are always
// small enough to be merged, and an index with a tiny segment size keeps them all in files.
const inline_per_segment = 1024

// Says whether a segment of this size is kept in the manifest, which saves making, syncing and
// removing a file for it. Merges leave only a few that are so small.
pub fn Manifest.has_room_for(self, size: Size) -> Bool {
  size < min(inline_size_limit, @segment_size / inline_per_segment)
}

// Lists the segment that has been sealed under `next_number` and this stamp.
pub fn Manifest.add_segment(edit self, stamp: u64, size: Size, take contents: List<u8> = []) {
  @listings.push(Listing {
    number: @next_number,
    live_size: size,
    masked: Masks {},
    contents,
    stamp,
  })

  @next_number += 1
}

pub fn Manifest.mask(edit self, at: Size, found: [Found]) {
  // It masks those documents of `listings[at]` and no others, and brings none back.
  claim @listings.size == old @listings.size
  claim every i, was in old @listings {
    adds_masks(was, @listings[i], if i == at { found } else { [] })
  }

  @listings[at].mask(found)
}

pub fn Manifest.remove_segment(edit self, number: Size) {
  @listings.retain(listing => listing.number != number)
}

const checksum_size = 8

pub fn save(folder: IndexFolder, manifest: Manifest, is_first: Bool = false) {
  var contents = bytes.encode(manifest)
  contents.put_le64(xxh.xxh64(contents))
  folder.save_manifest(contents, is_first)
}

pub fn load(folder: any IndexFiles) -> Manifest {
  find(folder) else fail NoIndex { folder: folder.folder_name() }
}

// Returns none if the folder has no manifest.
pub fn find(folder: any IndexFiles) -> Manifest? {
  file = try folder.open_manifest()
  decode(file.read_all()) else fail Damaged { file: "{folder.path_of(manifest_name)}" }
}

fn decode(contents: [u8]) -> Manifest? {
  body = try contents.slice(0, contents.size - checksum_size)
  if contents.le64(body.size) != xxh.xxh64(body) { return none }
  bytes.try_decode<Manifest>(body)
}
