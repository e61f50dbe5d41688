// Decides which segments to merge. Each function returns their listings, or none of them.
import ./manifest { Listing, Manifest }
import ./sealed_file { no_stamp }

// Merging a segment that's at least half full would gain little.
fn is_small(manifest: Manifest, listing: Listing) -> Bool {
  listing.live_size * 2 < manifest.segment_size
}

// A segment with no stamp could be mixed up with another index's until it's sealed again.
fn is_stale(listing: Listing) -> Bool {
  not listing.masked.ordinals.is_empty() or listing.stamp == no_stamp
}

// For a merge that was asked for: every segment that is small, has a masked document or no stamp.
pub fn worth_merging(manifest: Manifest) -> List<Listing> {
  chosen = manifest.listings.filter(listing => is_small(manifest, listing) or is_stale(listing))
  if chosen is [only] and not is_stale(only) { [] } else { chosen }
}

const tier_bits = 3
const tier_capacity = 1 << tier_bits

// Each tier's segments are eight times the size of those below. So a document is rewritten about
// once for each tier that it climbs, and an index has only a few dozen small segments.
fn tier(listing: Listing) -> Int { u64(listing.live_size).bit_width() / tier_bits }

// For a merge after a change: the small segments of a tier that has filled up.
pub fn due(manifest: Manifest) -> List<Listing> {
  small = manifest.listings.filter(listing => is_small(manifest, listing))
  for _, peers in small.group_by(listing => tier(listing)) {
    if peers.size >= tier_capacity { return peers }
  }

  []
}

test "a merge takes even a full segment if it has no stamp" {
  var manifest = Manifest.new(100)
  for stamp in [7, no_stamp, 8] { manifest.add_segment(stamp, 100) }
  expect worth_merging(manifest).map(listing => listing.number) == [2]
}

fn due_numbers(sizes: [Size]) -> List<Size> {
  var manifest = Manifest.new(10_000)
  for size in sizes { manifest.add_segment(1, size) }
  due(manifest).map(listing => listing.number)
}

test "eight small segments of a like size are due, and no others" {
  expect due_numbers([3000, 40, 40, 40, 40, 40, 40, 250]).is_empty()
  expect due_numbers([3000, 40, 40, 40, 40, 40, 40, 250, 32]) == [2, 3, 4, 5, 6, 7, 8, 9]
  expect due_numbers([5000; 20]).is_empty()
}
