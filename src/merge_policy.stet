// Decides which segments to merge. Each function returns their listings, or none of them.
import ./manifest { Listing, Manifest }

// Merging a segment that's at least half full would gain little.
fn is_small(manifest: Manifest, listing: Listing) -> Bool {
  listing.live_size * 2 < manifest.segment_size
}

// For a merge that was asked for: every segment that is small or has a masked document.
pub fn worth_merging(manifest: Manifest) -> List<Listing> {
  chosen = manifest.listings.filter(
    listing => is_small(manifest, listing) or not listing.masked.ordinals.is_empty()
  )
  if chosen is [only] and only.masked.ordinals.is_empty() { [] } else { chosen }
}

const tier_bits = 3
const tier_capacity = 1 << tier_bits

// Each tier's segments are eight times the size of those below. So a document is rewritten about
// once for each tier that it climbs, and an index has only a few dozen small segments.
fn tier(listing: Listing) -> Int { u64(listing.live_size).bit_width() / tier_bits }

// For a merge after a change: the small segments of a tier that has filled up.
pub fn due(manifest: Manifest) -> List<Listing> {
  small = manifest.listings.filter(listing => is_small(manifest, listing))
  for _, peers in small.group_by(listing => tier(listing)) {
    if peers.size >= tier_capacity { return peers }
  }

  []
}

fn due_numbers(sizes: [Size]) -> List<Size> {
  var manifest = Manifest.new(10_000)
  for size in sizes { manifest.add_segment(1, size) }
  due(manifest).map(listing => listing.number)
}

test "eight small segments of a like size are due, and no others" {
  expect due_numbers([3000, 40, 40, 40, 40, 40, 40, 250]).is_empty()
  expect due_numbers([3000, 40, 40, 40, 40, 40, 40, 250, 32]) == [2, 3, 4, 5, 6, 7, 8, 9]
  expect due_numbers([5000; 20]).is_empty()
}
