// Decides which segments to merge. Each function returns their listings, or none of them.
import ./manifest { Listing, Manifest }

// Merging a segment that's at least half full would gain little.
fn is_small(manifest: Manifest, listing: Listing) -> Bool {
  listing.live_size * 2 < manifest.segment_size
}

// For a merge that was asked for: every segment that is small or has a masked document.
pub fn worth_merging(manifest: Manifest) -> List<Listing> {
  chosen = manifest.listings.filter(
    listing => is_small(manifest, listing) or not listing.masked.is_empty()
  )
  if chosen is [only] and only.masked.is_empty() { [] } else { chosen }
}
