// Reads an index as it was at one moment. Readers take no lock, so they never hold up a change.
import ./documents { Id }
import ./manifest { Listing }
import ./segment { Segment }

pub data Part { listing: Listing, segment: Segment }

// Later changes don't affect a snapshot, since a sealed file never changes.
pub type Snapshot { pub readonly parts: List<Part> }

pub fn open(folder: Path) -> Snapshot {
  parts = manifest.load(folder).listings.map(listing => {
    Part { listing, segment: segment.open(folder, listing.number) }
  })

  Snapshot { parts }
}

// Returns the text of the live document that has this id.
pub fn Snapshot.get(edit self, id: Id) -> List<u8>? {
  for edit part in @parts {
    for ordinal in part.segment.find([id]) {
      if not part.listing.masked.has(ordinal) { return part.segment.text(ordinal) }
    }
  }

  none
}
