// A part is an open segment together with its masks. Only a part gives out a document's text.
import ./index_files { IndexFiles }
import ./manifest { Listing }
import ./masking { Masks }
import ./places { Found, Span, Stored }
import ./sealed_file { no_stamp }
import ./segment { Segment }

pub type Part { pub readonly listing: Listing, pub readonly segment: Segment }
  // The masks are this segment's own. Its checksums start from the same identity.
  claim @listing.identity() == @segment.identity()

pub fn Part.open(folder: any IndexFiles, take listed: Listing) -> Part {
  claim if succeeds {
    result.listing.identity() == listed.identity()
      and identical(result.listing.masked, listed.masked)
  }

  var listing = listed
  sealed = if listing.contents.is_empty() {
    segment.open(folder, listing.identity())
  } else {
    segment.in_manifest(folder, listing.identity(), listing.contents.take())
  }

  // With no stamp, only its size can show that it's another index's.
  if listing.stamp == no_stamp {
    sealed.check_live_size(listing.masked.ordinals, listing.live_size)
  }

  Part { listing, segment: sealed }
}

// A spill isn't in the manifest, so its listing is only here.
pub fn Part.of_spill(take spill: Segment, live_size: Size) -> Part {
  identity = spill.identity()
  listing = Listing { number: identity.number, stamp: identity.stamp, live_size, masked: Masks {} }
  Part { listing, segment: spill }
}

pub inline fn Part.is_masked(self, ordinal: Size) -> Bool { @listing.masked.ordinals.has(ordinal) }

pub fn Part.mask(edit self, found: [Found]) {
  claim manifest.adds_masks(old @listing, @listing, found)

  @listing.mask(found)
}

// Visits the documents in these spans that aren't masked.
pub fn Part.each_live(self, spans: [Span], visit: fn(Stored)) {
  claim before Segment.each_document(from, asked, _) {
    identical(from, @segment) and asked == spans
  }

  claim before give_out(stored, _) { not @listing.masked.ordinals.has(stored.ordinal) }

  @segment.each_document(spans, stored => if not @is_masked(stored.ordinal) {
    give_out(stored, visit)
  })
}

// A claim can't name the calls of `visit`, so they all go through here.
inline fn give_out(stored: Stored, visit: fn(Stored)) { visit(stored) }
