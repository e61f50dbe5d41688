// Reads an index as it was at one moment. Readers take no lock, so they never hold up a change.
import io
import ./documents { Id }
import ./manifest { Listing }
import ./narrowing { Plan }
import ./segment { Segment }

pub data Part { listing: Listing, segment: Segment }

// Later changes don't affect a snapshot. A sealed file never changes, and one that's open can still
// be read after a merge has removed it.
pub type Snapshot { pub readonly parts: List<Part> }

pub fn open(folder: Path) -> Snapshot {
  loop {
    listings = manifest.load(folder).listings
    return of(folder, listings) catch io.Error(e) {
      // A merge may have removed a segment since the manifest was read. If not, one has been lost.
      latest = manifest.load(folder)
      if e.reason is :missing and listings.any(listing => not latest.lists(listing.number)) {
        continue
      }

      fail e
    }
  }
}

// Opens just these segments.
pub fn of(folder: Path, listings: [Listing]) -> Snapshot {
  Snapshot {
    parts: listings.map(listing => Part { listing, segment: segment.open(folder, listing.number) }),
  }
}

// Returns the text of the live document that has this id.
pub fn Snapshot.get(edit self, id: Id) -> List<u8>? {
  for edit part in @parts {
    for ordinal in part.segment.find([id]) {
      if not part.listing.masked.has(ordinal) { return part.segment.text(ordinal) }
    }
  }

  none
}

// Passes `found` the id and text of each live document that has the query, in the order of the ids.
pub fn Snapshot.search<E>(edit self, query: [u8], found: fn(Id, [u8]) fails E) {
  var candidates = List<List<Size>>()
  for edit part in @parts {
    plan = narrowing.plan(edit part.segment, query)
    candidates.push(part.candidates(plan))
  }

  @each_in_order(candidates, (id, text) => if text.contains(query) { found(id, text) })
}

fn Part.candidates(edit self, plan: Plan) -> List<Size> {
  claim if succeeds {
    every ordinal in result { not @listing.masked.has(ordinal) }
  }

  narrowing.candidates(edit @segment, plan).filter(ordinal => not @listing.masked.has(ordinal))
}

// The next document of one part, which is `ordinals[part][at]`.
type Head { id: Id, part: Size, at: Size }

fn is_before(a: Head, b: Head) -> Bool { a.id < b.id }

// Visits the documents that have these ordinals in each part, in the order of their ids. Only one
// is in memory at a time.
fn Snapshot.each_in_order<E>(edit self, ordinals: [List<Size>], visit: fn(Id, [u8]) fails E) {
  var heads = Heap<Head>()
  for part in 0..@parts.size {
    first = ordinals[part].first() else continue
    heads.push(Head { id: @parts[part].segment.id(first), part, at: 0 }, is_before)
  }

  while heads.pop(is_before) is some(head) {
    if heads.peek() is some(next) and next.id == head.id { panic("a document has two live forms") }

    edit sealed = @parts[head.part].segment
    visit(head.id, sealed.text(ordinals[head.part][head.at]))
    if ordinals[head.part].get(head.at + 1) is some(ordinal) {
      heads.push(Head { id: sealed.id(ordinal), part: head.part, at: head.at + 1 }, is_before)
    }
  }
}

// How a search goes in one segment: its plan, and how many live documents it has to check.
pub data Explanation { number: Size, plan: Plan, candidate_count: Size }

pub fn Snapshot.explain(edit self, query: [u8]) -> List<Explanation> {
  var explanations = List<Explanation>()
  for edit part in @parts {
    plan = narrowing.plan(edit part.segment, query)
    candidate_count = part.candidates(plan).size
    explanations.push(Explanation { number: part.listing.number, plan, candidate_count })
  }

  explanations
}
