// Reads an index as it was at one moment. Readers take no lock, so they never hold up a change.
import cores
import ./documents { Id }
import ./index_files { IndexFiles, UnlistableFolder }
import ./index_folder
import ./indexed { Document, is_found, is_indexed, is_wanted }
import ./manifest { Listing }
import ./narrowing { Plan }
import ./parts { Part }
import ./queries { Query }
import ./scopes { Scope }
import ./sealed_file { Identity }
import ./segment { Segment }
import ./sweep { Sweep }

// Later changes don't affect a snapshot. A sealed file never changes, and one that's open can still
// be read after a merge has removed it.
pub data Snapshot { parts: List<Part> }

pub fn open(path: Path) -> Snapshot {
  // All of its segments and masks are from one manifest, so it sees each change whole or not at
  // all.
  claim if succeeds {
    last manifest.load returned saved and are_parts_of(result.parts, saved.listings)
  }

  loop {
    folder = index_folder.open_to_read(path) else return latest_in(UnlistableFolder { path })
    return latest_in(folder) catch e {
      // Someone may have put another index in its place, and be deleting this one.
      if not folder.is_in_place() { continue }
      fail e
    }
  }
}

fn latest_in(folder: any IndexFiles) -> Snapshot {
  loop {
    listings = manifest.load(folder).into_listings()
    identities = listings.map(listing => listing.identity())
    opened = parts_of(folder, listings) catch e {
      // Since the manifest was read, a merge may have removed a segment.
      if not are_listed(folder, identities) { continue }
      fail e
    }

    return Snapshot { parts: opened }
  }
}

fn are_listed(folder: any IndexFiles, identities: [Identity]) -> Bool {
  latest = manifest.load(folder).listings.map(listing => listing.identity())
  identities.all(identity => latest.has(identity))
}

// Opens just these segments.
pub fn parts_of(folder: any IndexFiles, take listings: List<Listing>) -> List<Part> {
  claim if succeeds { are_parts_of(result, listings) }

  var opened = List<Part>()
  for listing in take listings { opened.push(Part.open(folder, listing)) }
  opened
}

spec fn are_parts_of(opened: [Part], listings: [Listing]) -> Bool {
  opened.size == listings.size and every at, part in opened {
    part.listing.identity() == listings[at].identity()
      and identical(part.listing.masked, listings[at].masked)
  }
}

// Returns the text of the live document that has this id.
pub fn Snapshot.get(self, id: Id) -> List<u8>? {
  // It only reads a document that its segment found under this id.
  claim before Part.each_live(part, spans, _) {
    any Segment.find(asked, wanted) returned all_found {
      identical(asked, part.segment) and wanted.ids == [id.bytes] and every span in spans {
        any found in all_found { found.span == span }
      }
    }
  }

  // It only says that there's none if no segment has a live one.
  claim every part in @parts {
    every ordinal: Size {
      if succeeds and result is none and is_found(part.segment.identity(), id.bytes, ordinal) {
        part.is_masked(ordinal)
      }
    }
  }

  ids = [id.bytes]
  wanted = segment.Wanted.new(ids)
  for part in @parts {
    all_found = part.segment.find(wanted)
    found =
      all_found.first_where(each_found => not part.is_masked(each_found.span.first)) else continue
    var text: List<u8>? = none
    part.each_live([found.span], stored => { text = copy stored.text() })
    return text else panic("a live document wasn't read")
  }

  none
}

spec fn has_live(part: Part, scope: Scope, document: Document) -> Bool {
  is_indexed(part.segment, document)
    and is_wanted(part.segment, scope, document)
    and not part.is_masked(document.ordinal)
}

// A span of this size is still in the processor's cache when it's checked.
const span_size = 64 << 10
const job_cost = 256 << 10

// Returns a sweep over every live document in the scope that has the query, and some that don't.
pub fn Snapshot.narrow(self, query: Query, scope: Scope) -> Sweep {
  // Narrowing never drops one of those, if its segment's answers are true.
  claim every at, part in @parts {
    every document: Document {
      if succeeds and has_live(part, scope, document) and query.is_in(document.text) {
        sweep.reads(result.jobs, at, document.ordinal)
      }
    }
  }

  // Each segment is narrowed by the plan that was made for it, and not by another's.
  claim before narrowing.spans(sealed, chosen, _, _, _) {
    any narrowing.plan(planned, asked) returned made {
      identical(planned, sealed) and asked == query and made == chosen
    }
  }

  plans = @parts.map(part => narrowing.plan(part.segment, query))
  prove every at, part in @parts {
    every document: Document {
      if indexed.is_in_dictionary(part.segment, document) and query.is_in(document.text) {
        narrowing.may_match(plans[at], document.text)
      }
    }
  }

  is_slow = List.filled_by(plans.size, at => plans[at].cost(@parts[at].segment)).sum()
    >= sweep.parallel_cost
  Sweep.new(@all_jobs(plans, scope, is_slow))
}

fn Snapshot.all_jobs(self, plans: [Plan], scope: Scope, is_slow: Bool) -> List<List<sweep.Job>> {
  require plans.size == @parts.size
  claim if succeeds { result.size == plans.size }
  claim every at, part in @parts {
    every document: Document {
      if succeeds
          and has_live(part, scope, document)
          and narrowing.may_match(plans[at], document.text) {
        sweep.reads(result[at], at, document.ordinal)
      }
    }
  }

  indexes = List.filled_by(plans.size, i => Size(i))
  if is_slow {
    cores.map(indexes, at => @jobs_for(at, plans[at], scope))
  } else {
    indexes.map(at => @jobs_for(at, plans[at], scope))
  }
}

fn Snapshot.jobs_for(self, at: Size, plan: Plan, scope: Scope) -> List<sweep.Job> {
  claim every document: Document {
    if succeeds
        and has_live(@parts[at], scope, document)
        and narrowing.may_match(plan, document.text) {
      sweep.reads(result, at, document.ordinal)
    }
  }

  // Each part has a job's results waiting, so with very many parts the jobs are smaller.
  cost = min(job_cost, (16 << 20) / @parts.size + 1)
  part = @parts[at]
  spans =
    narrowing.spans(part.segment, plan, scope, part.listing.masked.ordinals, min(span_size, cost))
  sweep.jobs_for(@parts, at, spans, cost)
}

fn candidates(part: Part, plan: Plan, scope: Scope) -> List<Size> {
  claim if succeeds {
    every ordinal in result { not part.is_masked(ordinal) }
  }

  narrowing.candidates(part.segment, plan, scope).filter(ordinal => not part.is_masked(ordinal))
}

// How a search goes in one segment: its plan, and how many live documents it has to check.
pub data Explanation { number: Size, plan: Plan, candidate_count: Size }

pub fn Snapshot.explain(self, query: Query, scope: Scope) -> List<Explanation> {
  var explanations = List<Explanation>()
  for part in @parts {
    plan = narrowing.plan(part.segment, query)
    candidate_count = candidates(part, plan, scope).size
    explanations.push(Explanation { number: part.listing.number, plan, candidate_count })
  }

  explanations
}
