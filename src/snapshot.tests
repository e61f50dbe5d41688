import io
import sim
import system { FakeDisk }
import tasks
import ./fixtures { AtMost }
import ./masking { Masks }
import ./model { Letter, spelled }
import ./piles { Item, Pile }
import ./writer

with Fs, Disk, FileInfo, FileControl = FakeDisk.new()

fn collect(edit found: List<(Text, List<u8>)>, pile: Pile, items: [Item]) {
  for item in items {
    found.push((pile.id(item).utf8_lossy(), copy pile.text(item)))
  }
}

fn Snapshot.results(self, query: [u8]) -> List<(Text, List<u8>)> {
  var narrowed = @narrow(Query { bytes: query }, Scope.everything())
  narrowed.advance(
    @parts,
    Int.max_value(),
    List<(Text, List<u8>)>(),
    (stored, edit pile) => if stored.text().contains(query) {
      pile.add(stored.id(), stored.text())
    },
    collect,
  )
}

// With only a few ids, most puts are edits.
type Name = ann | bob | cy | di | ed
type Edit = put(Name, List<Letter>) | remove(Name) | merge

// Makes one change, both to the index and to the model's documents.
fn make_edits(edits: [Edit], edit live: Map<Text, List<u8>>) {
  writer.change(
    "index",
    (edit change) => for each_edit in edits {
      match each_edit {
        :put(who, letters) => {
          change.put(who.name, spelled(letters))
          live[who.name] = spelled(letters)
        }
        :remove(who) => {
          change.remove(who.name)
          _ = live.swap_remove(who.name)
        }
        :merge => change.merge()
      }
    },
  )
}

// Returns the start and the end of each document that was ever put, at several lengths. So some
// queries are only in old forms, and some only across the end of a document.
fn queries_for(changes: [List<Edit>]) -> Set<List<u8>> {
  var queries = Set<List<u8>>()
  for each_edit in changes.flatten() {
    :put(_, letters) = each_edit else continue
    text = spelled(letters)
    for size in [0, 1, 2, 3, 4, 9] {
      queries.add(copy text.first_items(size))
      queries.add(copy text.last_items(size))
      queries.add(text.last_items(size) + [0])
    }
  }

  queries
}

test "after any changes, a search finds what a scan does" (
  changes: AtMost<12, AtMost<12, Edit>>,
  size: u8,
) {
  // With the larger size, the smallest segments are kept in the manifest.
  writer.create("index", (Int(size) + 1) * each(1, 1024))
  var live = Map<Text, List<u8>>()
  for edits in changes { make_edits(edits, edit live) }

  index = open("index")
  for who in Name.all { expect index.get(who.name) == live.get(who.name) }
  for query in queries_for(changes) { expect index.results(query) == model.search(live, query) }
}

test "a survivor that has only the rarest pieces isn't a result" {
  writer.create("index", 1000)
  writer.change("index", (edit change) => {
    change.put("near", copy "abcdefX".bytes)
    change.put("other", copy "efg efg".bytes)
  })

  index = open("index")
  plan = narrowing.plan(index.parts[0].segment, Query { bytes: "abcdefg" })
  expect candidates(index.parts[0], plan, Scope.everything()) == [0]
  expect index.results("abcdefg").is_empty()
}

test "a snapshot outlasts an edit and a merge" {
  writer.create("index", 1000)
  writer.change("index", (edit change) => change.put("a", "old form".repeat(2000).into_bytes()))
  before = open("index")
  writer.change("index", (edit change) => {
    change.put("a", copy "new form".bytes)
    change.merge()
  })

  expect not io.exists("index/1.segment")
  expect before.results("form") == [("a", "old form".repeat(2000).into_bytes())]
}

test "a search stops sooner than show two live forms of a document" {
  writer.create("index", 1000)
  for text in ["old form", "new form"] {
    writer.change("index", (edit change) => change.put("a", text))
  }

  folder = try index_folder.open_to_read("index")
  unmasked = manifest.load(folder).listings.map(listing => Listing { ..listing, masked: Masks {} })
  index = Snapshot { parts: parts_of(folder, unmasked) }
  sim.allow_panics(1)
  expect tasks.isolated(() => index.results("form")) fails tasks.StopReport { .. }
}

test "a lost segment is an error" {
  writer.create("index", 1000)
  writer.change("index", (edit change) => change.put("a", []))
  io.remove("index/1.segment")
  expect open("index") fails io.Error { reason: :missing, .. }
}

test "segments whose ids interleave come out in order, however many jobs they take" {
  writer.create("index", 1 << 20)
  var live = Map<Text, List<u8>>()
  for round in 0..3 {
    writer.change(
      "index",
      (edit change) => for i in 0..40 {
        id = "{"a long shared prefix"[..i % 2 * 20]}{(i * 7 + round * 3) % 90}"
        live[id] = "{round} {i}".into_bytes()
        change.put(id, live[id])
      },
    )
  }

  index = open("index")
  (cost, allowance) = (each(1, 4 * sweep.read_cost), each(1, Int.max_value()))
  var jobs = List<List<sweep.Job>>(), found = List<(Text, List<u8>)>()
  for at, part in index.parts {
    jobs.push(sweep.jobs_for(index.parts, at, part.segment.all_spans(1), cost))
  }

  // They seem to be slow, so that they're run on several cores.
  for edit own in jobs {
    for edit job in own { job.cost = sweep.parallel_cost / 50 }
  }

  var everything = Sweep.new(jobs)
  while not everything.is_done() {
    found = everything.advance(
      index.parts,
      allowance,
      found,
      (stored, edit pile) => pile.add(stored.id(), stored.text()),
      collect,
    )
  }

  expect found == model.search(live, "")
}
