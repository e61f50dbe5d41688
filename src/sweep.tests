import system { FakeDisk }
import ./first_layout
import ./fixtures { AtMost, LayoutName, here }
import ./manifest { Listing }
import ./masking { Masks }
import ./places { Reach }
import ./trigrams

with Fs, Disk, FileInfo, FileControl = FakeDisk.new()

const span_size = 100
const job_cost = 3 * read_cost
const large_size = 5 * job_cost

// Every text begins and ends with an x.
fn document(rank: u8, part: Size, is_large: Bool) -> first_layout.Document {
  first_layout.Document {
    id: "{rank.zero_pad(3)} of {part}",
    text: concat(["x", ".".repeat(if is_large { large_size } else { rank % 50 }), "x"]),
  }
}

fn part_of(contents: [first_layout.Document], number: Size, layout: LayoutName) -> Part {
  _ = fixtures.segment_with(contents, layout, number)
  live_size = contents.sum(each_one => each_one.id.size + each_one.text.size + 16)
  Part.open(here(), Listing { number, live_size, masked: Masks {} })
}

test "wherever large documents are, none is held while it waits for its turn" (
  drawn: AtMost<6, AtMost<6, (u8, Bool)>>,
  layout: LayoutName,
  is_scan: Bool,
) {
  set_time_limit(120s)
  var parts = List<Part>(), all_jobs = List<List<Job>>(), ids = List<Text>()
  for at, own in drawn {
    var contents = own.map(((rank, is_large)) => document(rank, at, is_large))
    contents.sort_by(each_one => each_one.id[..])
    contents.dedup_by(each_one => each_one.id[..])
    ids.append(contents.map(each_one => copy each_one.id))
    parts.push(part_of(contents, at + 1, layout))

    sealed = parts[at].segment
    xs = sealed.positions_of(sealed.look_up([[trigrams.starting_with("x")]])[0])
    spans = if is_scan {
      sealed.all_spans(span_size)
    } else {
      // Only the last x of the first text is sought, so that its span can reach furthest.
      sealed.owners(xs[min(1, xs.size)..], Reach { gap: read_cost, size: span_size })
    }

    all_jobs.push(jobs_for(parts, at, spans, job_cost))
  }

  var everything = Sweep.new(all_jobs), passed_on = List<Text>()
  while not everything.is_done() {
    passed_on = everything.advance(
      parts,
      1,
      passed_on,
      (stored, edit pile) => pile.add(stored.id(), stored.text()),
      (edit so_far, pile, items) => so_far.append(items.map(item => pile.id(item).utf8_lossy())),
    )

    expect everything.waiting.piles.all(pile => pile.bytes.size < 2 * job_cost)
  }

  expect passed_on == ids.sorted()
}
