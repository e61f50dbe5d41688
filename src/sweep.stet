// Reads some documents from each of several segments, on all cores, and passes on what's made of
// them in the order of their ids. Only a job's worth for each segment, and a few for each core, is
// in memory at a time. A large document is a job of its own, which isn't run until its turn comes.
import cores
import ./gallop { first_reached }
import ./indexed { reaches }
import ./parts { Part }
import ./piles { Item, Pile }
import ./places { Span, Stored }

// Costs are in the time that it takes to go through a byte. A call to read takes this long.
pub const read_cost = 4500

// Less work than this would be over by the time that the other cores had started.
pub const parallel_cost = 1 << 20

// Reads spans of one part. Its ids are at least `floor`, and those of the part's earlier jobs are
// below that.
pub data Job { part: Size, floor: List<u8>, spans: List<Span>, cost: Size }

// One of the jobs reads this document.
pub spec fn reads(jobs: [Job], part: Size, ordinal: Size) -> Bool {
  opaque

  any job in jobs { job.part == part and reaches(job.spans, ordinal) }
}

// Deals a part's spans, which have to be in order, into jobs of about this cost. A span that's
// larger than that gets a job to itself.
pub fn jobs_for(parts: [Part], part: Size, spans: [Span], job_cost: Size) -> List<Job> {
  claim every ordinal: Size {
    if succeeds and reaches(spans, ordinal) { reads(result, part, ordinal) }
  }

  var jobs = List<Job>(), first = 0, cost = 0
  for i, span in spans {
    invariant every ordinal: Size {
      if reaches(spans[..first], ordinal) { reads(jobs, part, ordinal) }
    }

    cost += read_cost + span.size()
    if cost < job_cost and i + 1 < spans.size and spans[i + 1].size() < job_cost { continue }

    floor = parts[part].segment.first_id(spans[first])
    jobs.push(Job { part, floor, spans: copy spans[first..i + 1], cost })
    (first, cost) = (i + 1, 0)
  }

  jobs
}

// The jobs are run in the order of their floors. So once one is done, no later one can have an id
// that's below the next floor.
pub type Sweep { pub readonly jobs: List<Job>, pub readonly done: Size = 0, waiting: Waiting }

// Takes a list of jobs for each part.
pub fn Sweep.new(take jobs: List<List<Job>>) -> Sweep {
  claim result.done == 0 and every part, own in jobs {
    every ordinal: Size {
      if reads(own, part, ordinal) { reads(result.jobs, part, ordinal) }
    }
  }

  Sweep {
    jobs: jobs.flatten().sorted_by(job => job.floor[..]),
    waiting: Waiting { piles: List.filled(jobs.size, Pile {}) },
  }
}

pub fn Sweep.cost(self) -> Int { @jobs.sum(job => job.cost) }

pub fn Sweep.is_done(self) -> Bool { @done == @jobs.size }

// Runs the next jobs, until they've cost `allowance`. On any core, `render` may add an item for a
// live document. `add` then gets those items in order, some neighbors at a time, with the state,
// which is returned.
pub fn Sweep.advance<S: Owned, E: Copy>(
  edit self,
  parts: [Part],
  allowance: Int,
  take state: S,
  render: concurrent fn(Stored, edit Pile),
  add: concurrent fn(edit S, Pile, [Item]) fails E,
) -> S {
  var total = (replace(edit @waiting, Waiting { piles: [] }), state), left = allowance
  while not @is_done() and left > 0 {
    (chosen, cost) = @next_round(left)
    left -= cost
    jobs = @jobs[..]
    if cost < parallel_cost {
      for at in chosen {
        accept(edit total, jobs, at, run(parts, jobs[at], render), add)
      }
    } else {
      total = cores.fold(
        chosen,
        :in_order,
        total,
        at => (at, run(parts, jobs[at], render)),
        (edit so_far, take made) => accept(edit so_far, jobs, made.0, take made.1, add),
      )
    }
  }

  (waiting, last_state) = take total
  @waiting = waiting
  last_state
}

// Each core runs several jobs ahead, which would take too much memory with jobs of this cost.
const large_cost = 4 << 20

// Takes the next jobs that may be run together, and returns them and their cost. A round has at
// most one large job for each core, and none unless it begins with one, since a page may be full by
// then.
fn Sweep.next_round(edit self, allowance: Int) -> (List<Size>, Int) {
  var chosen = List<Size>(), cost = 0
  var room = if @jobs[@done].cost >= large_cost { cores.count() } else { 0 }
  while not @is_done() and cost < allowance {
    if @jobs[@done].cost >= large_cost {
      if room == 0 { break }
      room -= 1
    }

    chosen.push(@done)
    cost += @jobs[@done].cost
    @done += 1
  }

  (chosen, cost)
}

fn run(parts: [Part], job: Job, render: fn(Stored, edit Pile)) -> Pile {
  var pile = Pile {}
  pile.bytes.reserve(job.cost)
  parts[job.part].each_live(job.spans, stored => render(stored, edit pile))
  pile
}

fn accept<S, E>(
  edit total: (Waiting, S),
  jobs: [Job],
  at: Size,
  take pile: Pile,
  add: fn(edit S, Pile, [Item]) fails E,
) {
  total.0.add(jobs[at].part, pile)
  total.0.pass_on(jobs.get(at + 1), edit total.1, add)
}

// The latest pile from each part, and the first item in each that hasn't been passed on.
type Waiting { piles: List<Pile>, heads: Heap<Head> = Heap() }

// Ids seldom tie on their first 16 bytes, which are here as numbers.
type Head { high: u64, low: u64, part: Size, at: Size }

inline fn head_at(piles: [Pile], part: Size, at: Size) -> Head {
  id = piles[part].id(piles[part].items[at])
  Head {
    high: id.load_le64_padded().swap_bytes(),
    low: id[min(8, id.size)..].load_le64_padded().swap_bytes(),
    part,
    at,
  }
}

inline fn id_of(piles: [Pile], head: Head) -> [u8] {
  piles[head.part].id(piles[head.part].items[head.at])
}

inline fn is_before(piles: [Pile], a: Head, b: Head) -> Bool {
  if (a.high == b.high) & (a.low == b.low) { return id_of(piles, a) < id_of(piles, b) }
  (a.high < b.high) | ((a.high == b.high) & (a.low < b.low))
}

fn Waiting.add(edit self, part: Size, take pile: Pile) {
  @piles[part] = pile
  piles = @piles[..]
  if piles[part].items.is_empty() { return }
  @heads.push(head_at(piles, part, 0), (a, b) => is_before(piles, a, b))
}

// Passes on the items that come before any of the next job's.
fn Waiting.pass_on<S, E>(
  edit self,
  next: read Job?,
  edit state: S,
  add: fn(edit S, Pile, [Item]) fails E,
) {
  loop {
    piles = @piles[..]
    head = @heads.pop((a, b) => is_before(piles, a, b)) else return
    (pile, second) = (piles[head.part], @heads.peek().map(other => copy other))
    if second is some(other) and not is_before(piles, head, other) {
      panic("a document has two live forms")
    }

    // Segments that were sealed together have no ids in between each other's, so runs are long.
    end = first_reached(head.at, pile.items.size, at => {
      (second is some(other) and not is_before(piles, head_at(piles, head.part, at), other))
        or (next is some(job) and pile.id(pile.items[at]) >= job.floor[..])
    })

    if end < pile.items.size {
      @heads.push(head_at(piles, head.part, end), (a, b) => is_before(piles, a, b))
    }

    if end == head.at { return }
    add(edit state, pile, pile.items[head.at..end])

    // Its part's next job may be a long way off.
    if end == pile.items.size { @piles[head.part] = Pile {} }
  }
}
