// The fast search, which shares a zone's schedules among all cores in batches.
import parallel
import ./batch { Batch, BatchSize, max_batch_size }
import ./forecast { Aim }
import ./job { Job, Minutes, Zone }
import ./listing { Listing, Part }
import ./search { Passing, Summary, plain_search }
import ./vector { Simulator }

// A batch starts and ends with most of its lanes idle, so there are only enough to keep cores busy.
const batches_per_job = 48
const min_batch_size = 2048

// A vast search only takes room for its results as it gets to them.
const batches_per_round = 1024

// Up to this many schedules, it's quicker to time them all at once than to count them first.
const few_schedules = 1024

type FastSearch { simulator: Simulator, max_minutes: Minutes, size: Size, batch_size: BatchSize }

fn FastSearch.new(job: Job, zone: Zone) -> FastSearch {
  simulator = Simulator(job, zone)
  size = simulator.family.size
  batches_per_zone = batches_per_job.ceil_div(job.zones.size)
  batch_size = size.ceil_div(batches_per_zone).clamp(min_batch_size, max_batch_size)
  FastSearch { simulator, max_minutes: job.search.max_minutes, size, batch_size }
}

// Finds every passing schedule of a zone.
pub fn list(job: Job, zone: Zone) -> (Summary, Listing) { FastSearch(job, zone).list() }

pub fn summarize(job: Job, zone: Zone) -> Summary {
  tested claim same as plain_summary

  search = FastSearch(job, zone)
  if search.size <= few_schedules { search.list().0 } else { search.count() }
}

fn plain_summary(job: Job, zone: Zone) -> Summary {
  _ = Simulator(job, zone)  // This fails where the plain search would never finish.
  plain_search(job, zone).summary()
}

fn FastSearch.list(self) -> (Summary, Listing) {
  aim = Aim { last_minute: @max_minutes, is_listing: true }
  judged = @map_batches((first_rank, size) => {
    batch = @simulator.judge(aim, Batch.to_list(first_rank, size))
    (counts_of(batch), Part(first_rank, batch.passes()))
  })

  var summary = Summary {}, listing = Listing { family: @simulator.family, parts: [] }
  for (counts, part) in take judged {
    add_counts(edit summary, counts)
    listing.parts.push(part)
  }

  (Summary { ..summary, shortest: shortest_in(listing) }, listing)
}

// Counts the outcomes and finds the shortest schedule, without timing every one that passes.
fn FastSearch.count(self) -> Summary {
  aim = Aim { last_minute: @max_minutes, is_listing: false }
  counted =
    @map_batches((first_rank, size) => @simulator.judge(aim, Batch.to_count(first_rank, size)))

  var summary = Summary {}
  for batch in counted { add_counts(edit summary, counts_of(batch)) }
  if summary.passed > 0 { summary.shortest = @shortest(counted) }
  summary
}

// Times the passes that may end by a deadline, and puts it off until one of them does. Its steps
// are small, since the number to time grows fast once it's past the shortest.
fn FastSearch.shortest(self, counted: [Batch]) -> Passing {
  var deadline = counted.map(batch => batch.soonest_pass()).min() else panic("a schedule passed")
  loop {
    deadline = min(deadline + deadline / 12 + 2, @max_minutes)
    parts = parallel.map(counted, batch => {
      contenders = batch.contenders(deadline) else return Part(0, [])
      timed = @simulator.judge(Aim { last_minute: deadline, is_listing: true }, contenders)
      Part(timed.first_rank, timed.passes())
    })

    if shortest_in(Listing { family: @simulator.family, parts }) is some(best) { return best }
    if deadline == @max_minutes { panic("a schedule that was counted as passing ends in time") }
  }
}

// The batches' sizes differ by one at most.
fn FastSearch.map_batches<T>(self, judge: pure fn(Size, BatchSize) -> T) -> List<T> {
  count = @size.ceil_div(@batch_size)
  var results = List<T>()
  for done in 0..count by batches_per_round {
    (size, extra) = (@size / count, @size % count)
    results.append(parallel.filled_by(min(count - done, batches_per_round), k => {
      i = done + k
      judge(i * size + min(i, extra), size + Int(i < extra))
    }))
  }

  results
}

fn counts_of(batch: Batch) -> Summary {
  Summary {
    passed: batch.alive_count(),
    overheated: batch.overheated,
    stayed_soft: batch.stayed_soft,
  }
}

fn add_counts(edit total: Summary, counts: Summary) {
  total.passed += counts.passed
  total.overheated += counts.overheated
  total.stayed_soft += counts.stayed_soft
}

fn shortest_in(listing: Listing) -> Passing? {
  best = try listing.shortest()
  Passing { schedule: listing.family.schedule(best.rank), pass: best.pass }
}
