// The fast search, which shares a zone's schedules among all cores in batches.
import parallel
import ./batch { Batch, BatchSize, max_batch_size }
import ./forecast { Aim }
import ./job { Job, Minutes, Zone }
import ./listing { Listing, Part, Ranked }
import ./search { Passing, Summary, plain_search }
import ./vector { Simulator }

// A batch starts and ends with most of its lanes idle, so there are only enough to keep cores busy.
const batches_per_job = 48
const min_batch_size = 2048

// A vast search only takes room for its results as it gets to them.
const batches_per_round = 1024

// Up to this many schedules, it's quicker to time them all at once than to count them first.
const few_schedules = 1024

type FastSearch { simulator: Simulator, batch_size: BatchSize }

fn FastSearch.new(job: Job, zone: Zone) -> FastSearch {
  simulator = Simulator(job, zone)
  batches_per_zone = batches_per_job.ceil_div(job.zones.size)
  batch_size =
    simulator.family.size.ceil_div(batches_per_zone).clamp(min_batch_size, max_batch_size)
  FastSearch { simulator, batch_size }
}

fn FastSearch.size(self) -> Size { @simulator.family.size }
fn FastSearch.max_minutes(self) -> Minutes { @simulator.limits.max_minutes }

// The plain simulation gives this schedule this pass, within max_minutes.
spec fn passes(simulator: Simulator, ranked: Ranked) -> Bool {
  simulator.plain_pass(ranked.rank, simulator.limits.max_minutes) is some(pass)
    and identical(pass, ranked.pass)
}

spec fn lists_every_pass(simulator: Simulator, listing: Listing) -> Bool {
  identical(listing.family, simulator.family)
    and every ranked: Ranked { listing.has(ranked) == passes(simulator, ranked) }
}

// The chosen schedule passes, and no other that passes is shorter. If none was chosen, none passes.
spec fn is_shortest(simulator: Simulator, chosen: Passing?) -> Bool {
  best = chosen else return every other: Ranked { not passes(simulator, other) }
  (any rank: Size {
    passes(simulator, Ranked { rank, pass: best.pass })
      and identical(simulator.family.find(rank), best.schedule)
  })
    and every other: Ranked {
      if passes(simulator, other) { best.pass.minutes <= other.pass.minutes }
    }
}

// Finds every passing schedule of a zone.
pub fn list(job: Job, zone: Zone) -> (Summary, Listing) {
  // The passing list is identical to the plain version's, and in the same order.
  tested claim if succeeds { unpack(result.1) == plain_search(job, zone).shortest_first() }
  claim if Simulator(job, zone) returns simulator and simulator.is_faithful() {
    succeeds and lists_every_pass(simulator, result.1) and is_shortest(simulator, result.0.shortest)
  }

  FastSearch(job, zone).list()
}

pub fn summarize(job: Job, zone: Zone) -> Summary {
  require job.can_simulate(zone)
  tested claim same as plain_summary
  claim if Simulator(job, zone) returns simulator and simulator.is_faithful() {
    succeeds and is_shortest(simulator, result.shortest)
  }

  search = FastSearch(job, zone)
  if search.size() <= few_schedules { search.list().0 } else { search.count() }
}

// Only the tested claims above, and the tests, call this and `plain_summary`.
fn unpack(listing: Listing) -> List<Passing> {
  listing.shortest_first().map(one => {
    Passing { schedule: listing.family.schedule(one.rank), pass: one.pass }
  })
}

fn plain_summary(job: Job, zone: Zone) -> Summary {
  require job.can_simulate(zone)

  _ = Simulator(job, zone)  // This fails where the plain search would never finish.
  plain_search(job, zone).summary()
}

fn FastSearch.list(self) -> (Summary, Listing) {
  claim if @simulator.is_faithful() {
    lists_every_pass(@simulator, result.1) and is_shortest(@simulator, result.0.shortest)
  }

  judged =
    @map_batches((first_rank, size) => @time(Batch.to_list(first_rank, size), @max_minutes()))

  spec parts = judged.map(one => one.1)
  prove every ranked: Ranked {
    if @simulator.is_faithful() and passes(@simulator, ranked) {
      parts[@batch_of(ranked.rank, @batch_count())].has(ranked)
    }
  }

  var summary = @no_counts(), listing = Listing { family: @simulator.family, parts: [] }
  for i, (counts, part) in take judged {
    invariant identical(listing.parts, parts[..i])

    add_counts(edit summary, counts)
    listing.parts.push(part)
  }

  (Summary { ..summary, shortest: shortest_in(listing) }, listing)
}

// Returns a batch's counts, and its passes that end by the deadline.
fn FastSearch.time(self, take batch: Batch, deadline: Size) -> (Summary, Part) {
  spec aim = Aim { last_minute: deadline, is_listing: true }
  claim if @simulator.is_faithful() and @simulator.can_judge(aim, batch) {
    every ranked: Ranked {
      result.1.has(ranked)
        == (batch.is_alive(ranked.rank)
          and passes(@simulator, ranked)
          and ranked.pass.minutes <= deadline)
    }
  }

  timed = @simulator.judge(Aim { last_minute: deadline, is_listing: true }, batch)
  (counts_of(timed), Part(timed.first_rank, timed.passes()))
}

// A batch that has been counted still has this pass, and doesn't put its end too late.
spec fn keeps(batch: Batch, ranked: Ranked) -> Bool {
  batch.is_alive(ranked.rank) and batch.may_end_by(ranked.rank, ranked.pass.minutes)
}

spec fn keep_every_pass(simulator: Simulator, counted: [Batch]) -> Bool {
  (every batch in counted { batch.end_rank <= simulator.family.size }) and every ranked: Ranked {
    if passes(simulator, ranked) {
      any batch in counted { keeps(batch, ranked) }
    }
  }
}

// Counts the outcomes and finds the shortest schedule, without timing every one that passes.
fn FastSearch.count(self) -> Summary {
  claim if @simulator.is_faithful() { is_shortest(@simulator, result.shortest) }

  counted = @map_batches((first_rank, size) => @count_batch(first_rank, size))
  prove every ranked: Ranked {
    if @simulator.is_faithful() and passes(@simulator, ranked) {
      keeps(counted[@batch_of(ranked.rank, @batch_count())], ranked)
    }
  }

  var summary = @no_counts()
  for i, batch in counted {
    invariant summary.passed > 0 or every j in 0..i { counted[j].alive_count() == 0 }

    add_counts(edit summary, counts_of(batch))
  }

  if summary.passed > 0 { summary.shortest = @shortest(counted) }
  summary
}

fn FastSearch.count_batch(self, first_rank: Size, size: BatchSize) -> Batch {
  claim if @simulator.is_faithful() and first_rank + size <= @size() {
    result.end_rank == first_rank + size and every ranked: Ranked {
      if passes(@simulator, ranked) and first_rank <= ranked.rank < first_rank + size {
        keeps(result, ranked)
      }
    }
  }

  @simulator.judge(
    Aim { last_minute: @max_minutes(), is_listing: false },
    Batch.to_count(first_rank, size),
  )
}

// Times the passes that may end by a deadline, and puts it off until one of them does. Its steps
// are small, since the number to time grows fast once it's past the shortest.
fn FastSearch.shortest(self, counted: [Batch]) -> Passing {
  claim if @simulator.is_faithful() and keep_every_pass(@simulator, counted) {
    is_shortest(@simulator, result)
  }

  var deadline = counted.map(batch => batch.soonest_pass()).min() else panic("a schedule passed")
  loop {
    deadline = min(deadline + deadline / 12 + 2, @max_minutes())
    if shortest_in(@list_by(counted, deadline)) is some(best) { return best }
    if deadline == @max_minutes() { panic("a schedule that was counted as passing ends in time") }
  }
}

fn FastSearch.list_by(self, counted: [Batch], deadline: Size) -> Listing {
  require 1 <= deadline <= @max_minutes()
  claim identical(result.family, @simulator.family)
  claim if @simulator.is_faithful() and keep_every_pass(@simulator, counted) {
    every ranked: Ranked {
      result.has(ranked) == (passes(@simulator, ranked) and ranked.pass.minutes <= deadline)
    }
  }

  parts = parallel.map(counted, batch => @time_contenders(batch, deadline))
  Listing { family: @simulator.family, parts }
}

fn FastSearch.time_contenders(self, counted: Batch, deadline: Size) -> Part {
  claim if @simulator.is_faithful()
      and 1 <= deadline <= @max_minutes()
      and counted.end_rank <= @size() {
    every ranked: Ranked {
      result.has(ranked)
        == (passes(@simulator, ranked)
          and ranked.pass.minutes <= deadline
          and counted.is_alive(ranked.rank)
          and counted.may_end_by(ranked.rank, deadline))
    }
  }

  contenders = counted.contenders(deadline) else return Part(0, [])
  @time(contenders, deadline).1
}

fn FastSearch.batch_count(self) -> Size { @size().ceil_div(@batch_size) }

// Returns a batch's first rank, or for the one after the last, the number of schedules. The
// batches' sizes differ by one at most.
fn FastSearch.batch_start(self, batch: Size) -> Size {
  count = @batch_count()
  if batch >= count { return @size() }
  batch * (@size() / count) + min(batch, @size() % count)
}

// The batch that has this rank, among the first `count`.
spec fn FastSearch.batch_of(self, rank: Size, count: Size) -> Int {
  opaque

  claim if rank < @batch_start(count) {
    0 <= result < count and @batch_start(result) <= rank < @batch_start(result + 1)
  }

  if count == 0 or @batch_start(count - 1) <= rank { count - 1 } else { @batch_of(rank, count - 1) }
}

fn FastSearch.map_batches<T>(self, judge: pure fn(Size, BatchSize) -> T) -> List<T> {
  claim result.size == @batch_count()
  claim every i in 0..result.size {
    identical(result[i], judge(@batch_start(i), @batch_start(i + 1) - @batch_start(i)))
  }

  count = @batch_count()
  var results = List<T>()
  while results.size < count {
    done = results.size
    results.append(parallel.filled_by(min(count - done, batches_per_round), k => {
      first_rank = @batch_start(done + k)
      judge(first_rank, @batch_start(done + k + 1) - first_rank)
    }))
  }

  results
}

fn FastSearch.no_counts(self) -> Summary {
  Summary { still_pass: List.filled(@simulator.trial_count(), 0) }
}

fn counts_of(batch: Batch) -> Summary {
  Summary {
    passed: batch.alive_count(),
    overheated: batch.overheated,
    stayed_soft: batch.stayed_soft,
    still_pass: batch.still_pass,
  }
}

fn add_counts(edit total: Summary, counts: Summary) {
  total.passed += counts.passed
  total.overheated += counts.overheated
  total.stayed_soft += counts.stayed_soft
  for i, count in counts.still_pass { total.still_pass[i] += count }
}

fn shortest_in(listing: Listing) -> Passing? {
  // The chosen schedule is in the list, and none in the list is shorter.
  claim if result is some(best) {
    any rank: Size {
      listing.has(Ranked { rank, pass: best.pass })
        and identical(listing.family.find(rank), best.schedule)
    }
  }

  claim every other: Ranked {
    if listing.has(other) {
      result is some(best) and best.pass.minutes <= other.pass.minutes
    }
  }

  best = try listing.shortest()
  Passing { schedule: listing.family.schedule(best.rank), pass: best.pass }
}
