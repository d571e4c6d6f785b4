// Tries every candidate for each zone, and chooses the plan for the mold.
import parallel
import ./batch { Batch, BatchSize, max_batch_size }
import ./forecast { Aim }
import ./job { Job, Zone }
import ./listing { Listing, Part }
import ./plain
import ./schedule { Schedule, each_candidate }
import ./vector { Simulator }
import ./verdict { Pass, Trial }

// A batch starts and ends with most of its lanes idle, so there are only enough to keep cores busy.
const batches_per_job = 24
const min_batch_size = 2048

pub data Passing { schedule: Schedule, pass: Pass }

// What the report says of a zone, unless it lists every passing schedule.
pub data Summary {
  passed: Size = 0,
  overheated: Size = 0,
  stayed_soft: Size = 0,
  shortest: Passing? = none,
}

pub fn Summary.tried(self) -> Int { @passed + @overheated + @stayed_soft }

// What the plain search found for one zone. `passing` is in the order that the schedules were
// tried.
pub data Findings { passing: List<Passing> = [], overheated: Size = 0, stayed_soft: Size = 0 }

pub fn plain_search(job: Job, zone: Zone) -> Findings {
  trial = Trial(job, zone)
  var findings = Findings {}
  each_candidate(job, zone.heater, schedule => {
    match plain.judge(trial, schedule) {
      :overheats => findings.overheated += 1
      :stays_soft => findings.stayed_soft += 1
      :passes(pass) => findings.passing.push(Passing { schedule, pass })
    }
  })

  findings
}

// Of equally short schedules, the coolest is best, and then the simplest.
fn Passing.rank(self) -> (Int, u32, Int) {
  (@pass.minutes, @pass.peak_k.ordered_bits(), @schedule.ramps.size)
}

pub fn Findings.shortest(self) -> read Passing? {
  claim (result is none) == @passing.is_empty()
  claim if result is some(best) {
    any other in @passing { identical(other, best) }
  }

  claim if result is some(best) {
    every other in @passing { best.pass.minutes <= other.pass.minutes }
  }

  @passing.min_by(passing => passing.rank())
}

pub fn Findings.shortest_first(self) -> List<Passing> {
  @passing.sorted_by(passing => passing.rank())
}

pub fn Findings.summary(self) -> Summary {
  Summary {
    passed: @passing.size,
    overheated: @overheated,
    stayed_soft: @stayed_soft,
    shortest: @shortest(),
  }
}

// Finds every passing schedule of a zone, with the fast simulation.
pub fn list(job: Job, zone: Zone, batch_size: BatchSize? = none) -> (Summary, Listing) {
  simulator = Simulator(job, zone)
  aim = Aim { last_minute: job.search.max_minutes, is_listing: true }
  judged = map_batches(job, simulator, batch_size, (first_rank, size) => {
    batch = simulator.judge(aim, Batch.to_list(first_rank, size))
    (Summary.of(batch), Part { first_rank, entries: batch.sorted_passes() })
  })

  var summary = Summary {}, listing = Listing { family: simulator.family, parts: [] }
  for (counts, part) in take judged {
    summary.add_counts(counts)
    listing.parts.push(part)
  }

  (Summary { ..summary, shortest: shortest_in(listing) }, listing)
}

// Shares a zone's schedules among all cores, in batches of about equal size.
fn map_batches<T>(
  job: Job,
  simulator: Simulator,
  batch_size: BatchSize?,
  judge: pure fn(Size, BatchSize) -> T,
) -> List<T> {
  size = simulator.family.size()
  count = size.ceil_div(
    batch_size else (size / batches_per_job * job.zones.size).clamp(min_batch_size, max_batch_size)
  )
  parallel.filled_by(count, i => {
    (even_size, extra) = (size / count, size % count)
    judge(i * even_size + min(i, extra), even_size + Int(i < extra))
  })
}

fn Summary.of(batch: Batch) -> Summary {
  Summary {
    passed: batch.alive_count(),
    overheated: batch.overheated,
    stayed_soft: batch.stayed_soft,
  }
}

fn Summary.add_counts(edit self, other: Summary) {
  @passed += other.passed
  @overheated += other.overheated
  @stayed_soft += other.stayed_soft
}

fn shortest_in(listing: Listing) -> Passing? {
  best = try listing.shortest_first().first()
  Passing { schedule: listing.family.schedule(best.rank), pass: best.pass }
}

// Counts a zone's outcomes and finds its shortest schedule, without timing every one that passes.
pub fn summarize(job: Job, zone: Zone, batch_size: BatchSize? = none) -> Summary {
  tested claim same as plain_summary

  simulator = Simulator(job, zone)
  max_minutes = job.search.max_minutes
  counted = map_batches(job, simulator, batch_size, (first_rank, size) => {
    simulator.judge(
      Aim { last_minute: max_minutes, is_listing: false },
      Batch.to_count(first_rank, size),
    )
  })

  var summary = Summary {}
  for batch in counted { summary.add_counts(Summary.of(batch)) }
  if summary.passed == 0 { return summary }

  // The passes that may end by a deadline are timed, and it's put off until one of them does. Its
  // steps are small, since the number to time grows fast once it's past the shortest.
  var deadline = counted.map(batch => batch.soonest_pass()).min() else panic("a schedule passed")
  loop {
    deadline = min(deadline + deadline / 12 + 2, max_minutes)
    parts = parallel.map(counted, batch => {
      contenders = batch.contenders(deadline) else return Part { first_rank: 0, entries: [] }
      listed = simulator.judge(Aim { last_minute: deadline, is_listing: true }, contenders)
      Part { first_rank: listed.first_rank, entries: listed.sorted_passes() }
    })

    if shortest_in(Listing { family: simulator.family, parts }) is some(best) {
      return Summary { ..summary, shortest: best }
    }

    if deadline == max_minutes {
      panic("a schedule that was counted as passing is listed in the end")
    }
  }
}

fn plain_summary(job: Job, zone: Zone) -> Summary { plain_search(job, zone).summary() }

// Returns the first minute by which every zone has finished, or none if one has no passing
// schedule.
pub fn opening_minute(zones: [Summary]) -> Size? {
  claim (result is none) == zones.any(zone => zone.shortest is none)

  // The mold never opens before a zone's schedule is over.
  claim if result is some(minute) {
    every zone in zones { zone.shortest is some(best) and best.pass.minutes <= minute }
  }

  // Nor does it wait for nothing: some zone's schedule isn't over any sooner.
  claim if result is some(minute) and minute > 0 {
    any zone in zones { zone.shortest is some(best) and minute <= best.pass.minutes }
  }

  var minute: Size = 0
  for zone in zones { minute = max(minute, (try zone.shortest).pass.minutes) }
  minute
}
