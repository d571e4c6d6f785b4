// Tries every candidate for each zone, and chooses the plan for the mold.
import parallel
import ./batch { Batch, BatchSize }
import ./entry { Entry }
import ./forecast { Aim }
import ./job { Job, Zone }
import ./listing { Listing, Part }
import ./plain
import ./schedule { Schedule, each_candidate }
import ./vector { Simulator }
import ./verdict { Pass, Trial }

// A core takes this many schedules at a time. With fewer, it would spend longer getting to them
// from minute 0, with most of its lanes idle.
const default_batch_size = 1 << 14

pub data Passing { schedule: Schedule, pass: Pass }

// What the report says of a zone, unless it lists every passing schedule.
pub data Summary {
  passed: Size = 0,
  overheated: Size = 0,
  stayed_soft: Size = 0,
  shortest: Passing? = none,
}

pub fn Summary.tried(self) -> Int { @passed + @overheated + @stayed_soft }

// What the plain search found for one zone. `passing` is in the order that the schedules were
// tried.
pub data Findings { passing: List<Passing> = [], overheated: Size = 0, stayed_soft: Size = 0 }

pub fn plain_search(job: Job, zone: Zone) -> Findings {
  trial = Trial(job, zone)
  var findings = Findings {}
  each_candidate(job, zone.heater, schedule => {
    match plain.judge(trial, schedule) {
      :overheats => findings.overheated += 1
      :stays_soft => findings.stayed_soft += 1
      :passes(pass) => findings.passing.push(Passing { schedule, pass })
    }
  })

  findings
}

// Of equally short schedules, the coolest is best, and then the simplest.
fn Passing.rank(self) -> (Int, u32, Int) {
  (@pass.minutes, @pass.peak_k.ordered_bits(), @schedule.ramps.size)
}

pub fn Findings.shortest(self) -> read Passing? {
  claim (result is none) == @passing.is_empty()
  claim if result is some(best) {
    any other in @passing { identical(other, best) }
  }

  claim if result is some(best) {
    every other in @passing { best.pass.minutes <= other.pass.minutes }
  }

  @passing.min_by(passing => passing.rank())
}

pub fn Findings.shortest_first(self) -> List<Passing> {
  @passing.sorted_by(passing => passing.rank())
}

pub fn Findings.summary(self) -> Summary {
  Summary {
    passed: @passing.size,
    overheated: @overheated,
    stayed_soft: @stayed_soft,
    shortest: @shortest(),
  }
}

// Finds every passing schedule of a zone, with the fast simulation.
pub fn list(
  job: Job,
  zone: Zone,
  batch_size: BatchSize = default_batch_size,
) -> (Summary, Listing) {
  aim = Aim { last_minute: job.search.max_minutes, is_listing: true }
  (counts, listing) = judge_all(Simulator(job, zone), aim, batch_size)
  (Summary { ..counts, shortest: shortest_in(listing) }, listing)
}

// Shares a zone's schedules among all cores. The listing is empty unless the aim asks for one.
fn judge_all(simulator: Simulator, aim: Aim, batch_size: BatchSize) -> (Summary, Listing) {
  size = simulator.family.size(aim.last_minute)
  judged = parallel.filled_by(size.ceil_div(batch_size), i => {
    first_rank = i * batch_size
    batch =
      simulator.judge(aim, Batch(first_rank, min(batch_size, size - first_rank), aim.is_listing))
    entries: List<Entry> = if aim.is_listing { batch.sorted_passes() } else { [] }
    (batch.overheated, batch.stayed_soft, Part { first_rank, entries })
  })

  var counts = Summary {}, parts = List<Part>()
  for (overheated, stayed_soft, part) in take judged {
    counts.overheated += overheated
    counts.stayed_soft += stayed_soft
    parts.push(part)
  }

  counts.passed = size - counts.overheated - counts.stayed_soft
  (counts, Listing { family: simulator.family, last_minute: aim.last_minute, parts })
}

fn shortest_in(listing: Listing) -> Passing? {
  best = try listing.shortest_first().first()
  Passing { schedule: listing.schedule(best.rank), pass: best.pass }
}

// Counts a zone's outcomes and finds its shortest schedule, without timing every one that passes.
pub fn summarize(job: Job, zone: Zone, batch_size: BatchSize = default_batch_size) -> Summary {
  tested claim same as plain_summary

  simulator = Simulator(job, zone)
  max_minutes = job.search.max_minutes
  (counts, _) =
    judge_all(simulator, Aim { last_minute: max_minutes, is_listing: false }, batch_size)
  if counts.passed == 0 { return counts }

  // Few schedules end by an early deadline, and most of those are soon seen to be too slow.
  var last_minute = 0
  while last_minute < max_minutes {
    last_minute = min(last_minute + last_minute / 6 + 10, max_minutes)
    (_, listing) = judge_all(simulator, Aim { last_minute, is_listing: true }, batch_size)
    if shortest_in(listing) is some(best) { return Summary { ..counts, shortest: best } }
  }

  panic("a schedule that was counted as passing is listed by max_minutes")
}

fn plain_summary(job: Job, zone: Zone) -> Summary { plain_search(job, zone).summary() }

// Returns the first minute by which every zone has finished, or none if one has no passing
// schedule.
pub fn opening_minute(zones: [Summary]) -> Size? {
  claim (result is none) == zones.any(zone => zone.shortest is none)

  // The mold never opens before a zone's schedule is over.
  claim if result is some(minute) {
    every zone in zones { zone.shortest is some(best) and best.pass.minutes <= minute }
  }

  // Nor does it wait for nothing: some zone's schedule isn't over any sooner.
  claim if result is some(minute) and minute > 0 {
    any zone in zones { zone.shortest is some(best) and minute <= best.pass.minutes }
  }

  var minute: Size = 0
  for zone in zones { minute = max(minute, (try zone.shortest).pass.minutes) }
  minute
}
