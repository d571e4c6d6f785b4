// Tries every candidate for each zone, and chooses the plan for the mold.
import parallel
import ./batch { Batch, BatchSize }
import ./job { Job, Zone }
import ./plain
import ./schedule { Schedule, each_candidate }
import ./vector
import ./verdict { Pass, Trial }

// A core takes this many schedules at a time. With fewer, it would spend longer getting to them
// from minute 0, with most of its lanes idle.
const default_batch_size = 1 << 14

pub data Passing { schedule: Schedule, pass: Pass }

// What the search found for one zone. `passing` is in the order that the schedules were tried.
pub data Findings { passing: List<Passing> = [], overheated: Size = 0, stayed_soft: Size = 0 }

pub fn Findings.tried(self) -> Int { @passing.size + @overheated + @stayed_soft }

pub type Simulator = vector | plain

pub fn search_zone(job: Job, zone: Zone, simulator: Simulator) -> Findings {
  match simulator {
    :vector => vector_search(job, zone)
    :plain => plain_search(job, zone)
  }
}

fn plain_search(job: Job, zone: Zone) -> Findings {
  trial = Trial(job, zone)
  var findings = Findings {}
  each_candidate(job, zone.heater, schedule => {
    match plain.judge(trial, schedule) {
      :overheats => findings.overheated += 1
      :stays_soft => findings.stayed_soft += 1
      :passes(pass) => findings.passing.push(Passing { schedule, pass })
    }
  })

  findings
}

fn vector_search(job: Job, zone: Zone, batch_size: BatchSize = default_batch_size) -> Findings {
  tested claim same as plain_search

  simulator = vector.Simulator(job, zone)
  family = simulator.family
  root = family.root(job.search.max_minutes)
  size = family.size(job.search.max_minutes)
  parts = parallel.filled_by(size.ceil_div(batch_size), part => {
    first_rank = part * batch_size
    batch = simulator.judge(Batch(first_rank, min(batch_size, size - first_rank)))
    var found = Findings { overheated: batch.overheated, stayed_soft: batch.stayed_soft }
    batch.each_pass((rank, pass) => {
      found.passing.push(Passing { schedule: family.schedule(root, rank), pass })
    })

    found
  })

  var findings = Findings {}
  for part in take parts {
    findings.overheated += part.overheated
    findings.stayed_soft += part.stayed_soft
    findings.passing.append(part.passing)
  }

  findings
}

// Of equally short schedules, the coolest is best, and then the simplest.
fn Passing.rank(self) -> (Int, u32, Int) {
  (@pass.minutes, @pass.peak_k.ordered_bits(), @schedule.ramps.size)
}

pub fn Findings.shortest(self) -> read Passing? {
  claim (result is none) == @passing.is_empty()
  claim if result is some(best) {
    any other in @passing { identical(other, best) }
  }

  claim if result is some(best) {
    every other in @passing { best.pass.minutes <= other.pass.minutes }
  }

  @passing.min_by(passing => passing.rank())
}

pub fn Findings.shortest_first(self) -> List<Passing> {
  @passing.sorted_by(passing => passing.rank())
}

// Returns the first minute by which every zone has finished, or none if one has no passing
// schedule.
pub fn opening_minute(zones: [Findings]) -> Size? {
  claim (result is none) == zones.any(zone => zone.passing.is_empty())

  // The mold never opens before a zone's schedule is over.
  claim if result is some(minute) {
    every zone in zones {
      zone.shortest() is some(best) and best.pass.minutes <= minute
    }
  }

  // Nor does it wait for nothing: some zone has no schedule that's over any sooner.
  claim if result is some(minute) and minute > 0 {
    any zone in zones {
      every other in zone.passing { minute <= other.pass.minutes }
    }
  }

  var minute: Size = 0
  for zone in zones { minute = max(minute, (try zone.shortest()).pass.minutes) }
  minute
}
