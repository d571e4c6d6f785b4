// Tries every candidate for each zone, and chooses the plan for the mold.
import ./job { Job, Zone }
import ./plain
import ./schedule { Schedule, each_candidate }
import ./vector
import ./verdict { Outcome, Pass, Trial }

// Candidates are judged this many at a time, so that only the passing ones stay in memory.
const default_batch_size = 1 << 15

pub data Passing { schedule: Schedule, pass: Pass }

// What the search found for one zone. `passing` is in the order that the schedules were tried.
pub data Findings { passing: List<Passing> = [], overheated: Size = 0, stayed_soft: Size = 0 }

pub fn Findings.tried(self) -> Int { @passing.size + @overheated + @stayed_soft }

fn Findings.add(edit self, schedules: [Schedule], outcomes: [Outcome]) {
  require outcomes.size == schedules.size

  for i, outcome in outcomes {
    match outcome {
      :overheats => @overheated += 1
      :stays_soft => @stayed_soft += 1
      :passes(pass) => @passing.push(Passing { schedule: schedules[i], pass })
    }
  }
}

pub type Simulator = vector | plain

fn Simulator.judge_all(self, trial: Trial, schedules: [Schedule]) -> List<Outcome> {
  match self {
    :vector => vector.judge_all(trial, schedules)
    :plain => plain.judge_all(trial, schedules)
  }
}

pub fn search_zone(
  job: Job,
  zone: Zone,
  simulator: Simulator,
  batch_size: Size = default_batch_size,
) -> Findings {
  trial = Trial(job, zone)
  var findings = Findings {}, batch = List<Schedule>()
  each_candidate(job, zone.heater, schedule => {
    batch.push(schedule)
    if batch.size == batch_size {
      findings.add(batch, simulator.judge_all(trial, batch))
      batch.clear()
    }
  })

  findings.add(batch, simulator.judge_all(trial, batch))
  findings
}

// Of equally short schedules, the coolest is best, and then the simplest.
fn Passing.rank(self) -> (Int, u32, Int) {
  (@pass.minutes, @pass.peak_k.ordered_bits(), @schedule.ramps.size)
}

pub fn Findings.shortest(self) -> read Passing? {
  claim (result is none) == @passing.is_empty()
  claim if result is some(best) {
    any other in @passing { identical(other, best) }
  }

  claim if result is some(best) {
    every other in @passing { best.pass.minutes <= other.pass.minutes }
  }

  @passing.min_by(passing => passing.rank())
}

pub fn Findings.shortest_first(self) -> List<Passing> {
  @passing.sorted_by(passing => passing.rank())
}

// Returns the first minute by which every zone has finished, or none if one has no passing
// schedule.
pub fn opening_minute(zones: [Findings]) -> Size? {
  claim (result is none) == zones.any(zone => zone.passing.is_empty())

  // The mold never opens before a zone's schedule is over.
  claim if result is some(minute) {
    every zone in zones {
      zone.shortest() is some(best) and best.pass.minutes <= minute
    }
  }

  // Nor does it wait for nothing: some zone has no schedule that's over any sooner.
  claim if result is some(minute) and minute > 0 {
    any zone in zones {
      every other in zone.passing { minute <= other.pass.minutes }
    }
  }

  var minute: Size = 0
  for zone in zones { minute = max(minute, (try zone.shortest()).pass.minutes) }
  minute
}
