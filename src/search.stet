// The plain search, which tries each of a zone's candidates in turn, and what either search finds.
import ./job { Job, Zone }
import ./plain
import ./schedule { Candidates, Schedule }
import ./verdict { Pass, Trial, trials_of }

pub data Passing { schedule: Schedule, pass: Pass }

// What the report says of a zone, unless it lists every passing schedule.
pub data Summary {
  passed: Size = 0,
  overheated: Size = 0,
  stayed_soft: Size = 0,
  // For nominal and each variant, how many pass in it and all before it.
  still_pass: List<Size> = [],
  shortest: Passing? = none,
}

pub fn Summary.tried(self) -> Int { @passed + @overheated + @stayed_soft }

// What the plain search found for one zone. `passing` is in the order that the schedules were
// tried.
pub data Findings {
  passing: List<Passing> = [],
  overheated: Size = 0,
  stayed_soft: Size = 0,
  still_pass: List<Size> = [],
}

// The plain simulation gives this schedule this pass. To a proof, it's none if that doesn't return.
fn pass_in(trials: [Trial], schedule: Schedule) -> Pass? {
  :passes(pass) = plain.judge_in_all(trials, schedule).0 else return none
  pass
}

spec fn is_passing(job: Job, zone: Zone, trials: [Trial], one: Passing) -> Bool {
  one.schedule.is_for(job, zone.heater) and identical(pass_in(trials, one.schedule), one.pass)
}

pub fn plain_search(job: Job, zone: Zone) -> Findings {
  // It lists every candidate that passes in nominal and in every variant, and nothing else.
  claim every one: Passing {
    is_passing(job, zone, trials_of(job, zone), one)
      == any listed in result.passing { identical(listed, one) }
  }

  trials = trials_of(job, zone)
  var findings = Findings { still_pass: List.filled(trials.size, 0) }
  var candidates = Candidates(job, zone.heater)
  while candidates.next() is some(schedule) {
    invariant every listed in findings.passing { is_passing(job, zone, trials, listed) }
    invariant every one: Passing {
      if is_passing(job, zone, trials, one) and not candidates.will_reach(one.schedule.ramps) {
        any listed in findings.passing { identical(listed, one) }
      }
    }

    (outcome, trials_passed) = plain.judge_in_all(trials, schedule)
    for i in 0..trials_passed { findings.still_pass[i] += 1 }
    match outcome {
      :overheats => findings.overheated += 1
      :stays_soft => findings.stayed_soft += 1
      :passes(pass) => findings.passing.push(Passing { schedule, pass })
    }
  }

  findings
}

// Of equally short schedules, the coolest is best, and then the one with the fewest holds.
fn Passing.sort_key(self) -> (Int, u32, Int) {
  (@pass.minutes, @pass.peak_k.ordered_bits(), @schedule.hold_count())
}

pub fn Findings.shortest(self) -> read Passing? {
  claim (result is none) == @passing.is_empty()
  claim if result is some(best) {
    any other in @passing { identical(other, best) }
  }

  claim if result is some(best) {
    every other in @passing { best.pass.minutes <= other.pass.minutes }
  }

  @passing.min_by(passing => passing.sort_key())
}

pub fn Findings.shortest_first(self) -> List<Passing> {
  @passing.sorted_by(passing => passing.sort_key())
}

pub fn Findings.summary(self) -> Summary {
  Summary {
    passed: @passing.size,
    overheated: @overheated,
    stayed_soft: @stayed_soft,
    still_pass: @still_pass,
    shortest: @shortest(),
  }
}

// Returns the first minute by which every zone has finished, or none if one has no passing
// schedule.
pub fn slowest_minutes(zones: [Summary]) -> Size? {
  claim (result is none) == zones.any(zone => zone.shortest is none)

  // Every zone's schedule is over by then.
  claim if result is some(minute) {
    every zone in zones { zone.shortest is some(best) and best.pass.minutes <= minute }
  }

  // Some zone's schedule isn't over any sooner.
  claim if result is some(minute) and minute > 0 {
    any zone in zones { zone.shortest is some(best) and minute <= best.pass.minutes }
  }

  var minute: Size = 0
  for zone in zones { minute = max(minute, (try zone.shortest).pass.minutes) }
  minute
}
