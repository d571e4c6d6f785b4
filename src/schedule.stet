// Heating schedules, and the family of them that the search tries.
import ./job { Celsius, Heater, Job, Search, most_minutes }

pub data Ramp { from_c: Celsius, to_c: Celsius, start_minute: Size, end_minute: Size }

spec fn can_climb(heater: Heater, ramp: Ramp) -> Bool {
  ramp.from_c < ramp.to_c <= heater.max_c
    and 60 * (ramp.to_c - ramp.from_c)
      <= heater.max_ramp_c_per_hour * (ramp.end_minute - ramp.start_minute)
}

// The heater's setpoint waits at room temperature until the first ramp, and holds between the ramps
// and after the last.
pub type Schedule {
  pub readonly heater: Heater,
  pub readonly room_c: Celsius,
  pub readonly ramps: List<Ramp>,
  pub readonly off_minute: Size? = none,  // The search only tries schedules that have none.
}
  // No ramp goes hotter or climbs faster than the heater can.
  claim every ramp in @ramps { can_climb(@heater, ramp) }

  // The setpoint never jumps, since each ramp starts where the one before it ended.
  claim if @ramps.size > 0 { @ramps[0].from_c == @room_c }
  claim every i in 1..@ramps.size {
    @ramps[i].from_c == @ramps[i - 1].to_c and @ramps[i].start_minute >= @ramps[i - 1].end_minute
  }

  // So no two ramps overlap.
  claim every j, later in @ramps {
    later.start_minute < later.end_minute
      and every i in 0..j { @ramps[i].end_minute <= later.start_minute }
  }

pub fn Schedule.new(heater: Heater, room_c: Celsius) -> Schedule {
  Schedule { heater, room_c, ramps: [] }
}

pub fn Schedule.last_hold_c(self) -> Celsius { @ramps.last()?.to_c else @room_c }
pub fn Schedule.last_hold_start(self) -> Size { @ramps.last()?.end_minute else 0 }

pub fn Schedule.wait_minutes(self) -> Size { @ramps.first()?.start_minute else 0 }

// Each ramp leads to a hold, and a wait counts as one too.
pub fn Schedule.hold_count(self) -> Int { @ramps.size + Int(@wait_minutes() > 0) }

// Returns this schedule with its heater off from this minute on.
pub fn Schedule.switched_off(self, minute: Size) -> Schedule {
  Schedule { ..self, off_minute: minute }
}

// From the start of one ramp to the end of a later one, the heater climbs no faster than it can.
pub proof fn climbing_takes_time(schedule: Schedule, first: Size, last: Size) {
  require first <= last < schedule.ramps.size
  decreases last

  spec from = schedule.ramps[first]
  spec to = schedule.ramps[last]
  claim 60 * (to.to_c - from.from_c)
    <= schedule.heater.max_ramp_c_per_hour * (to.end_minute - from.start_minute)

  if first < last { climbing_takes_time(schedule, first, last - 1) }
}

// Returns this schedule with a hold and then one more ramp, which takes `slowdown` times as long as
// the heater's fastest.
pub fn Schedule.then(self, hold_minutes: Size, to_c: Celsius, slowdown: Int) -> Schedule {
  require @last_hold_c() < to_c <= @heater.max_c, slowdown >= 1
  claim result.ramps.last() is some(added)
    and result.adds(self, added)
    and @leads_to(hold_minutes, added)
    and added.to_c == to_c
    and is_slowed_by(@heater, added, slowdown)

  from_c = @last_hold_c()
  fastest_minutes = (60 * (to_c - from_c)).ceil_div(@heater.max_ramp_c_per_hour)
  start_minute = @last_hold_start() + hold_minutes
  ramp = Ramp { from_c, to_c, start_minute, end_minute: start_minute + fastest_minutes * slowdown }
  Schedule { ..self, ramps: @ramps + [ramp] }
}

// Where a ramp's straight line is at this minute, in 64-bit floats.
pub spec fn Ramp.exact_c(self, minute: Int) -> F64 {
  share = F64(minute - @start_minute) / F64(@end_minute - @start_minute)
  F64(@from_c) + F64(@to_c - @from_c) * share
}

fn Ramp.setpoint_c(self, minute: Int) -> F32 {
  require @start_minute < minute
  claim if minute >= @end_minute { identical(result, F32(@to_c)) }
  claim if minute < @end_minute <= most_minutes { (F64(result) - @exact_c(minute)).abs() <= 0.001 }

  if minute >= @end_minute { return F32(@to_c) }
  climbed = F32(minute - @start_minute) / F32(@end_minute - @start_minute)
  spec share = F64(minute - @start_minute) / F64(@end_minute - @start_minute)
  prove 0.0 <= share <= 1.0 and 0.0 <= climbed <= 1.0
  prove if @end_minute <= most_minutes { (F64(climbed) - share).abs() <= 3e-7 } by {
    share_is_close(minute - @start_minute, @end_minute - @start_minute)
  }

  F32(@from_c) + F32(@to_c - @from_c) * climbed
}

proof fn share_is_close(done: Int, whole: Int) {
  require 0 < done < whole <= most_minutes
  claim (F64(F32(done) / F32(whole)) - F64(done) / F64(whole)).abs() <= 3e-7
}

pub fn Schedule.setpoint_c(self, minute: Int) -> F32 {
  claim if every ramp in @ramps { minute <= ramp.start_minute } { result == F32(@room_c) }
  claim every ramp in @ramps {
    if ramp.start_minute < minute < ramp.end_minute <= most_minutes {
      (F64(result) - ramp.exact_c(minute)).abs() <= 0.001
    }
  }

  claim every i, ramp in @ramps {
    if ramp.end_minute <= minute <= (@ramps.get(i + 1)?.start_minute else minute) {
      result == F32(ramp.to_c)
    }
  }

  ramp = @ramps.last_where(ramp => ramp.start_minute < minute) else return F32(@room_c)
  ramp.setpoint_c(minute)
}

spec fn is_hold_temperature(job: Job, heater: Heater, celsius: Int) -> Bool {
  celsius <= heater.max_c
    and celsius < job.limit_c
    and (heater.max_c - celsius) % job.search.temperature_step_c == 0
}

// This ramp takes `slowdown` times the fewest whole minutes in which the heater can make its climb.
spec fn is_slowed_by(heater: Heater, ramp: Ramp, slowdown: Int) -> Bool {
  opaque
  ramp.end_minute - ramp.start_minute
    == (60 * (ramp.to_c - ramp.from_c)).ceil_div(heater.max_ramp_c_per_hour) * slowdown
}

// This ramp is one that the job asks for, apart from where and when it starts.
spec fn is_wanted(job: Job, heater: Heater, ramp: Ramp) -> Bool {
  ramp.from_c < ramp.to_c
    and is_hold_temperature(job, heater, ramp.to_c)
    and ramp.end_minute <= job.search.max_minutes
    and any slowdown in 1..job.search.ramp_speeds + 1 { is_slowed_by(heater, ramp, slowdown) }
}

spec fn can_follow(job: Job, heater: Heater, earlier: [Ramp], ramp: Ramp) -> Bool {
  // A wait before the first ramp counts as a hold.
  waits = Int((earlier.first() else ramp).start_minute > 0)
  if not is_wanted(job, heater, ramp) or waits + earlier.size >= job.search.max_holds {
    return false
  }

  last = earlier.last()
    else return ramp.from_c == job.room_c and ramp.start_minute % job.search.hold_step_minutes == 0
  hold_minutes = ramp.start_minute - last.end_minute
  ramp.from_c == last.to_c and hold_minutes > 0 and hold_minutes % job.search.hold_step_minutes == 0
}

// These ramps make one of the schedules that the job's `search` describes.
pub spec fn is_candidate(job: Job, heater: Heater, ramps: [Ramp]) -> Bool {
  ramps.size > 0 and every i in 0..ramps.size { can_follow(job, heater, ramps[..i], ramps[i]) }
}

pub spec fn Schedule.is_for(self, job: Job, heater: Heater) -> Bool {
  identical(@heater, heater)
    and @room_c == job.room_c
    and @off_minute is none
    and is_candidate(job, heater, @ramps)
}

// Goes through the schedules that the search tries on a heater, each just before those that extend
// it. There can be too many to keep in a list.
pub type Candidates { pub readonly job: Job, pub readonly heater: Heater, pending: List<Schedule> }
  claim every schedule in @pending { schedule.is_for(@job, @heater) }

pub spec fn Candidates.will_reach(self, ramps: [Ramp]) -> Bool {
  is_candidate(@job, @heater, ramps) and any start in @pending { start.ramps.is_prefix_of(ramps) }
}

pub fn Candidates.new(job: Job, heater: Heater) -> Candidates {
  claim identical(result.job, job) and identical(result.heater, heater)
  claim every ramps: List<Ramp> { result.will_reach(ramps) == is_candidate(job, heater, ramps) }

  var pending = List<Schedule>()
  push_extensions(edit pending, job, Schedule(heater, job.room_c))
  Candidates { job, heater, pending }
}

pub fn Candidates.next(edit self) -> Schedule? {
  claim identical(@job, old @job) and identical(@heater, old @heater)
  claim if result is some(schedule) { schedule.is_for(@job, @heater) }
  claim every ramps: List<Ramp> {
    if (old self).will_reach(ramps) {
      result is some(schedule) and (schedule.ramps == ramps or @will_reach(ramps))
    }
  }

  schedule = try @pending.pop()
  push_extensions(edit @pending, @job, schedule)
  schedule
}

// Adds the candidates that have one ramp more than `start`, so that the first is on top.
fn push_extensions(edit pending: List<Schedule>, job: Job, start: Schedule) {
  proved require start.room_c == job.room_c
    and start.off_minute is none
    and (start.ramps.is_empty() or is_candidate(job, start.heater, start.ramps))
  claim (old pending).is_prefix_of(pending)
  claim every i in old pending.size..pending.size { pending[i].is_for(job, start.heater) }
  claim every ramps: List<Ramp> {
    if is_candidate(job, start.heater, ramps)
        and start.ramps.is_prefix_of(ramps)
        and start.ramps.size < ramps.size {
      any next in pending { next.ramps.is_prefix_of(ramps) }
    }
  }

  found = extensions(job, start)
  pending.append(found.reversed())
  prove every i, next in found { identical(pending[pending.size - 1 - i], next) }
}

// This is `start` with one more ramp.
spec fn Schedule.adds(self, start: Schedule, ramp: Ramp) -> Bool {
  identical(@heater, start.heater)
    and @room_c == start.room_c
    and @off_minute == start.off_minute
    and @ramps == start.ramps + [ramp]
}

fn extensions(job: Job, start: Schedule) -> List<Schedule> {
  proved require start.room_c == job.room_c
  claim every next in result {
    next.ramps.last() is some(ramp)
      and next.adds(start, ramp)
      and can_follow(job, start.heater, start.ramps, ramp)
  }

  claim every ramp: Ramp {
    if can_follow(job, start.heater, start.ramps, ramp) {
      any next in result { next.adds(start, ramp) }
    }
  }

  Search { max_holds, max_minutes, hold_step_minutes, .. } = job.search
  var found = if start.ramps.is_empty() { after_hold(job, start, 0) } else { List<Schedule>() }

  // Holding before the first ramp is a wait, which takes up one of the holds.
  if max(start.hold_count(), 1) >= max_holds { return found }

  var hold_minutes: Size = hold_step_minutes
  while start.last_hold_start() + hold_minutes <= max_minutes {
    invariant hold_minutes > 0 and hold_minutes % hold_step_minutes == 0

    invariant every ramp: Ramp {
      if can_follow(job, start.heater, start.ramps, ramp)
          and ramp.start_minute < start.last_hold_start() + hold_minutes {
        any next in found { next.adds(start, ramp) }
      }
    }

    found.append(after_hold(job, start, hold_minutes))
    hold_minutes += hold_step_minutes
  }

  found
}

spec fn Schedule.leads_to(self, hold_minutes: Size, ramp: Ramp) -> Bool {
  ramp.from_c == @last_hold_c() and ramp.start_minute == @last_hold_start() + hold_minutes
}

spec fn Schedule.goes_on_from(self, job: Job, start: Schedule, hold_minutes: Size) -> Bool {
  @ramps.last() is some(ramp)
    and @adds(start, ramp)
    and start.leads_to(hold_minutes, ramp)
    and is_wanted(job, start.heater, ramp)
}

// Returns the ways to go on with one ramp, after holding for this long.
fn after_hold(job: Job, start: Schedule, hold_minutes: Size) -> List<Schedule> {
  claim every next in result { next.goes_on_from(job, start, hold_minutes) }

  claim every ramp: Ramp {
    if start.leads_to(hold_minutes, ramp) and is_wanted(job, start.heater, ramp) {
      any next in result { next.adds(start, ramp) }
    }
  }

  var found = List<Schedule>()
  temperatures = hold_temperatures(job, start)
  for i, to_c in temperatures {
    invariant every ramp: Ramp {
      if start.leads_to(hold_minutes, ramp)
          and is_wanted(job, start.heater, ramp)
          and temperatures[..i].has(ramp.to_c) {
        any next in found { next.adds(start, ramp) }
      }
    }

    found.append(at_each_speed(job, start, hold_minutes, to_c))
  }

  found
}

fn at_each_speed(job: Job, start: Schedule, hold_minutes: Size, to_c: Celsius) -> List<Schedule> {
  proved require is_hold_temperature(job, start.heater, to_c)
  claim every next in result { next.goes_on_from(job, start, hold_minutes) }

  claim every ramp: Ramp {
    if start.leads_to(hold_minutes, ramp)
        and is_wanted(job, start.heater, ramp)
        and ramp.to_c == to_c {
      any next in result { next.adds(start, ramp) }
    }
  }

  tried = List.filled_by(job.search.ramp_speeds, i => start.then(hold_minutes, to_c, i + 1))
  prove every slowdown in 1..job.search.ramp_speeds + 1 {
    every ramp: Ramp {
      if start.leads_to(hold_minutes, ramp)
          and ramp.to_c == to_c
          and is_slowed_by(start.heater, ramp, slowdown) {
        tried[slowdown - 1].adds(start, ramp)
      }
    }
  }

  prove every i, next in tried {
    if next.last_hold_start() <= job.search.max_minutes {
      next.goes_on_from(job, start, hold_minutes)
    }
  } by {
    if next.ramps.last() is some(ramp) { prove is_slowed_by(start.heater, ramp, i + 1) }
  }

  tried.filter(next => next.last_hold_start() <= job.search.max_minutes)
}

// Counts down from the heater's maximum, so that the maximum itself is always among them if it's
// safe.
pub fn hold_temperatures(job: Job, start: Schedule) -> List<Celsius> {
  claim every celsius: Celsius {
    result.has(celsius)
      == (celsius > start.last_hold_c() and is_hold_temperature(job, start.heater, celsius))
  }

  var temperatures = List<Celsius>(), to_c: Int = start.heater.max_c
  while to_c > start.last_hold_c() {
    invariant to_c <= start.heater.max_c
      and (start.heater.max_c - to_c) % job.search.temperature_step_c == 0
    invariant every celsius: Celsius {
      temperatures.has(celsius)
        == (celsius > max(to_c, start.last_hold_c())
          and is_hold_temperature(job, start.heater, celsius))
    }

    if to_c < job.limit_c { temperatures.push(to_c) }
    to_c -= job.search.temperature_step_c
  }

  temperatures
}
