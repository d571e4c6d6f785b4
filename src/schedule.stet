// Heating schedules, and the family of them that the search tries.
import ./job { Celsius, Heater, Job }

pub data Ramp { from_c: Celsius, to_c: Celsius, start_minute: Size, end_minute: Size }

spec fn can_climb(heater: Heater, ramp: Ramp) -> Bool {
  ramp.from_c < ramp.to_c <= heater.max_c
    and 60 * (ramp.to_c - ramp.from_c)
      <= heater.max_ramp_c_per_hour * (ramp.end_minute - ramp.start_minute)
}

// The heater's setpoint starts at room temperature, and holds between the ramps and after the last.
pub type Schedule {
  pub readonly heater: Heater,
  pub readonly room_c: Celsius,
  pub readonly ramps: List<Ramp>,
}
  // No ramp goes hotter or climbs faster than the heater can.
  claim every ramp in @ramps { can_climb(@heater, ramp) }

  // The setpoint never jumps, since each ramp starts where the one before it ended.
  claim if @ramps.size > 0 { @ramps[0].from_c == @room_c }
  claim every i in 1..@ramps.size {
    @ramps[i].from_c == @ramps[i - 1].to_c and @ramps[i].start_minute >= @ramps[i - 1].end_minute
  }

pub fn Schedule.new(heater: Heater, room_c: Celsius) -> Schedule {
  Schedule { heater, room_c, ramps: [] }
}

pub fn Schedule.last_hold_c(self) -> Celsius { @ramps.last()?.to_c else @room_c }
pub fn Schedule.last_hold_start(self) -> Size { @ramps.last()?.end_minute else 0 }

// Returns this schedule with a hold and then one more ramp, which takes `slowdown` times as long as
// the heater's fastest.
pub fn Schedule.then(self, hold_minutes: Size, to_c: Celsius, slowdown: Int) -> Schedule {
  require @last_hold_c() < to_c <= @heater.max_c, slowdown >= 1

  from_c = @last_hold_c()
  fastest_minutes = (60 * (to_c - from_c)).ceil_div(@heater.max_ramp_c_per_hour)
  start_minute = @last_hold_start() + hold_minutes
  ramp = Ramp { from_c, to_c, start_minute, end_minute: start_minute + fastest_minutes * slowdown }
  Schedule { ..self, ramps: @ramps + [ramp] }
}

pub fn Schedule.setpoint_c(self, minute: Int) -> F32 {
  ramp = @ramps.last_where(ramp => ramp.start_minute < minute) else return F32(@room_c)
  if minute >= ramp.end_minute { return F32(ramp.to_c) }
  climbed = F32(minute - ramp.start_minute) / F32(ramp.end_minute - ramp.start_minute)
  F32(ramp.from_c) + F32(ramp.to_c - ramp.from_c) * climbed
}

// Visits every schedule that the search tries on this heater. There can be too many to keep in a
// list.
pub fn each_candidate(job: Job, heater: Heater, visit: fn(Schedule)) {
  each_extension(job, Schedule(heater, job.room_c), 0, visit)
}

// Visits the candidates that begin with this schedule, and then hold for this long.
fn each_extension(job: Job, start: Schedule, hold_minutes: Size, visit: fn(Schedule)) {
  search = job.search
  for to_c in hold_temperatures(job, start) {
    for slowdown in 1..=search.ramp_speeds {
      schedule = start.then(hold_minutes, to_c, slowdown)
      minutes_left = search.max_minutes - schedule.last_hold_start()
      if minutes_left < 0 { break }
      visit(schedule)

      if schedule.ramps.size == search.max_holds { continue }
      for steps in 1..=minutes_left / search.hold_step_minutes {
        each_extension(job, schedule, steps * search.hold_step_minutes, visit)
      }
    }
  }
}

// Counts down from the heater's maximum, so that the maximum itself is always among them if it's
// safe.
pub fn hold_temperatures(job: Job, start: Schedule) -> List<Celsius> {
  var temperatures = List<Celsius>(), to_c: Int = start.heater.max_c
  while to_c > start.last_hold_c() {
    if to_c < job.limit_c { temperatures.push(to_c) }
    to_c -= job.search.temperature_step_c
  }

  temperatures
}
