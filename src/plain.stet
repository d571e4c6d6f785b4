// The plain simulation, which follows one schedule at a time.
import ./laminate { Laminate, blend, to_kelvin }
import ./schedule { Schedule }
import ./verdict { Limits, Outcome, Pass, Trial, verdict }

pub data PointState { kelvin: F32, peak_k: F32, cure: F32 }

// The state of each of a laminate's points.
pub type Profile { pub readonly points: List<PointState> }

pub fn Profile.new(laminate: Laminate) -> Profile {
  room_k = laminate.room_k
  Profile {
    points: laminate.points.map(point => {
      PointState { kelvin: room_k, peak_k: room_k, cure: point.start_cure() }
    }),
  }
}

fn Profile.step(edit self, laminate: Laminate, setpoint_k: F32) {
  var above_k = laminate.room_k
  for i, point in reverse laminate.points {
    edit state = @points[i]
    cure = laminate.reaction.harden(state.cure, state.kelvin)
    warmed_k = (cure - state.cure).mul_add(point.full_cure_rise_k, state.kelvin)
    above_k = blend(warmed_k, above_k, point.share_from_above)
    state.cure = cure
    state.kelvin = above_k
  }

  var below_k = laminate.thermostat(above_k, setpoint_k)
  for i, point in laminate.points {
    edit state = @points[i]
    if i > 0 {
      below_k = blend(state.kelvin, below_k, point.share_from_below)
    }

    state.kelvin = below_k
    state.peak_k = max(state.peak_k, below_k)
  }
}

// Simulates the minute that ends at `minute`.
fn Profile.advance(edit self, laminate: Laminate, schedule: Schedule, minute: Int) {
  from_k = to_kelvin(schedule.setpoint_c(minute - 1))
  to_k = to_kelvin(schedule.setpoint_c(minute))
  for step in 1..=laminate.steps_per_minute {
    @step(laminate, blend(from_k, to_k, F32(step) / F32(laminate.steps_per_minute)))
  }
}

pub fn profile_after(laminate: Laminate, schedule: Schedule, minutes: Int) -> Profile {
  var profile = Profile(laminate)
  for done in 0..minutes { profile.advance(laminate, schedule, done + 1) }
  profile
}

pub fn Profile.is_cured(self, limits: Limits) -> Bool {
  @points.all(state => state.cure >= limits.min_cure)
}

pub fn Profile.stayed_cool(self, limits: Limits) -> Bool {
  @points.all(state => state.peak_k < limits.limit_k)
}

fn Profile.peak_k(self) -> F32 {
  @points.map(state => state.peak_k).max() else panic("a laminate has points")
}

pub fn outcome(laminate: Laminate, limits: Limits, schedule: Schedule) -> Outcome {
  var profile = Profile(laminate), cured_after: Size? = none
  for done in 0..limits.max_minutes {
    profile.advance(laminate, schedule, done + 1)
    if not profile.stayed_cool(limits) { return :overheats }
    if cured_after is none and profile.is_cured(limits) { cured_after = done + 1 }
  }

  minutes = cured_after else return :stays_soft
  :passes(Pass { minutes, peak_k: profile.peak_k() })
}

pub fn judge(trial: Trial, schedule: Schedule) -> Outcome {
  full_step = outcome(trial.full_step, trial.limits, schedule)
  half_step = outcome(trial.half_step, trial.limits, schedule)
  verdict(schedule, full_step, half_step)
}

pub fn judge_all(trial: Trial, schedules: [Schedule]) -> List<Outcome> {
  schedules.map(schedule => judge(trial, schedule))
}
