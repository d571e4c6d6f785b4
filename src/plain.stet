// The plain simulation, which follows one schedule at a time.
import ./laminate { Laminate, blend, to_kelvin }
import ./schedule { Schedule }
import ./verdict { Limits, Outcome, Pass, Trial, verdict }

pub data PointState { kelvin: F64, peak_k: F32, cure: F32, carry: F32 = 0.0 }

// The state of each of a laminate's points.
pub type Profile { pub readonly points: List<PointState> }
  claim every state in @points { 0.0 <= state.cure <= 1.0 }

spec fn never_softened(before: Profile, after: Profile) -> Bool {
  after.points.size == before.points.size
    and every i in 0..before.points.size { before.points[i].cure <= after.points[i].cure }
}

// A peak that isn't a number stays that way, and counts as overheating.
spec fn no_peak_fell(before: Profile, after: Profile) -> Bool {
  after.points.size == before.points.size and every i in 0..before.points.size {
    before.points[i].peak_k <= after.points[i].peak_k or after.points[i].peak_k.is_nan()
  }
}

pub fn Profile.new(laminate: Laminate) -> Profile {
  claim result.points.size == laminate.points.size
  claim every i, state in result.points {
    state.kelvin == laminate.room_k and (state.cure == 0.0 or not laminate.points[i].has_resin)
  }

  room_k = laminate.room_k
  Profile {
    points: laminate.points.map(point => {
      PointState { kelvin: room_k, peak_k: room_k, cure: point.start_cure() }
    }),
  }
}

// A heater that's off has no setpoint, and then no heat crosses the mold's face.
fn Profile.step(edit self, laminate: Laminate, setpoint_k: F64?) {
  require @points.size == laminate.points.size
  claim never_softened(old self, self)

  // The recorded peak misses no temperature, and forgets none.
  claim every state in @points { not state.peak_k < F32(state.kelvin) }
  claim no_peak_fell(old self, self)

  var above_k = F64(laminate.room_k)
  for i, point in reverse laminate.points {
    edit state = @points[i]
    (cure, carry) = laminate.reaction.harden(state.cure, state.carry, F32(state.kelvin))
    warmed_k = F64(cure - state.cure).mul_add(point.full_cure_rise_k, state.kelvin)
    above_k = blend(warmed_k, above_k, point.share_from_above)
    state.cure = cure
    state.carry = carry
    state.kelvin = above_k
  }

  var below_k = if setpoint_k is some(kelvin) {
    laminate.thermostat(above_k, kelvin)
  } else {
    above_k
  }

  for i, point in laminate.points {
    edit state = @points[i]
    if i > 0 {
      below_k = blend(state.kelvin, below_k, point.share_from_below)
    }

    state.kelvin = below_k
    state.peak_k = max(state.peak_k, F32(below_k))
  }
}

// The timetable's setpoints at the start and the end of the minute that ends at `minute`, or none
// if the heater is off by then.
fn timetable_k(schedule: Schedule, minute: Int) -> (F32, F32)? {
  if schedule.off_minute is some(off) and off < minute { return none }
  (to_kelvin(schedule.setpoint_c(minute - 1)), to_kelvin(schedule.setpoint_c(minute)))
}

fn Profile.a_minute_later(
  take self,
  laminate: Laminate,
  minute: Int,
  ends_k: (F32, F32)?,
) -> Profile {
  claim never_softened(old self, result) and no_peak_fell(old self, result)

  for step in 1..=laminate.steps_per_minute {
    share = F64(step) / F64(laminate.steps_per_minute)
    asked_k = ends_k.map(((from_k, to_k)) => blend(from_k, to_k, share))
    @step(laminate, asked_k.map(kelvin => laminate.setpoint_k(kelvin, F64(minute - 1) + share)))
  }

  self
}

// Returns the profile a minute later, where that minute ends at `minute`.
pub fn Profile.advanced(take self, laminate: Laminate, schedule: Schedule, minute: Int) -> Profile {
  claim never_softened(old self, result) and no_peak_fell(old self, result)

  @a_minute_later(laminate, minute, timetable_k(schedule, minute))
}

// The history of a simulation, which the claims below speak of.
pub spec fn profile_at(laminate: Laminate, schedule: Schedule, minute: Size) -> Profile {
  if minute == 0 { return Profile(laminate) }
  profile_at(laminate, schedule, minute - 1).advanced(laminate, schedule, minute)
}

// The same, as code that a test can run. A real run never calls it.
pub fn profile_after(laminate: Laminate, schedule: Schedule, minutes: Size) -> Profile {
  claim identical(result, profile_at(laminate, schedule, minutes))

  var profile = Profile(laminate)
  for done in 0..minutes { profile = profile.advanced(laminate, schedule, done + 1) }

  profile
}

pub fn Profile.is_cured(self, limits: Limits) -> Bool {
  claim result == every state in @points { state.cure >= limits.min_cure }

  @points.all(state => state.cure >= limits.min_cure)
}

pub fn Profile.stayed_cool(self, limits: Limits) -> Bool {
  claim result == every state in @points { state.peak_k < limits.limit_k }

  @points.all(state => state.peak_k < limits.limit_k)
}

pub fn Profile.peak_k(self) -> F32 {
  @points.map(state => state.peak_k).max() else panic("a laminate has points")
}

pub spec fn Profile.is_softest(self, cure: F32) -> Bool {
  (any state in @points { state.cure == cure }) and every state in @points { cure <= state.cure }
}

pub fn Profile.least_cure(self) -> F32 {
  claim @is_softest(result)

  @points.map(state => state.cure).min() else panic("a laminate has points")
}

// No point has reached the temperature limit in the first `minutes`.
pub spec fn stays_cool(
  laminate: Laminate,
  limits: Limits,
  schedule: Schedule,
  minutes: Size,
) -> Bool {
  every minute in 1..minutes + 1 { profile_at(laminate, schedule, minute).stayed_cool(limits) }
}

// In the first `minutes`, every point is cured enough from `cured_after` on, and not before.
pub spec fn cures_after(
  laminate: Laminate,
  limits: Limits,
  schedule: Schedule,
  cured_after: Size?,
  minutes: Size,
) -> Bool {
  every minute in 1..minutes + 1 {
    profile_at(laminate, schedule, minute).is_cured(limits)
      == (cured_after is some(first) and first <= minute)
  }
}

pub fn outcome(laminate: Laminate, limits: Limits, schedule: Schedule) -> Outcome {
  spec end = limits.max_minutes
  claim (result is not :overheats) == stays_cool(laminate, limits, schedule, end)
  claim if result is :stays_soft { cures_after(laminate, limits, schedule, none, end) }
  claim if result is :passes(pass) {
    1 <= pass.minutes <= end and cures_after(laminate, limits, schedule, pass.minutes, end)
  }

  claim if result is :passes(pass) { pass.peak_k < limits.limit_k }

  var profile = Profile(laminate), cured_after: Size? = none
  for done in 0..limits.max_minutes {
    invariant cures_after(laminate, limits, schedule, cured_after, done)
    invariant if cured_after is some(first) { 1 <= first <= done and profile.is_cured(limits) }

    profile = profile.advanced(laminate, schedule, done + 1)
    prove identical(profile, profile_at(laminate, schedule, done + 1))
    if not profile.stayed_cool(limits) { return :overheats }
    if cured_after is none and profile.is_cured(limits) { cured_after = done + 1 }
  }

  minutes = cured_after else return :stays_soft
  :passes(Pass { minutes, peak_k: profile.peak_k() })
}

// If the mold opened at this minute, every point would be cured enough, and none would have
// overheated.
pub spec fn can_open(laminate: Laminate, limits: Limits, schedule: Schedule, minute: Size) -> Bool {
  profile_at(laminate, schedule, minute).is_cured(limits)
    and stays_cool(laminate, limits, schedule, minute)
}

pub spec fn can_open_with_both_steps(trial: Trial, schedule: Schedule, minute: Size) -> Bool {
  can_open(trial.full_step, trial.limits, schedule, minute)
    and can_open(trial.half_step, trial.limits, schedule, minute)
}

// Returns the profile as the mold opens, or none if a point is still soft or has overheated.
pub fn profile_at_opening(
  laminate: Laminate,
  limits: Limits,
  schedule: Schedule,
  minutes: Size,
) -> Profile? {
  claim (result is not none) == can_open(laminate, limits, schedule, minutes)
  claim if result is some(opened) { identical(opened, profile_at(laminate, schedule, minutes)) }

  var profile = Profile(laminate)
  for done in 0..minutes {
    profile = profile.advanced(laminate, schedule, done + 1)
    prove identical(profile, profile_at(laminate, schedule, done + 1))
    if not profile.stayed_cool(limits) { return none }
  }

  if profile.is_cured(limits) { profile } else { none }
}

pub fn judge(trial: Trial, schedule: Schedule) -> Outcome {
  claim (result is :passes(_))
    == can_open_with_both_steps(trial, schedule, trial.limits.max_minutes)

  claim if result is :passes(pass) { pass.peak_k < trial.limits.limit_k }

  // The mold can open when a passing schedule ends, or after any wait for the other zones.
  claim if result is :passes(pass) {
    every minute in pass.minutes..trial.limits.max_minutes + 1 {
      can_open_with_both_steps(trial, schedule, minute)
    }
  }

  // The last hold isn't a minute longer than it has to be.
  claim if result is :passes(pass)
      and pass.minutes > max(schedule.last_hold_start(), 1)
      and pass.minutes <= trial.limits.max_minutes {
    not can_open_with_both_steps(trial, schedule, pass.minutes - 1)
  }

  full_step = outcome(trial.full_step, trial.limits, schedule)
  half_step = outcome(trial.half_step, trial.limits, schedule)
  verdict(schedule, full_step, half_step)
}

// Judges a schedule in each trial in turn, until it fails in one. Also returns how many it passed.
pub fn judge_in_all(trials: [Trial], schedule: Schedule) -> (Outcome, Size) {
  require not trials.is_empty()
  spec passed = result.1
  claim passed <= trials.size and every i in 0..passed { judge(trials[i], schedule) is :passes(_) }
  claim (result.0 is :passes(_)) == (passed == trials.size)

  // A failure is that of the first trial that it fails.
  claim if passed < trials.size { identical(result.0, judge(trials[passed], schedule)) }

  // The mold can open when a passing schedule ends, or after any wait, whichever trial is the real
  // one.
  claim if result.0 is :passes(pass) {
    every trial in trials {
      every minute in pass.minutes..trial.limits.max_minutes + 1 {
        can_open_with_both_steps(trial, schedule, minute)
      }
    }
  }

  // A pass has the latest of their times, and the highest of their peaks.
  claim if result.0 is :passes(worst) { is_worst_in(trials, schedule, worst) }

  var worst: Pass? = none
  for i, trial in trials {
    invariant if worst is some(so_far) {
      is_worst_in(trials[..i], schedule, so_far)
    } else {
      i == 0
    }

    found = judge(trial, schedule)
    :passes(pass) = found else return (found, i)
    worst = if worst is some(earlier) {
      Pass { minutes: max(earlier.minutes, pass.minutes), peak_k: max(earlier.peak_k, pass.peak_k) }
    } else {
      pass
    }
  }

  (:passes(worst else panic("there's a trial")), trials.size)
}

spec fn is_worst_in(trials: [Trial], schedule: Schedule, worst: Pass) -> Bool {
  (every trial in trials {
    judge(trial, schedule) is :passes(own)
      and own.minutes <= worst.minutes
      and own.peak_k <= worst.peak_k
  })
    and (any trial in trials {
      judge(trial, schedule) is :passes(own) and own.minutes == worst.minutes
    })
    and (any trial in trials {
      judge(trial, schedule) is :passes(own) and own.peak_k == worst.peak_k
    })
}

// More trials never make a schedule pass, or get shorter or cooler. Two orders of the same trials
// each have all of the other's, so they give the same pass.
pub proof fn more_trials_never_help(fewer: List<Trial>, more: List<Trial>, schedule: Schedule) {
  require not fewer.is_empty(), not more.is_empty()
  require every trial in fewer {
    any other in more { identical(other, trial) }
  }

  claim if judge_in_all(more, schedule).0 is :passes(after) {
    judge_in_all(fewer, schedule).0 is :passes(before)
      and before.minutes <= after.minutes
      and before.peak_k <= after.peak_k
  }
}
