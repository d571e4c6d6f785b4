// The first minute from which a zone is safe with no heat crossing the mold's face. That's how it's
// left both when the mold opens and when its heater is switched off, so either is simulated by
// `Schedule.switched_off`.
//
// Nothing then cools it from below, and a zone that has cured enough still has resin left to heat
// it. A later minute isn't always safer, since a heater that's still on may add heat, and so each
// one is tried in turn.
import ./laminate { Laminate }
import ./plain { Profile, profile_at, stays_cool }
import ./schedule { Schedule }
import ./verdict { Limits, Trial }

// With the heater off from this minute on, no point reaches the limit by max_minutes.
spec fn is_safe_in_one(
  laminate: Laminate,
  limits: Limits,
  schedule: Schedule,
  off_minute: Size,
) -> Bool {
  stays_cool(laminate, limits, schedule.switched_off(off_minute), limits.max_minutes)
}

// The minute is safe with both time steps, in every trial.
pub spec fn is_safe_in_all(trials: [Trial], schedule: Schedule, off_minute: Size) -> Bool {
  every trial in trials {
    is_safe_in_one(trial.full_step, trial.limits, schedule, off_minute)
      and is_safe_in_one(trial.half_step, trial.limits, schedule, off_minute)
  }
}

// Returns the first minute from `start` on that's safe with both time steps in every trial, or
// `end` if none before it is.
pub fn first_safe_in_all(trials: [Trial], schedule: Schedule, start: Size, end: Size) -> Size {
  require start <= end, schedule.off_minute is none
  claim start <= result <= end
  claim if result < end { is_safe_in_all(trials, schedule, result) }
  claim every minute in start..result { not is_safe_in_all(trials, schedule, minute) }

  // Each simulation puts the minute off as far as it needs to, until none of them moves it.
  var minute = start
  while minute < end {
    proposed = minute
    for trial in trials {
      invariant proposed <= minute <= end

      minute = first_safe_in_one(trial.full_step, trial.limits, schedule, minute, end)
      minute = first_safe_in_one(trial.half_step, trial.limits, schedule, minute, end)
    }

    if minute == proposed { break }
  }

  minute
}

// The same for one simulation, which has one trial's numbers and one time step.
fn first_safe_in_one(
  laminate: Laminate,
  limits: Limits,
  schedule: Schedule,
  start: Size,
  end: Size,
) -> Size {
  require start <= end, schedule.off_minute is none
  claim start <= result <= end
  claim if result < end { is_safe_in_one(laminate, limits, schedule, result) }
  claim every minute in start..result { not is_safe_in_one(laminate, limits, schedule, minute) }

  var heated = Profile(laminate)
  for minute in 0..end {
    // Up to here, it's the same simulation whichever of the later minutes the heater goes off at.
    invariant every off in minute..end + 1 {
      has_reached(heated, minute, laminate, limits, schedule.switched_off(off))
    }

    if minute >= start
        and stays_cool_from(copy heated, minute, laminate, limits, schedule.switched_off(minute)) {
      return minute
    }

    heated = heated.advanced(laminate, schedule, minute + 1)
    prove every off in minute + 1..end + 1 {
      identical(heated, profile_at(laminate, schedule.switched_off(off), minute + 1))
    }
  }

  end
}

// This is the schedule's profile at this minute, and its peaks cover all the minutes before.
spec fn has_reached(
  profile: Profile,
  minute: Size,
  laminate: Laminate,
  limits: Limits,
  schedule: Schedule,
) -> Bool {
  identical(profile, profile_at(laminate, schedule, minute))
    and (not profile.stayed_cool(limits) or stays_cool(laminate, limits, schedule, minute))
}

// Goes on with a simulation that has got as far as `start`.
fn stays_cool_from(
  take profile: Profile,
  start: Size,
  laminate: Laminate,
  limits: Limits,
  schedule: Schedule,
) -> Bool {
  require start < limits.max_minutes
  proved require has_reached(profile, start, laminate, limits, schedule)
  claim result == stays_cool(laminate, limits, schedule, limits.max_minutes)

  for done in start..limits.max_minutes {
    invariant has_reached(profile, done, laminate, limits, schedule)
    invariant done == start or profile.stayed_cool(limits)

    profile = profile.advanced(laminate, schedule, done + 1)
    prove identical(profile, profile_at(laminate, schedule, done + 1))
    if not profile.stayed_cool(limits) { return false }
  }

  true
}
