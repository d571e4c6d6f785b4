// When a zone that has cured can switch its heater off.
//
// A heater that's off can't cool, and a zone that has cured enough still has resin left to heat it.
// So it may have to stay on for a while. A later minute isn't always safer, since a heater that's
// still on may add heat, and so each one is tried in turn.
import ./job { Job, Zone }
import ./laminate { Laminate }
import ./plain { Profile, profile_at, stays_cool }
import ./schedule { Schedule }
import ./search { Passing, Summary }
import ./verdict { Limits, Trial, trials_of }

// Returns a zone's summary with the minute, if any, at which its chosen schedule switches off.
pub fn plan(job: Job, zone: Zone, summary: Summary, opening_minute: Size?) -> Summary {
  require summary.shortest?.schedule.off_minute is none

  // Nothing changes but that minute.
  claim identical(result, Summary { ..summary, shortest: result.shortest })
  claim if not job.switch_off or opening_minute is none or summary.shortest is none {
    identical(result, summary)
  }

  claim if summary.shortest is some(chosen) {
    result.shortest is some(planned)
      and identical(planned.pass, chosen.pass)
      and identical(
        planned.schedule,
        if planned.schedule.off_minute is some(off) {
          chosen.schedule.switched_off(off)
        } else {
          chosen.schedule
        },
      )
  }

  // A heater only goes off while its zone waits, and never if that would scorch it.
  claim if result.shortest is some(planned) and planned.schedule.off_minute is some(off) {
    opening_minute is some(opening)
      and planned.pass.minutes <= off < opening
      and every trial in trials_of(job, zone) {
        stays_cool(trial.full_step, trial.limits, planned.schedule, job.search.max_minutes)
          and stays_cool(trial.half_step, trial.limits, planned.schedule, job.search.max_minutes)
      }
  }

  // No waiting zone keeps its heater on without need.
  claim if job.switch_off
      and opening_minute is some(opening)
      and summary.shortest is some(chosen)
      and result.shortest is some(planned) {
    every minute in chosen.pass.minutes..(planned.schedule.off_minute else opening) {
      not is_safe_in_all(trials_of(job, zone), chosen.schedule, minute)
    }
  }

  if not job.switch_off { return summary }
  (some(chosen), some(opening)) = (summary.shortest, opening_minute) else return summary
  minute = first_safe_in_all(trials_of(job, zone), chosen.schedule, chosen.pass.minutes, opening)
  if minute == opening { return summary }
  Summary {
    ..summary,
    shortest: Passing { ..chosen, schedule: chosen.schedule.switched_off(minute) },
  }
}

// With the heater off from this minute on, no point reaches the limit by max_minutes.
spec fn is_safe(laminate: Laminate, limits: Limits, schedule: Schedule, off_minute: Size) -> Bool {
  stays_cool(laminate, limits, schedule.switched_off(off_minute), limits.max_minutes)
}

pub spec fn is_safe_in_all(trials: [Trial], schedule: Schedule, off_minute: Size) -> Bool {
  every trial in trials {
    is_safe(trial.full_step, trial.limits, schedule, off_minute)
      and is_safe(trial.half_step, trial.limits, schedule, off_minute)
  }
}

// Returns the first minute from `start` on that's safe with both time steps in every trial, or
// `end` if none before it is.
pub fn first_safe_in_all(trials: [Trial], schedule: Schedule, start: Size, end: Size) -> Size {
  require start <= end, schedule.off_minute is none
  claim start <= result <= end
  claim if result < end { is_safe_in_all(trials, schedule, result) }
  claim every minute in start..result { not is_safe_in_all(trials, schedule, minute) }

  // Each simulation puts the minute off as far as it needs to, until none of them moves it.
  var minute = start
  while minute < end {
    proposed = minute
    for trial in trials {
      invariant proposed <= minute <= end

      minute = first_safe(trial.full_step, trial.limits, schedule, minute, end)
      minute = first_safe(trial.half_step, trial.limits, schedule, minute, end)
    }

    if minute == proposed { break }
  }

  minute
}

fn first_safe(
  laminate: Laminate,
  limits: Limits,
  schedule: Schedule,
  start: Size,
  end: Size,
) -> Size {
  require start <= end, schedule.off_minute is none
  claim start <= result <= end
  claim if result < end { is_safe(laminate, limits, schedule, result) }
  claim every minute in start..result { not is_safe(laminate, limits, schedule, minute) }

  var heated = Profile(laminate)
  for minute in 0..end {
    // Up to here, it's the same simulation whichever of the later minutes the heater goes off at.
    invariant every off in minute..end + 1 {
      has_reached(heated, minute, laminate, limits, schedule.switched_off(off))
    }

    if minute >= start
        and stays_cool_from(copy heated, minute, laminate, limits, schedule.switched_off(minute)) {
      return minute
    }

    heated = heated.advanced(laminate, schedule, minute + 1)
    prove every off in minute + 1..end + 1 {
      identical(heated, profile_at(laminate, schedule.switched_off(off), minute + 1))
    }
  }

  end
}

// This is the schedule's profile at this minute, and its peaks cover all the minutes before.
spec fn has_reached(
  profile: Profile,
  minute: Size,
  laminate: Laminate,
  limits: Limits,
  schedule: Schedule,
) -> Bool {
  identical(profile, profile_at(laminate, schedule, minute))
    and (not profile.stayed_cool(limits) or stays_cool(laminate, limits, schedule, minute))
}

// Goes on with a simulation that has got as far as `start`.
fn stays_cool_from(
  take profile: Profile,
  start: Size,
  laminate: Laminate,
  limits: Limits,
  schedule: Schedule,
) -> Bool {
  require start < limits.max_minutes
  proved require has_reached(profile, start, laminate, limits, schedule)
  claim result == stays_cool(laminate, limits, schedule, limits.max_minutes)

  for done in start..limits.max_minutes {
    invariant has_reached(profile, done, laminate, limits, schedule)
    invariant done == start or profile.stayed_cool(limits)

    profile = profile.advanced(laminate, schedule, done + 1)
    prove identical(profile, profile_at(laminate, schedule, done + 1))
    if not profile.stayed_cool(limits) { return false }
  }

  true
}
