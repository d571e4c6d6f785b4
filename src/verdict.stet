// What it takes for a schedule to pass.
import ./job { Job, Minutes, Setup, Zone }
import ./laminate { Laminate, to_kelvin }
import ./schedule { Schedule }

pub data Limits { limit_k: F32, min_cure: F32, max_minutes: Minutes }

pub fn Limits.new(job: Job) -> Limits {
  // The limits are the job's, but for rounding to 32-bit floats.
  claim (F64(result.limit_k) - (F64(job.limit_c) + 273.15)).abs() <= 0.001
  claim (100.0 * F64(result.min_cure) - job.min_cure_percent).abs() <= 0.000_01
  claim result.max_minutes == job.search.max_minutes

  Limits {
    limit_k: to_kelvin(F32(job.limit_c)),
    min_cure: F32(job.min_cure_percent / 100.0),
    max_minutes: job.search.max_minutes,
  }
}

// A setup, ready to be simulated with the job's time step and with half of it.
pub data Trial { limits: Limits, full_step: Laminate, half_step: Laminate }

pub fn Trial.new(setup: Setup) -> Trial {
  claim identical(result.full_step, Laminate(setup, setup.job.search.steps_per_minute))
  claim identical(result.half_step, Laminate(setup, 2 * setup.job.search.steps_per_minute))
  claim identical(result.limits, Limits(setup.job))

  steps_per_minute = setup.job.search.steps_per_minute
  Trial {
    limits: Limits(setup.job),
    full_step: Laminate(setup, steps_per_minute),
    half_step: Laminate(setup, 2 * steps_per_minute),
  }
}

// A zone's trials in nominal and in each variant, in that order.
pub fn trials_of(job: Job, zone: Zone) -> List<Trial> {
  claim result.size == 1 + job.variants.size
  claim every trial in result { identical(trial.limits, Limits(job)) }
  claim every trial in result {
    trial.full_step.starts_at(job.room_c, zone.heater)
      and trial.half_step.starts_at(job.room_c, zone.heater)
  }

  claim every i, variant in job.nominal_and_variants() {
    identical(result[i], Trial(Setup(job, zone, variant)))
  }

  job.nominal_and_variants().map(variant => Trial(Setup(job, zone, variant)))
}

// A simulation always goes on to max_minutes unless it overheats, since the zone may have to wait
// that long for the others. So `peak_k` can come after `minutes`.
pub data Pass { minutes: Size, peak_k: F32 }
pub type Outcome = overheats | stays_soft | passes(Pass)

// How passes with the two time steps are joined: by the later end, and the higher peak.
pub spec fn is_worse_of(joined: Pass, a: Pass, b: Pass) -> Bool {
  joined.minutes == max(a.minutes, b.minutes) and identical(joined.peak_k, max(a.peak_k, b.peak_k))
}

// Combines a schedule's outcomes with the two time steps. If the first fails, the second is
// ignored.
pub fn verdict(schedule: Schedule, full_step: Outcome, half_step: Outcome) -> Outcome {
  claim (result is :passes(_)) == (full_step is :passes(_) and half_step is :passes(_))
  claim if result is :passes(joined) and full_step is :passes(full) and half_step is :passes(half) {
    is_worse_of(
      joined,
      Pass { ..full, minutes: max(full.minutes, schedule.last_hold_start()) },
      half,
    )
  }

  :passes(full) = full_step else return full_step
  :passes(half) = half_step else return half_step
  :passes(Pass {
    minutes: max(max(full.minutes, half.minutes), schedule.last_hold_start()),
    peak_k: max(full.peak_k, half.peak_k),
  })
}
