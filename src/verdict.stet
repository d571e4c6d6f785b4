// What it takes for a schedule to pass.
import ./job { Job, Minutes, Variant, Zone }
import ./laminate { Laminate, to_kelvin }
import ./schedule { Schedule }

pub data Limits { limit_k: F32, min_cure: F32, max_minutes: Minutes }

pub fn Limits.new(job: Job) -> Limits {
  Limits {
    limit_k: to_kelvin(F32(job.limit_c)),
    min_cure: F32(job.min_cure_percent / 100.0),
    max_minutes: job.search.max_minutes,
  }
}

// One zone, ready to be simulated with the job's time step and with half of it.
pub data Trial { limits: Limits, full_step: Laminate, half_step: Laminate }

pub fn Trial.new(job: Job, zone: Zone) -> Trial {
  claim result.full_step.steps_per_minute == job.search.steps_per_minute
  claim result.half_step.steps_per_minute == 2 * job.search.steps_per_minute

  // The limits are the job's, but for rounding to 32-bit floats.
  claim (F64(result.limits.limit_k) - (F64(job.limit_c) + 273.15)).abs() <= 0.001
  claim (100.0 * F64(result.limits.min_cure) - job.min_cure_percent).abs() <= 0.000_01
  claim result.limits.max_minutes == job.search.max_minutes

  Trial {
    limits: Limits(job),
    full_step: Laminate(job, zone, job.search.steps_per_minute),
    half_step: Laminate(job, zone, 2 * job.search.steps_per_minute),
  }
}

pub fn Trial.of_variant(job: Job, zone: Zone, variant: Variant) -> Trial {
  // It's the trial of a job with the variant's numbers, but for the first setpoint.
  claim if Trial(variant.apply(job, zone).0, variant.apply(job, zone).1) returns own {
    own.full_step.differs_only_in_start(result.full_step)
      and own.half_step.differs_only_in_start(result.half_step)
  }

  claim result.full_step.starts_at(job.room_c, zone.heater)
  claim result.half_step.starts_at(job.room_c, zone.heater)
  claim identical(result.limits, Limits(job))

  (varied_job, varied_zone) = variant.apply(job, zone)
  var trial = Trial(varied_job, varied_zone)
  trial.full_step.set_first_setpoint(job.room_c, zone.heater)
  trial.half_step.set_first_setpoint(job.room_c, zone.heater)
  trial
}

// A zone's trials in nominal and in each variant, in that order.
pub fn trials_of(job: Job, zone: Zone) -> List<Trial> {
  claim result.size == 1 + job.variants.size
  claim every trial in result { identical(trial.limits, Limits(job)) }
  claim every i, variant in job.nominal_and_variants() {
    identical(result[i], Trial.of_variant(job, zone, variant))
  }

  job.nominal_and_variants().map(variant => Trial.of_variant(job, zone, variant))
}

// A simulation always goes on to max_minutes unless it overheats, since the zone may have to wait
// that long for the others. So `peak_k` can come after `minutes`.
pub data Pass { minutes: Size, peak_k: F32 }
pub type Outcome = overheats | stays_soft | passes(Pass)

// How passes with the two time steps are joined: by the later end, and the higher peak.
pub spec fn is_worse_of(joined: Pass, a: Pass, b: Pass) -> Bool {
  joined.minutes == max(a.minutes, b.minutes) and identical(joined.peak_k, max(a.peak_k, b.peak_k))
}

// Combines a schedule's outcomes with the two time steps. If the first fails, the second is
// ignored.
pub fn verdict(schedule: Schedule, full_step: Outcome, half_step: Outcome) -> Outcome {
  claim (result is :passes(_)) == (full_step is :passes(_) and half_step is :passes(_))
  claim if result is :passes(joined) and full_step is :passes(full) and half_step is :passes(half) {
    is_worse_of(
      joined,
      Pass { ..full, minutes: max(full.minutes, schedule.last_hold_start()) },
      half,
    )
  }

  :passes(full) = full_step else return full_step
  :passes(half) = half_step else return half_step
  :passes(Pass {
    minutes: max(max(full.minutes, half.minutes), schedule.last_hold_start()),
    peak_k: max(full.peak_k, half.peak_k),
  })
}
