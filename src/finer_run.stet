// The finer run, which simulates a zone's chosen schedule once more with finer steps and slices, to
// warn if the job's own were too coarse. It changes nothing in the plan.
import parallel
import ./job { Job, Setup, Zone }
import ./laminate { Laminate }
import ./plain { Profile, profile_at, stays_cool }
import ./schedule { Schedule }
import ./verdict { Limits }

// It cuts each of the job's steps, and each of its slices, into this many equal parts.
const step_parts = 8
const slice_parts = 4

// Its cure may fall this many percentage points short without a warning.
const cure_tolerance = 1.0

// What one finer run found. Each figure is only given if it's to be warned of.
pub data Warnings { peak_k: F32?, cure_percent: F64? }

pub fn Warnings.is_empty(self) -> Bool { @peak_k is none and @cure_percent is none }

// Returns a zone's warnings for nominal and then for each variant.
pub fn warnings(job: Job, zone: Zone, schedule: Schedule, cure_minute: Size) -> List<Warnings> {
  claim result.size == 1 + job.variants.size
  claim every i, variant in job.nominal_and_variants() {
    identical(result[i], warnings_in(Setup(job, zone, variant), schedule, cure_minute))
  }

  parallel.map(job.nominal_and_variants(), variant => {
    warnings_in(Setup(job, zone, variant), schedule, cure_minute)
  })
}

// Warns if the finer run overheats by max_minutes, or is soft at `cure_minute`.
fn warnings_in(setup: Setup, schedule: Schedule, cure_minute: Size) -> Warnings {
  spec end = setup.job.search.max_minutes
  claim (result.peak_k is none)
    == stays_cool(finer_laminate(setup), Limits(setup.job), schedule, end)
  claim (result.cure_percent is not none)
    == is_soft(setup.job, finer_laminate(setup), schedule, cure_minute)

  found = extremes(finer_laminate(setup), Limits(setup.job), schedule, cure_minute)
  percent = 100.0 * F64(found.least_cure)
  Warnings {
    peak_k: found.overheated_peak_k,
    cure_percent: if percent < setup.job.min_cure_percent - cure_tolerance {
      percent
    } else {
      none
    },
  }
}

// At this minute, some point is more than one percentage point short of the job's target.
spec fn is_soft(job: Job, laminate: Laminate, schedule: Schedule, minute: Size) -> Bool {
  any state in profile_at(laminate, schedule, minute).points {
    100.0 * F64(state.cure) < job.min_cure_percent - 1.0
  }
}

pub fn finer_laminate(setup: Setup) -> Laminate {
  claim identical(result, Laminate(setup, 8 * setup.job.search.steps_per_minute, 4))

  Laminate(setup, step_parts * setup.job.search.steps_per_minute, slice_parts)
}

// The highest temperature up to max_minutes, if it reaches the limit, and the softest point's cure
// at `cure_minute`.
type Extremes { overheated_peak_k: F32?, least_cure: F32 }

// Unlike `plain.outcome`, this goes on after overheating.
fn extremes(laminate: Laminate, limits: Limits, schedule: Schedule, cure_minute: Size) -> Extremes {
  require cure_minute <= limits.max_minutes
  spec end = limits.max_minutes
  claim (result.overheated_peak_k is none) == stays_cool(laminate, limits, schedule, end)
  claim if result.overheated_peak_k is some(peak_k) {
    not peak_k < limits.limit_k and identical(peak_k, profile_at(laminate, schedule, end).peak_k())
  }

  claim profile_at(laminate, schedule, cure_minute).is_softest(result.least_cure)

  var profile = Profile(laminate)
  var least_cure = profile.least_cure()
  for done in 0..limits.max_minutes {
    invariant if cure_minute <= done {
      profile_at(laminate, schedule, cure_minute).is_softest(least_cure)
    }

    profile = profile.advanced(laminate, schedule, done + 1)
    prove identical(profile, profile_at(laminate, schedule, done + 1))
    if done + 1 == cure_minute { least_cure = profile.least_cure() }
  }

  overheated_peak_k = if profile.stayed_cool(limits) { none } else { profile.peak_k() }
  Extremes { overheated_peak_k, least_cure }
}
