import ./job { Job, Search, Variant, Zone, nominal }
import ./samples { any_root_job, any_slow_job, any_variant, blade, start_ramps }
import ./verdict { Trial }

// The lanes that a forecast has been sure of, at any minute so far.
data Sure { stays_cool: u32 = 0, fails_somehow: u32 = 0, passes: u32 = 0 }

// Forecasts at every minute, and holds each forecast against what then happens. Returns what was
// sure by half time.
fn check_forecasts(job: Job, zone: Zone, variant: Variant = nominal) -> Sure {
  setup = Setup(job, zone, variant)
  Trial { limits, full_step, .. } = Trial(setup)
  forecaster = Forecaster(setup, full_step, limits)
  aim = Aim { last_minute: limits.max_minutes, is_listing: false }
  var lanes = Lanes(full_step), bounds = Bounds(forecaster.balance)
  last_k = start_ramps(job, zone, edit lanes)

  var sure = Sure {}, by_half_time = Sure {}, soonest_cure = [F32(0); lane_count]
  var final_peak_k = [F32.infinity(); lane_count]
  for minute in 1..=limits.max_minutes {
    forecast = forecaster.forecast(edit bounds, full_step, limits, aim, lanes, last_k)
    sure.stays_cool |= forecast.stays_cool
    sure.fails_somehow |= forecast.fails_somehow
    sure.passes |= forecast.passes
    if minute <= limits.max_minutes / 2 { by_half_time = sure }
    for k in 0..lane_count {
      if (forecast.is_peak_final >> k) & 1 == 1 {
        final_peak_k[k] = min(final_peak_k[k], lanes.peak_k[k])
      }
    }

    was_cured = masks.bitmask_x32(k => lanes.least_cure[k] >= limits.min_cure)
    lanes.advance_minute(full_step, u32.max_value())
    for k in 0..lane_count {
      if (was_cured >> k) & 1 == 1 { continue }
      if (forecast.passes >> k) & 1 == 1 {
        soonest_cure[k] = max(soonest_cure[k], forecast.soonest_cure[k])
      }

      expect lanes.least_cure[k] < limits.min_cure or F32(minute) >= soonest_cure[k]
    }
  }

  stayed_cool = masks.bitmask_x32(k => lanes.peak_k[k] < limits.limit_k)
  passed = stayed_cool & masks.bitmask_x32(k => lanes.least_cure[k] >= limits.min_cure)
  expect sure.stays_cool & ~stayed_cool == 0
  for k in 0..lane_count { expect lanes.peak_k[k] <= final_peak_k[k] }
  expect sure.passes & ~passed == 0
  expect sure.fails_somehow & passed == 0
  by_half_time
}

test "in the example's tip, most outcomes are sure by half time, and all come true" {
  job = Job { ..blade(), search: Search { max_minutes: 400, steps_per_minute: 1 } }
  sure = check_forecasts(job, job.zones[2])
  expect sure.stays_cool.count_ones() >= 30  // The coolest lane still has most of its heat to give.
  expect sure.passes.count_ones() >= 8 and sure.fails_somehow.count_ones() >= 16
}

test "in generated jobs, every forecast comes true" (extra_layers: u8) {
  job = any_slow_job(1 + extra_layers % 3)
  _ = check_forecasts(job, job.zones[0])
}

test "in generated roots, every forecast comes true" (extra_plies: u8) {
  job = any_root_job(1 + extra_plies % 5)
  _ = check_forecasts(job, job.zones[0])
}

test "in generated variants, every forecast comes true" (extra_layers: u8) {
  job = if extra_layers % 2 == 0 { any_slow_job(1 + extra_layers % 3) } else { any_root_job(2) }
  _ = check_forecasts(job, job.zones[0], any_variant(job))
}

test "a lane that has overheated and cooled again isn't said to stay cool" {
  job = Job {
    ..blade(),
    search: Search { max_minutes: 400, steps_per_minute: 1, max_slice_mm: 10.0 },
  }

  expect check_forecasts(job, job.zones[1]).stays_cool & 1 == 0
}
