// What's already certain about each lane's future, however its heater is set within its range.
import masks
import ./bounds { Balance, Bounds }
import ./doses { Doses, Need }
import ./flow { lowest_exact_k }
import ./job { Setup }
import ./laminate { Laminate, to_kelvin }
import ./lanes { Lane, Lanes, PointRows, Row, higher, lane_count, lower, row }
import ./verdict { Limits }

// Doses are tabled up to this far above the heater's maximum. A wider range would loosen them.
const most_overshoot_k = 20

// What a search is after. Schedules have to be cured by `last_minute`, but they still have to stay
// cool until the job's max_minutes. Unless they're being listed, their times and peaks aren't
// needed.
pub data Aim { last_minute: Size, is_listing: Bool }

// The masks have a bit for each lane, which is only set if it's certain.
pub data Forecast {
  stays_cool: u32,
  is_peak_final: u32,
  fails_somehow: u32,  // If it stays cool, it won't be cured by the last minute.
  passes: u32,         // This isn't looked for while listing.
  // For a lane that passes and isn't cured yet, a minute that it won't be before.
  soonest_cure: Row,
}

pub type Forecaster { pub readonly balance: Balance, doses: Doses }

pub fn Forecaster.new(setup: Setup, laminate: Laminate, limits: Limits) -> Forecaster {
  hottest_k = to_kelvin(F32(min(setup.job.limit_c, setup.zone.heater.max_c + most_overshoot_k)))
  Forecaster {
    balance: Balance(setup, laminate.steps_per_minute),
    doses: Doses(laminate.reaction, limits.min_cure, F32(lowest_exact_k(laminate)), hottest_k),
  }
}

// `hottest_k` is the highest that each lane's setpoint can still go.
pub simd fn Forecaster.forecast(
  self,
  edit bounds: Bounds,
  laminate: Laminate,
  limits: Limits,
  aim: Aim,
  lanes: Lanes,
  hottest_k: Row,
) -> Forecast {
  // A lane is only said to stay cool or to have peaked if it has a ceiling that shows it, and only
  // said to pass if it stays cool.
  claim any Bounds.find_ceiling(_, of, points, setpoint_k) returned found_k {
    identical(of, laminate)
      and identical(points, lanes.points)
      and identical(setpoint_k, hottest_k)
      and every k in 0..lane_count {
        has_bit32(result.stays_cool, k)
            == (found_k[k] < limits.limit_k and lanes.peak_k[k] < limits.limit_k)
          and has_bit32(result.is_peak_final, k) == (found_k[k] <= lanes.peak_k[k])
      }
  }

  claim result.passes & ~result.stays_cool == 0

  // Unless it has cured already, it also has a floor, which counts on no hotter setpoint than now.
  claim every k in 0..lane_count {
    if has_bit32(result.passes, k) and not has_cured(lanes.points, k, limits.min_cure) {
      any Bounds.find_floor(_, of, points, setpoint_k) returned has_floor {
        identical(of, laminate)
          and identical(points, lanes.points)
          and identical(setpoint_k, lanes.setpoints_k(laminate))
          and has_bit32(has_floor, k)
      }
    }
  }

  ceiling_k = bounds.find_ceiling(laminate, lanes.points, hottest_k)
  limit_k = limits.limit_k
  stays_cool = masks.bitmask_x32(k => (ceiling_k[k] < limit_k) & (lanes.peak_k[k] < limit_k))

  // One point that can't cure in time is enough, and the softest is the likeliest.
  (softest, its_ceiling_k) = softest_point(lanes.points, bounds, ceiling_k)
  doses = @doses
  var least_needed = [F32(0); lane_count], most_needed = [F32(0); lane_count]
  for k in 0..lane_count {
    Need { least, most } = doses.need(softest[k])
    least_needed[k] = least
    most_needed[k] = most
  }

  // Without a ceiling, a lane can still only pass by staying under the limit.
  (last_minute, steps_per_minute) = (F32(aim.last_minute), F32(laminate.steps_per_minute))
  steps_left = row(k => higher(last_minute - lanes.minutes[k], 0.0) * steps_per_minute)
  most_per_step = row(k => {
    doses.most_per_step(if ceiling_k[k] < limit_k { its_ceiling_k[k] } else { limit_k })
  })

  most_dose = row(k => steps_left[k] * most_per_step[k])

  var forecast = Forecast {
    stays_cool,
    is_peak_final: masks.bitmask_x32(k => ceiling_k[k] <= lanes.peak_k[k]),
    fails_somehow: masks.bitmask_x32(k => most_dose[k] < least_needed[k]),
    soonest_cure: row(
      k => lanes.minutes[k] + least_needed[k] / (most_per_step[k] * steps_per_minute)
    ),
    passes: 0,
  }

  if aim.is_listing or stays_cool & ~forecast.fails_somehow == 0 { return forecast }

  // No point takes longer than one that's as soft as the softest, and as cold as the coldest.
  has_floor = bounds.find_floor(laminate, lanes.points, lanes.setpoints_k(laminate))
  min_cure = limits.min_cure
  coldest_k = coldest_soft_point(lanes.points, bounds, limits)
  least_dose = row(k => steps_left[k] * doses.least_per_step(coldest_k[k]))
  will_cure = has_floor & masks.bitmask_x32(k => least_dose[k] > most_needed[k])
  forecast.passes = stays_cool & (will_cure | masks.bitmask_x32(k => softest[k] >= min_cure))
  forecast
}

spec fn has_cured(points: [PointRows], lane: Lane, min_cure: F32) -> Bool {
  every rows in points { not F32.from_bits(rows.cure_bits[lane]) < min_cure }
}

// Returns the least cure in each lane, and the bound of the point that has it.
inline fn softest_point(points: [PointRows], bounds: Bounds, ceiling_k: Row) -> (Row, Row) {
  claim every k in 0..lane_count { has_cured(points, k, result.0[k]) and result.0[k] <= 1.0 }
  claim every k in 0..lane_count {
    result.0[k] == 1.0 or any i, rows in points {
      result.0[k] == F32.from_bits(rows.cure_bits[k]) and identical(result.1[k], bounds.at(i)[k])
    }
  }

  var softest = [F32(1); lane_count], its_ceiling_k = copy ceiling_k
  for i, point in points {
    cure = row(k => F32.from_bits(point.cure_bits[k]))
    bound_k = bounds.at(i)
    its_ceiling_k = row(k => if cure[k] < softest[k] { bound_k[k] } else { its_ceiling_k[k] })
    softest = row(k => lower(cure[k], softest[k]))
  }

  (softest, its_ceiling_k)
}

// Returns the lowest bound of any point that has yet to cure enough.
inline fn coldest_soft_point(points: [PointRows], bounds: Bounds, limits: Limits) -> Row {
  claim every i, rows in points {
    every k in 0..lane_count {
      if F32.from_bits(rows.cure_bits[k]) < limits.min_cure { not bounds.at(i)[k] < result[k] }
    }
  }

  Limits { limit_k, min_cure, .. } = limits
  var coldest_k = [limit_k; lane_count]
  for i, point in points {
    bound_k = bounds.at(i)
    coldest_k = row(k => {
      if F32.from_bits(point.cure_bits[k]) < min_cure {
        lower(bound_k[k], coldest_k[k])
      } else {
        coldest_k[k]
      }
    })
  }

  coldest_k
}
