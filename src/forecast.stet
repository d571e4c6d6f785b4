// What's already certain about each lane's future, however its heater is set within its range.
import masks
import ./bounds { Bounds, lowest_exact_k }
import ./doses { Doses }
import ./job { Job, Zone }
import ./laminate { Laminate, to_kelvin }
import ./lanes { Lanes, Row, lane_count, row }
import ./verdict { Limits }

// Doses are tabled up to this far above the heater's maximum. A wider range would loosen them.
const most_overshoot_k = 20

// Each of these has a bit for each lane, which is only set if it's certain.
pub data Forecast {
  is_peak_final: u32,
  stays_soft: u32,  // It will neither overheat nor cure in time.
}

pub type Forecaster { bounds: Bounds, doses: Frozen<Doses> }

pub fn Forecaster.new(job: Job, zone: Zone, laminate: Laminate, limits: Limits) -> Forecaster {
  hottest_k = to_kelvin(F32(min(job.limit_c, zone.heater.max_c + most_overshoot_k)))
  Forecaster {
    bounds: Bounds(job, zone, laminate.steps_per_minute),
    doses: Frozen.of(
      Doses(laminate.reaction, limits.min_cure, lowest_exact_k(laminate), hottest_k)
    ),
  }
}

// `setpoint_k` is the highest that each lane's setpoint can still go.
pub simd fn Forecaster.forecast(
  edit self,
  laminate: Laminate,
  limits: Limits,
  lanes: Lanes,
  setpoint_k: Row,
) -> Forecast {
  ceiling_k = @bounds.find_ceiling(laminate, lanes.points, setpoint_k)
  stays_cool = masks.bitmask_x32(k => ceiling_k[k] < limits.limit_k)

  // One point that can't cure in time is enough, and the softest is the likeliest.
  var softest = [F32(1); lane_count], its_ceiling_k = copy ceiling_k
  for i, point in lanes.points {
    cure = row(k => F32.from_bits(point.cure_bits[k]))
    bound_k = @bounds.at(i)
    its_ceiling_k = row(k => if cure[k] < softest[k] { bound_k[k] } else { its_ceiling_k[k] })
    softest = row(k => if cure[k] < softest[k] { cure[k] } else { softest[k] })
  }

  doses = @doses.value
  steps_left =
    row(k => (F32(limits.max_minutes) - lanes.minutes[k]) * F32(laminate.steps_per_minute))
  most_dose = row(k => steps_left[k] * doses.most_per_step(its_ceiling_k[k]))
  least_needed = row(k => doses.least_needed(softest[k]))
  Forecast {
    is_peak_final: masks.bitmask_x32(k => ceiling_k[k] <= lanes.peak_k[k]),
    stays_soft: stays_cool & masks.bitmask_x32(k => most_dose[k] < least_needed[k]),
  }
}
