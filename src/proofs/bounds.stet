// What it means for a lane to have a ceiling or a floor, and why it still has it after a step.
part of bounds

spec fn warmed_bound(bound: [BoundRows], lane: Lane) -> [F64] {
  bound.map(rows => rows.warmed_k[lane])
}

spec fn BoundRows.has_bases(self, rates: Rates, point: PointRows) -> Bool {
  every k in 0..lane_count {
    identical((@first_base[k], @second_base[k]), rates.highest_bases(point.cure_bits[k]))
  }
}

// `most_gain` is for this point's cure or a later one, at `gain_holds_k` or below.
spec fn BoundRows.allows_for(self, rates: Rates, point: PointRows) -> Bool {
  @has_bases(rates, point) and every k in 0..lane_count {
    identical(@most_gain[k], rates.most_gain(@first_base[k], @second_base[k], @gain_holds_k[k]))
  }
}

// Nothing differs but the scratch space of a step.
spec fn same_bound(before: [BoundRows], after: [BoundRows]) -> Bool {
  after.size == before.size and every i, rows in after {
    identical(rows, BoundRows { ..before[i], sweep: rows.sweep, warmed_k: rows.warmed_k })
  }
}

// The bound has been warmed by the resin's most heat, and is in the exact range even so.
spec fn BoundRows.fits(self, laminate: Laminate, point: Point, lane: Lane) -> Bool {
  identical(@warmed_k[lane], F64(@most_gain[lane]).mul_add(point.full_cure_rise_k, @bound_k[lane]))
    and 0.0 <= point.full_cure_rise_k <= max_swing_k
    and in_order(laminate, @bound_k[lane], @warmed_k[lane])
}

// The bound is between the lane and `ceiling_k`, and a step with this setpoint raises it nowhere.
pub spec fn Bounds.has_ceiling(
  self,
  laminate: Laminate,
  points: [PointRows],
  lane: Lane,
  setpoint_k: F64,
  ceiling_k: F32,
) -> Bool {
  points.size == laminate.points.size
    and points.size == @rows.size
    and is_exact(laminate, setpoint_k)
    and is_exact(laminate, laminate.room_k)
    and every i, rows in @rows {
      rows.fits(laminate, laminate.points[i], lane)
        and in_order(laminate, points[i].kelvin[lane], rows.bound_k[lane])
        and flowed(laminate, warmed_bound(@rows, lane), setpoint_k, i) <= rows.bound_k[lane]
        and F32(rows.bound_k[lane]) <= ceiling_k
    }
}

// The bound is nowhere above the lane, and a step with this setpoint and no resin lowers it
// nowhere.
pub spec fn Bounds.has_floor(
  self,
  laminate: Laminate,
  points: [PointRows],
  lane: Lane,
  setpoint_k: F64,
) -> Bool {
  points.size == laminate.points.size and points.size == @rows.size and every i, rows in @rows {
    identical(rows.warmed_k[lane], rows.bound_k[lane])
      and lowest_exact_k(laminate) <= rows.bound_k[lane] <= points[i].kelvin[lane]
      and rows.bound_k[lane] <= flowed(laminate, warmed_bound(@rows, lane), setpoint_k, i)
  }
}

// A lane keeps its ceiling through a step, and so through any number of them, as long as its resin
// gains no more than `most_gain`. That's the one fact about the reaction, and rates.tests tries it.
pub proof fn a_ceiling_lasts(
  bounds: Bounds,
  laminate: Laminate,
  before: [PointRows],
  after: [PointRows],
  lane: Lane,
  setpoint_k: F64,
  hottest_k: F64,
  ceiling_k: F32,
) {
  require blend_rises_with_its_start(laminate)
  require bounds.has_ceiling(laminate, before, lane, hottest_k, ceiling_k)
  require is_step(laminate, before, after, lane, setpoint_k),
    in_order(laminate, setpoint_k, hottest_k)
  require every i, point in laminate.points {
    if point.has_resin {
      0.0 <= before[i].next_gain(lane) <= bounds.rows[i].most_gain[lane] <= 3.0
    }
  }

  claim bounds.has_ceiling(laminate, after, lane, hottest_k, ceiling_k)
  claim every rows in after { F32(rows.kelvin[lane]) <= ceiling_k }

  (cool_k, hot_k) = (warmed_lane(laminate, before, lane), warmed_bound(bounds.rows, lane))
  prove every i in 0..before.size { in_order(laminate, cool_k[i], hot_k[i]) } by {
    if laminate.points[i].has_resin {
      gains = (before[i].next_gain(lane), bounds.rows[i].most_gain[lane])
      heat_keeps_order(
        gains,
        laminate.points[i].full_cure_rise_k,
        before[i].kelvin[lane],
        bounds.rows[i].bound_k[lane],
      )
    }
  }

  prove every i in 0..after.size {
    in_order(laminate, after[i].kelvin[lane], flowed(laminate, hot_k, hottest_k, i))
  } by {
    flow_keeps_order(laminate, cool_k, hot_k, (setpoint_k, hottest_k), i)
  }
}

proof fn heat_keeps_order(gains: (F32, F32), rise_k: Swing, cool_k: F64, hot_k: F64) {
  require 0.0 <= gains.0 <= gains.1 <= 3.0, 200.0 <= cool_k <= hot_k <= 3000.0
  claim cool_k <= F64(gains.0).mul_add(rise_k, cool_k) <= F64(gains.1).mul_add(rise_k, hot_k)
}

// A lane keeps its floor too, as long as its resin only warms it, and not beyond the exact range,
// which the room has to be in too. A ceiling sees to both.
pub proof fn a_floor_lasts(
  bounds: Bounds,
  laminate: Laminate,
  before: [PointRows],
  after: [PointRows],
  lane: Lane,
  setpoint_k: F64,
  coolest_k: F64,
) {
  require blend_rises_with_its_start(laminate)
  require bounds.has_floor(laminate, before, lane, coolest_k), is_exact(laminate, laminate.room_k)
  require is_step(laminate, before, after, lane, setpoint_k),
    in_order(laminate, coolest_k, setpoint_k)
  require every i, point in laminate.points {
    in_order(laminate, before[i].kelvin[lane], before[i].warmed(point, lane))
  }

  claim bounds.has_floor(laminate, after, lane, coolest_k)

  (cool_k, hot_k) = (warmed_bound(bounds.rows, lane), warmed_lane(laminate, before, lane))
  prove all_in_order(laminate, cool_k, hot_k)
  prove every i in 0..after.size {
    flowed(laminate, cool_k, coolest_k, i) <= after[i].kelvin[lane]
  } by {
    flow_keeps_order(laminate, cool_k, hot_k, (coolest_k, setpoint_k), i)
  }
}
