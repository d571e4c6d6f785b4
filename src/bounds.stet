// Bounds on each lane's temperatures for all time to come, so that it can be stopped early.
//
// While temperatures are within a factor of two of each other, `blend` subtracts exactly, and
// rounds only once. A hotter start, a hotter setpoint or more heat then never makes any point
// cooler after a step, even by a bit. So take a profile that's nowhere below a lane's, and step it
// with the most heat and the hottest setpoint that the lane could still get. If no point rises,
// it's a ceiling that the lane never passes. proofs/bounds.stet has the proof.
//
// Only that check has to be right. The profiles that it's given are estimates from the balance of
// heat, and a bad one just leaves its lane running.
part proofs/bounds

import masks
import ./flow {
  all_in_order, blend_rises_with_its_start, flow_keeps_order, flowed, in_order, is_exact,
  lowest_exact_k, swept_down,
}
import ./job { Setup }
import ./laminate { Laminate, Point, Swing, blend, max_swing_k, slice_layers }
import ./lanes {
  Lane, PointRows, Row, WideRow, higher, is_step, lane_count, lower, row, warmed_lane, wide_row,
}
import ./rates { Rates }

// An estimate allows for this much rounding in each step, which is far more than there is.
const rounding_k = 1e-9

// A point's part in the balance of heat, in joules for each square meter, kelvin and step.
type Link {
  capacity: F64,
  conductance_above: F64,
  share_down: F64,  // Of a steady flow of heat into this point, how much goes on to the one below.
  resistance: F64,  // How much that flow warms it, if the one below is held still.
}

type BoundRows {
  inflow: WideRow,  // The heat that the point's neighbors give it in a step.
  first_base: Row,  // The parts of the reaction's exponents that don't depend on the temperature.
  second_base: Row,
  most_gain: Row,  // The most that its cure can gain in a step, up to `gain_holds_k`.
  gain_holds_k: Row,
  sweep: WideRow,  // What a sweep down leaves for the next one up.
  bound_k: WideRow,
  warmed_k: WideRow,  // The bound, with the heat that it counts on from the resin.
}

// A zone's balance of heat, with one time step.
pub type Balance { links: List<Link>, max_heating: F64, max_cooling: F64 }

pub type Bounds { links: [Link], max_heating: F64, max_cooling: F64, rows: List<BoundRows> }

pub fn Balance.new(setup: Setup, steps_per_minute: Size) -> Balance {
  Setup { job, zone, .. } = setup
  step_seconds = 60.0 / F64(steps_per_minute)
  (lumps, _) = slice_layers(job, zone)

  // `to_room` is the conductance from a point to the room, through all that's above it.
  var links = List<Link>(), above = zone.top_loss_w_per_m2_k * step_seconds, to_room = above
  for lump in reverse lumps {
    below = lump.conductance_below * step_seconds
    links.push(Link {
      capacity: lump.capacity,
      conductance_above: above,
      share_down: below / (below + to_room),
      resistance: 1.0 / (below + to_room),
    })

    (above, to_room) = (below, to_room * below / (below + to_room))
  }

  links.reverse()
  Balance {
    links,
    max_heating: zone.heater.max_heating_w_per_m2 * step_seconds,
    max_cooling: zone.heater.max_cooling_w_per_m2 * step_seconds,
  }
}

pub fn Bounds.new(balance: Balance) -> Bounds {
  (zeros, wide_zeros) = ([F32(0); lane_count], [0.0; lane_count])
  rows = BoundRows {
    inflow: wide_zeros,
    first_base: zeros,
    second_base: zeros,
    most_gain: zeros,
    gain_holds_k: zeros,
    sweep: wide_zeros,
    bound_k: wide_zeros,
    warmed_k: wide_zeros,
  }

  Bounds {
    links: balance.links,
    max_heating: balance.max_heating,
    max_cooling: balance.max_cooling,
    rows: List.filled(balance.links.size, rows),
  }
}

// Returns a peak that no point of each lane will ever pass, as long as its setpoint stays at
// `setpoint_k` or below. That's infinite if no ceiling was found.
pub simd fn Bounds.find_ceiling(
  edit self,
  laminate: Laminate,
  points: [PointRows],
  setpoint_k: Row,
) -> Row {
  require points.size == laminate.points.size, points.size == @links.size, points.size == @rows.size
  claim every k in 0..lane_count {
    result[k] == F32.infinity() or @has_ceiling(laminate, points, k, setpoint_k[k], result[k])
  }

  claim every i, point in laminate.points {
    if point.has_resin { @rows[i].allows_for(Rates(laminate.reaction), points[i]) }
  }

  claim every rows in @rows {
    every k in 0..lane_count { not rows.bound_k[k] > rows.gain_holds_k[k] }
  }

  rates = Rates(laminate.reaction)
  @find_inflow(laminate, points)
  for i, point in laminate.points {
    if point.has_resin { @rows[i].start_gain(rates, points[i]) }
  }

  // The resin gives more heat as it warms, so the estimate is made again with the heat that it
  // would give somewhat above the first one.
  mold_k = points[0].kelvin
  mold_rise_k = wide_row(k => higher(F64(setpoint_k[k]) - mold_k[k], 0.0))
  var rise_k = @gather_surplus(laminate, mold_rise_k)
  for i, point in laminate.points {
    edit rows = @rows[i]
    if i > 0 { rise_k = @links[i].spread(rows.sweep, rise_k) }
    kelvin = points[i].kelvin
    rows.gain_holds_k = row(k => F32(kelvin[k] + higher(rise_k[k].mul_add(1.6, 0.7), 0.0)))
    if point.has_resin {
      rows.most_gain =
        row(k => rates.most_gain(rows.first_base[k], rows.second_base[k], rows.gain_holds_k[k]))
    }
  }

  rise_k = @gather_surplus(laminate, mold_rise_k)
  for i in 0..points.size {
    edit rows = @rows[i]
    if i > 0 { rise_k = @links[i].spread(rows.sweep, rise_k) }
    kelvin = points[i].kelvin
    rows.bound_k =
      wide_row(k => lower(kelvin[k] + higher(rise_k[k], 0.0), F64(rows.gain_holds_k[k])))
  }

  @check_ceiling(laminate, points, setpoint_k)
}

// Returns a point's part of the bound that was last found. It only holds in the lanes that had one.
pub inline fn Bounds.at(self, point: Size) -> Row { row(k => F32(@rows[point].bound_k[k])) }

inline fn BoundRows.start_gain(edit self, rates: Rates, point: PointRows) {
  claim @has_bases(rates, point)

  var first_base = [F32(0); lane_count], second_base = [F32(0); lane_count]
  for k in 0..lane_count {
    (first, second) = rates.highest_bases(point.cure_bits[k])
    first_base[k] = first
    second_base[k] = second
  }

  @most_gain = row(k => rates.most_gain(first_base[k], second_base[k], F32(point.kelvin[k])))
  @first_base = first_base
  @second_base = second_base
}

inline fn Bounds.find_inflow(edit self, laminate: Laminate, points: [PointRows]) {
  room_k = [F64(laminate.room_k); lane_count]
  var from_below = [0.0; lane_count]
  for i, point in points {
    above_k = if i + 1 < points.size { points[i + 1].kelvin } else { room_k }
    conductance = @links[i].conductance_above
    to_above = wide_row(k => (point.kelvin[k] - above_k[k]) * conductance)
    @rows[i].inflow = wide_row(k => from_below[k] - to_above[k])
    from_below = to_above
  }
}

inline fn Bounds.gather_surplus(edit self, laminate: Laminate, mold_rise_k: WideRow) -> WideRow {
  claim same_bound(old @rows, @rows)

  @gather(@max_cooling, mold_rise_k, (i, link, rows) => {
    full_cure_heat = laminate.points[i].full_cure_rise_k * link.capacity
    wide_row(k => F64(rows.most_gain[k]).mul_add(full_cure_heat, rows.inflow[k]))
  })
}

// Estimates how far the mold would rise, if each point that's gaining heat went on gaining it at
// the same rate until it could pass it all on. The mold takes up to `max_flow` of it, and rises by
// `least_k` in any case. `spread` then gives each point above.
//
// Given the heat that each point is losing, it estimates the fall in the same way.
inline fn Bounds.gather(
  edit self,
  max_flow: F64,
  least_k: WideRow,
  surplus: fn(Size, Link, BoundRows) -> WideRow,
) -> WideRow {
  var passed_down = [0.0; lane_count]
  for i in reverse 0..@rows.size {
    edit rows = @rows[i]
    own = surplus(i, @links[i], rows)
    rounding = rounding_k * @links[i].capacity
    least = if i > 0 { 0.0 } else { -F64.infinity() }
    heat = wide_row(k => higher(own[k] + rounding, least) + passed_down[k])
    rows.sweep = heat
    share_down = @links[i].share_down
    passed_down = wide_row(k => heat[k] * share_down)
  }

  heat = @rows[0].sweep
  resistance = @links[0].resistance
  wide_row(k => higher((heat[k] - max_flow) * resistance, least_k[k]))
}

// Returns a point's change in temperature, given that of the one below.
inline fn Link.spread(self, heat: WideRow, below_k: WideRow) -> WideRow {
  Link { share_down, resistance, .. } = self
  wide_row(k => below_k[k].mul_add(share_down, heat[k] * resistance))
}

inline fn Bounds.check_ceiling(
  edit self,
  laminate: Laminate,
  points: [PointRows],
  setpoint_k: Row,
) -> Row {
  require points.size == laminate.points.size, points.size == @rows.size
  claim same_bound(old @rows, @rows)
  claim every k in 0..lane_count {
    result[k] == F32.infinity() or @has_ceiling(laminate, points, k, setpoint_k[k], result[k])
  }

  fits = warm_bound(edit @rows, laminate, points)
  step_bound(edit @rows, laminate, setpoint_k)

  (lowest_k, highest_k) = (lowest_exact_k(laminate), 2.0 * lowest_exact_k(laminate))
  if laminate.room_k > highest_k { return [F32.infinity(); lane_count] }

  var holds =
    fits & masks.bitmask_x32(k => (lowest_k <= setpoint_k[k]) & (setpoint_k[k] <= highest_k))
  var ceiling_k = [F32(0); lane_count]
  for i, rows in @rows {
    invariant every k in 0..lane_count {
      if has_bit32(holds, k) {
        has_bit32(fits, k)
          and is_exact(laminate, setpoint_k[k])
          and ceiling_k[k] >= 0.0
          and every j in 0..i {
            @rows[j].sweep[k] <= @rows[j].bound_k[k] and F32(@rows[j].bound_k[k]) <= ceiling_k[k]
          }
      }
    }

    holds &= masks.bitmask_x32(k => rows.sweep[k] <= rows.bound_k[k])
    ceiling_k = row(k => higher(ceiling_k[k], F32(rows.bound_k[k])))
  }

  row(k => if (holds >> k) & 1 == 1 { ceiling_k[k] } else { F32.infinity() })
}

// Adds the resin's most heat to the bound, and returns a bit for each lane that it fits.
inline fn warm_bound(edit bound: [BoundRows], laminate: Laminate, points: [PointRows]) -> u32 {
  require points.size == laminate.points.size, points.size == bound.size
  claim same_bound(old bound, bound)
  claim every k in 0..lane_count {
    if has_bit32(result, k) {
      every i in 0..bound.size {
        bound[i].fits(laminate, laminate.points[i], k)
          and in_order(laminate, points[i].kelvin[k], bound[i].bound_k[k])
      }
    }
  }

  (lowest_k, highest_k) = (lowest_exact_k(laminate), 2.0 * lowest_exact_k(laminate))
  var fits = u32.max_value()
  for i, point in laminate.points {
    invariant every k in 0..lane_count {
      if has_bit32(fits, k) {
        every j in 0..i {
          bound[j].fits(laminate, laminate.points[j], k)
            and in_order(laminate, points[j].kelvin[k], bound[j].bound_k[k])
        }
      }
    }

    edit rows = bound[i]
    (kelvin, full_cure_rise_k) = (points[i].kelvin, point.full_cure_rise_k)
    if not 0.0 <= full_cure_rise_k <= max_swing_k { return 0 }
    rows.warmed_k = wide_row(k => F64(rows.most_gain[k]).mul_add(full_cure_rise_k, rows.bound_k[k]))
    fits &= masks.bitmask_x32(k => {
      (lowest_k <= kelvin[k])
        & (kelvin[k] <= rows.bound_k[k])
        & (rows.bound_k[k] <= rows.warmed_k[k])
        & (rows.warmed_k[k] <= highest_k)
    })
  }

  fits
}

// Finds a profile that each lane never falls below, as long as its setpoint stays at `setpoint_k`
// or above, and returns a bit for each lane that has one. It counts on no heat from the resin.
//
// This goes on from `find_ceiling`, and only holds in the lanes that got a ceiling.
pub simd fn Bounds.find_floor(
  edit self,
  laminate: Laminate,
  points: [PointRows],
  setpoint_k: Row,
) -> u32 {
  require points.size == laminate.points.size, points.size == @links.size, points.size == @rows.size
  claim every k in 0..lane_count {
    if has_bit32(result, k) { @has_floor(laminate, points, k, setpoint_k[k]) }
  }

  mold_k = points[0].kelvin
  mold_fall_k = wide_row(k => higher(mold_k[k] - F64(setpoint_k[k]), 0.0))
  var fall_k = @gather(@max_heating, mold_fall_k, (_, _, rows) => wide_row(k => -rows.inflow[k]))
  lowest_k = lowest_exact_k(laminate)
  for i in 0..points.size {
    edit rows = @rows[i]
    if i > 0 { fall_k = @links[i].spread(rows.sweep, fall_k) }
    kelvin = points[i].kelvin
    rows.bound_k = wide_row(k => higher(kelvin[k] - higher(fall_k[k], 0.0), lowest_k))
  }

  @check_floor(laminate, points, setpoint_k)
}

inline fn Bounds.check_floor(
  edit self,
  laminate: Laminate,
  points: [PointRows],
  setpoint_k: Row,
) -> u32 {
  require points.size == laminate.points.size, points.size == @rows.size
  claim every k in 0..lane_count {
    if has_bit32(result, k) { @has_floor(laminate, points, k, setpoint_k[k]) }
  }

  for edit rows in @rows { rows.warmed_k = rows.bound_k }
  step_bound(edit @rows, laminate, setpoint_k)

  lowest_k = lowest_exact_k(laminate)
  var holds = u32.max_value()
  for i, rows in @rows {
    invariant every k in 0..lane_count {
      if has_bit32(holds, k) {
        every j in 0..i {
          lowest_k <= @rows[j].bound_k[k] <= points[j].kelvin[k]
            and @rows[j].bound_k[k] <= @rows[j].sweep[k]
        }
      }
    }

    kelvin = points[i].kelvin
    holds &= masks.bitmask_x32(k => {
      (lowest_k <= rows.bound_k[k])
        & (rows.bound_k[k] <= kelvin[k])
        & (rows.bound_k[k] <= rows.sweep[k])
    })
  }

  holds
}

// Takes `warmed_k` through the heat flow of one step, exactly as a lane would, into `sweep`.
inline fn step_bound(edit bound: [BoundRows], laminate: Laminate, setpoint_k: Row) {
  require bound.size == laminate.points.size
  claim every i in 0..bound.size {
    identical(bound[i], BoundRows { ..(old bound)[i], sweep: bound[i].sweep })
  }

  claim every k in 0..lane_count {
    every i in 0..bound.size {
      identical(bound[i].sweep[k], flowed(laminate, warmed_bound(bound, k), setpoint_k[k], i))
    }
  }

  var swept_k = [F64(laminate.room_k); lane_count]
  for i, point in reverse laminate.points {
    // Only `sweep` changes, which is why the rest can speak of the bound as it was.
    invariant every j in 0..bound.size {
      identical(bound[j], BoundRows { ..(old bound)[j], sweep: bound[j].sweep })
    }

    invariant every k in 0..lane_count {
      identical(swept_k[k], swept_down(laminate, warmed_bound(old bound, k), i))
        and every j in i..bound.size {
          identical(bound[j].sweep[k], swept_down(laminate, warmed_bound(old bound, k), j))
        }
    }

    edit rows = bound[i]
    share = point.share_from_above
    swept_k = wide_row(k => blend(rows.warmed_k[k], swept_k[k], share))
    rows.sweep = swept_k
  }

  swept_k = wide_row(k => laminate.thermostat(swept_k[k], setpoint_k[k]))
  bound[0].sweep = swept_k
  for i, point in laminate.points {
    invariant every k in 0..lane_count {
      identical(swept_k[k], flowed(laminate, warmed_bound(old bound, k), setpoint_k[k], i - 1))
        and every j in 0..i {
          identical(
            bound[j].sweep[k],
            flowed(laminate, warmed_bound(old bound, k), setpoint_k[k], j),
          )
        }
    }

    edit rows = bound[i]
    share = point.share_from_below
    swept_k = wide_row(k => blend(rows.sweep[k], swept_k[k], share))
    rows.sweep = swept_k
  }
}
