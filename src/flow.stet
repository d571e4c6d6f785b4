// A model of one step's heat flow, which the lanes and their bounds are both proved to follow, and
// the reason that bounds work: a hotter start or setpoint never leaves any point cooler.
import ./laminate { Laminate, Share, blend }

// Bounds are only used from this temperature up to twice it.
pub inline fn lowest_exact_k(laminate: Laminate) -> F64 { F64(laminate.coldest_k) - 1.0 }

pub spec fn is_exact(laminate: Laminate, kelvin: F64) -> Bool {
  lowest_exact_k(laminate) <= kelvin <= 2.0 * lowest_exact_k(laminate)
}

// What the sweep down leaves at a point, given each one's temperature with its resin's heat.
pub spec fn swept_down(laminate: Laminate, warmed_k: [F64], point: Int) -> F64 {
  decreases max(warmed_k.size - point, 0)

  if not 0 <= point < min(warmed_k.size, laminate.points.size) { return laminate.room_k }
  above_k = swept_down(laminate, warmed_k, point + 1)
  blend(warmed_k[point], above_k, laminate.points[point].share_from_above)
}

// A point's temperature after the step. The mold's, as the heater leaves it, counts as point -1.
pub spec fn flowed(laminate: Laminate, warmed_k: [F64], setpoint_k: F64, point: Int) -> F64 {
  decreases max(point + 1, 0)

  if not 0 <= point < laminate.points.size {
    return laminate.thermostat(swept_down(laminate, warmed_k, 0), setpoint_k)
  }

  below_k = flowed(laminate, warmed_k, setpoint_k, point - 1)
  own_k = if point == 0 { below_k } else { swept_down(laminate, warmed_k, point) }
  blend(own_k, below_k, laminate.points[point].share_from_below)
}

// Both temperatures are in the exact range, and the second is no cooler.
pub spec fn in_order(laminate: Laminate, cool_k: F64, hot_k: F64) -> Bool {
  is_exact(laminate, cool_k) and is_exact(laminate, hot_k) and cool_k <= hot_k
}

// Within a factor of two, `blend` subtracts exactly (Sterbenz's lemma) and so rounds only once. The
// prover can't show that, so the lemmas take this as a condition, and flow.tests tries it.
pub spec fn blend_rises_with_its_start(laminate: Laminate) -> Bool {
  opaque
  every start_k: (F64, F64) {
    every toward_k: F64 {
      every share: Share {
        if in_order(laminate, start_k.0, start_k.1) and is_exact(laminate, toward_k) {
          blend(start_k.0, toward_k, share) <= blend(start_k.1, toward_k, share)
        }
      }
    }
  }
}

proof fn blend_keeps_order(laminate: Laminate, from: (F64, F64), toward: (F64, F64), share: Share) {
  require blend_rises_with_its_start(laminate)
  require in_order(laminate, from.0, from.1), in_order(laminate, toward.0, toward.1)
  claim in_order(laminate, blend(from.0, toward.0, share), blend(from.1, toward.1, share))

  unfold blend_rises_with_its_start(laminate)
  low = lowest_exact_k(laminate)
  high = 2.0 * low
  prove low <= blend(low, toward.0, share) <= blend(from.0, toward.0, share)
  prove blend(from.0, toward.0, share)
    <= blend(from.1, toward.0, share)
    <= blend(from.1, toward.1, share)
  prove blend(from.1, toward.1, share) <= blend(high, toward.1, share) <= high
}

// So it is at every point, and the room is in the exact range too.
pub spec fn all_in_order(laminate: Laminate, cool_k: [F64], hot_k: [F64]) -> Bool {
  is_exact(laminate, laminate.room_k)
    and cool_k.size == laminate.points.size
    and hot_k.size == laminate.points.size
    and every i in 0..cool_k.size { in_order(laminate, cool_k[i], hot_k[i]) }
}

proof fn sweep_keeps_order(laminate: Laminate, cool_k: [F64], hot_k: [F64], point: Int) {
  require blend_rises_with_its_start(laminate),
    all_in_order(laminate, cool_k, hot_k),
    0 <= point <= cool_k.size
  decreases cool_k.size - point
  claim in_order(laminate, swept_down(laminate, cool_k, point), swept_down(laminate, hot_k, point))

  if point < cool_k.size {
    sweep_keeps_order(laminate, cool_k, hot_k, point + 1)
    above = (swept_down(laminate, cool_k, point + 1), swept_down(laminate, hot_k, point + 1))
    blend_keeps_order(
      laminate,
      (cool_k[point], hot_k[point]),
      above,
      laminate.points[point].share_from_above,
    )
  }
}

proof fn thermostat_keeps_order(laminate: Laminate, unheated: (F64, F64), setpoints: (F64, F64)) {
  require in_order(laminate, unheated.0, unheated.1), in_order(laminate, setpoints.0, setpoints.1)
  claim in_order(
    laminate,
    laminate.thermostat(unheated.0, setpoints.0),
    laminate.thermostat(unheated.1, setpoints.1),
  )

  prove 200.0 <= unheated.0 <= unheated.1 <= 3000.0
  prove unheated.0 <= unheated.0 + laminate.max_heating_k <= unheated.1 + laminate.max_heating_k
  prove unheated.0 - laminate.max_cooling_k <= unheated.1 - laminate.max_cooling_k <= unheated.1
}

pub proof fn flow_keeps_order(
  laminate: Laminate,
  cool_k: [F64],
  hot_k: [F64],
  setpoints_k: (F64, F64),
  point: Int,
) {
  require blend_rises_with_its_start(laminate), all_in_order(laminate, cool_k, hot_k)
  require in_order(laminate, setpoints_k.0, setpoints_k.1), -1 <= point < cool_k.size
  decreases point + 1
  claim in_order(
    laminate,
    flowed(laminate, cool_k, setpoints_k.0, point),
    flowed(laminate, hot_k, setpoints_k.1, point),
  )

  sweep_keeps_order(laminate, cool_k, hot_k, max(point, 0))
  if point < 0 {
    unheated = (swept_down(laminate, cool_k, 0), swept_down(laminate, hot_k, 0))
    thermostat_keeps_order(laminate, unheated, setpoints_k)
  } else {
    flow_keeps_order(laminate, cool_k, hot_k, setpoints_k, point - 1)
    below = (
      flowed(laminate, cool_k, setpoints_k.0, point - 1),
      flowed(laminate, hot_k, setpoints_k.1, point - 1),
    )
    own = if point == 0 {
      below
    } else {
      (swept_down(laminate, cool_k, point), swept_down(laminate, hot_k, point))
    }

    blend_keeps_order(laminate, own, below, laminate.points[point].share_from_below)
  }
}
