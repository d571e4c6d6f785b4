// Bounds on how long resin takes to cure.
//
// A step's gain is its pace, k1 + k2, which depends only on the temperature, times a shape from 0
// to 1 that depends almost only on the cure. So the paces of the steps that are still needed add up
// to a dose, which can be tabled by the cure.
import ./lanes { higher, lower }
import ./powers { exp2_up_to_one }
import ./rates { cure_rounding, rate_slack }
import ./reaction { Arrhenius, Reaction }

// A power of two, so that finding a cure's cell is exact.
const cell_count = 2048

pub type Doses {
  first: Arrhenius,
  second: Arrhenius,

  // The table holds up to this temperature, and from this pace, below which rounding would matter
  // too much.
  hottest_k: F32,
  slowest_pace: F32,
  needs: List<Need>,  // By cell, with one more for a cure of 1.
}

// The dose that takes a cure to the job's minimum is between these.
pub data Need { least: F32, most: F32 }

pub fn Doses.new(reaction: Reaction, min_cure: F32, coldest_k: F32, hottest_k: F32) -> Doses {
  fastest_pace = exact_pace(reaction, hottest_k).clamp(1e-18, 2.0)
  slowest_pace = fastest_pace / 64.0
  rounding = F64(cure_rounding) / slowest_pace
  shares = [first_share(reaction, coldest_k), first_share(reaction, hottest_k)]
  (least_share, most_share) = (min(shares[0], shares[1]), max(shares[0], shares[1]))

  // The shape is (share + (1 - share) c^m) (1 - c)^n, whose first power rises and second falls.
  rising = List.filled_by(cell_count + 1, cell => edge(cell).pow(F64(reaction.m)))
  falling = List.filled_by(cell_count + 1, cell => (1.0 - edge(cell)).pow(F64(reaction.n)))

  // A step keeps the shape that it started with, so a cell's range takes in those of all the cells
  // that can reach it.
  var highest = List.filled(cell_count, 0.0), lowest = List.filled(cell_count, 1.0)
  for cell in 0..cell_count {
    top = (most_share + (1.0 - most_share) * rising[cell + 1]) * falling[cell]
    bottom = (least_share + (1.0 - least_share) * rising[cell]) * falling[cell + 1]
    high = top * F64(rate_slack) + rounding
    low = max(bottom / F64(rate_slack) - rounding, 0.0)
    reach = (high * fastest_pace * F64(cell_count)).to_int_clamped(0, cell_count)
    for reached in cell..min(cell + reach + 3, cell_count) {
      highest[reached] = max(highest[reached], high)
      lowest[reached] = min(lowest[reached], low)
    }
  }

  var needs = List.filled(cell_count + 1, Need { least: 0.0, most: 0.0 }), least = 0.0, most = 0.0
  for cell in reverse 0..cell_count {
    width = min(edge(cell + 1), F64(min_cure)) - edge(cell)
    if width <= 0.0 { continue }
    most += width / lowest[cell]
    needs[cell] = Need { least: F32(least), most: F32(most) }
    least += width / highest[cell]
  }

  Doses {
    first: reaction.first,
    second: reaction.second,
    hottest_k,
    slowest_pace: F32(slowest_pace),
    needs,
  }
}

fn edge(cell: Size) -> F64 { F64(cell) / F64(cell_count) }

fn exact_log(term: Arrhenius, kelvin: F32) -> F64 {
  F64(term.log_factor) - F64(term.activation_k) / F64(kelvin)
}

fn exact_pace(reaction: Reaction, kelvin: F32) -> F64 {
  exact_log(reaction.first, kelvin).exp2() + exact_log(reaction.second, kelvin).exp2()
}

// The share of the pace that's k1. It only rises or only falls with the temperature.
fn first_share(reaction: Reaction, kelvin: F32) -> F64 {
  1.0 / (1.0 + (exact_log(reaction.second, kelvin) - exact_log(reaction.first, kelvin)).exp2())
}

inline fn Doses.pace(self, kelvin: F32) -> F32 {
  per_kelvin = 1.0 / kelvin
  exp2_up_to_one(@first.log_at(per_kelvin)) + exp2_up_to_one(@second.log_at(per_kelvin))
}

inline fn cell_of(cure: F32) -> Size { (cure * F32(cell_count)).to_int_clamped(0, cell_count) }

pub inline fn Doses.need(self, cure: F32) -> Need { @needs[cell_of(cure)] }

// Returns the most that a step adds to the dose at this temperature or below, which is infinite
// beyond the table's range.
pub inline fn Doses.most_per_step(self, kelvin: F32) -> F32 {
  pace = @pace(kelvin)
  if (kelvin <= @hottest_k) & (pace < 1.0) { higher(pace, @slowest_pace) } else { F32.infinity() }
}

// Returns the least that a step adds to the dose at this temperature or above.
pub inline fn Doses.least_per_step(self, kelvin: F32) -> F32 {
  pace = @pace(lower(kelvin, @hottest_k))
  if pace >= @slowest_pace { pace } else { F32(0) }
}
