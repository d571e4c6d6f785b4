import sim
import ./job { Resin }
import ./samples { any_real_resin, blade }

// Returns the number of steps in which a cure reaches `min_cure`, unless that's over 3,000.
fn steps_to_cure(reaction: Reaction, start: F32, min_cure: F32, kelvin: F32) -> Size? {
  var cure = start, carry = F32(0)
  for steps in 0..=3000 {
    if cure >= min_cure { return steps }
    (cure, carry) = reaction.harden(cure, carry, kelvin)
  }

  none
}

test "for the example's resin, the bounds are within a tenth of the steps that it takes" {
  reaction = Reaction(blade().resin, 10.0)
  doses = Doses(reaction, 0.95, 297.0, 373.0)
  (cure, kelvin) = (F32(each(0.0, 0.3, 0.9)), F32(each(335.0, 370.0)))
  steps = F32(steps_to_cure(reaction, cure, 0.95, kelvin) else panic("it should cure"))
  expect 0.9 * steps < doses.need(cure).least / doses.most_per_step(kelvin) <= steps
  expect steps - 1.0 < doses.need(cure).most / doses.least_per_step(kelvin) < 1.1 * steps
}

// A resin with about this pace at 350 K.
fn any_reaction(pace: F64) -> Reaction {
  e1 = sim.one_of([0.0, 50.0, 200.0])
  e2 = sim.one_of([0.0, 60.0, 200.0])
  resin = Resin {
    heat_j_per_g: 0.0,
    a1_per_s: pace * sim.one_of([1.0, 0.1, 1e-5]) * (e1 / 2.91).exp(),
    e1_kj_per_mol: e1,
    a2_per_s: pace * sim.one_of([0.0, 1.0]) * (e2 / 2.91).exp(),
    e2_kj_per_mol: e2,
    m: sim.one_of([0.0, 0.01, 0.8, 10.0]),
    n: sim.one_of([0.0, 0.5, 1.4, 10.0]),
  }

  Reaction(resin, 1.0)
}

test "no resin cures outside its bounds" (start: u16) {
  reaction = any_reaction(sim.one_of([0.002, 0.03, 0.4, 50.0]))
  min_cure = F32(sim.one_of([0.02, 0.5, 0.95, 1.0]))
  doses = Doses(reaction, min_cure, 297.0, 373.0)
  (cure, kelvin) = (F32(start) / 65_535.0 * min_cure, F32(297 + Sim.below(90)))
  steps = steps_to_cure(reaction, cure, min_cure, kelvin)
  if steps is some(enough) {
    expect not F32(enough) * doses.most_per_step(kelvin) < doses.need(cure).least
  }

  too_few = (steps else 3001) - 1
  expect not F32(too_few) * doses.least_per_step(kelvin) > doses.need(cure).most
}

// Cures at temperatures that change as they like, and holds the bounds from every step on the way
// against the steps that were still to come. The table is for 297 K to 373 K.
fn expect_bounds_on_the_way(
  reaction: Reaction,
  start: F32,
  min_cure: F32,
  kelvin_at: fn(Size) -> F32,
) {
  doses = Doses(reaction, min_cure, 297.0, 373.0)
  var steps = List<(F32, F32)>(), cure = start, carry = F32(0)
  while cure < min_cure and steps.size < 2000 {
    kelvin = kelvin_at(steps.size)
    steps.push((cure, kelvin))
    (cure, carry) = reaction.harden(cure, carry, kelvin)
  }

  var most_dose = 0.0, least_dose = 0.0
  for i, (before, kelvin) in reverse steps {
    most_dose += F64(doses.most_per_step(kelvin))
    if cure >= min_cure { expect not most_dose < F64(doses.need(before).least) }

    // The last step may have been more than enough.
    if i + 1 < steps.size { least_dose += F64(doses.least_per_step(kelvin)) }
    expect not least_dose > F64(doses.need(before).most)
  }
}

test "no real resin cures outside its bounds, however its temperature changes" (period: u8) {
  reaction = Reaction(any_real_resin(), sim.one_of([60.0, 10.0, 2.5]))
  kelvins = List.filled_by(5, _ => F32(297 + Sim.below(100)))
  min_cure = F32(sim.one_of([0.95, 0.2, 0.6, 0.999]))
  expect_bounds_on_the_way(reaction, 0.0, min_cure, step => kelvins[step / (1 + Int(period)) % 5])
}

// Its second term is 100 times the first at 350 K, and has about this pace.
fn two_term_reaction(pace: F64, energies: (F64, F64), m: F64, n: F64) -> Reaction {
  resin = Resin {
    heat_j_per_g: 0.0,
    a1_per_s: pace / 100.0 * (energies.0 / 2.91).exp(),
    e1_kj_per_mol: energies.0,
    a2_per_s: pace * (energies.1 / 2.91).exp(),
    e2_kj_per_mol: energies.1,
    m,
    n,
  }

  Reaction(resin, 1.0)
}

test "the bounds hold at both ends of the table and beyond it, whichever term heat favors" {
  energies = each((0.0, 45.0), (45.0, 0.0), (20.0, 150.0), (150.0, 20.0))
  reaction = two_term_reaction(each(0.003, 0.1), energies, 1.0, each(0.0, 1.5))
  kelvin = F32(each(297.0, 320.0, 373.0, 400.0))
  for min_cure in [F32(0.05), 0.9] {
    expect_bounds_on_the_way(reaction, 0.0, min_cure, _ => kelvin)
  }
}

// Near a cure of 1, a float's last place is 6e-8, so a step can gain far more than its rate, or
// nothing.
test "the bounds hold where rounding changes a step's gain the most" {
  reaction = two_term_reaction(each(2e-8, 3.2e-8, 8e-8, 1e-7, 2e-6), (60.0, 60.0), 0.0, 0.0)
  kelvin = F32(each(297.0, 350.0, 373.0))
  expect_bounds_on_the_way(reaction, 0.75 - 0.000_05, 0.75 + 0.000_05, _ => kelvin)
}

test "the bounds hold for a resin whose gain is only lost in rounding when it's cold" {
  reaction = two_term_reaction(each(2e-4, 3.3e-4, 8e-4), (150.0, 150.0), 0.0, 0.0)
  expect_bounds_on_the_way(reaction, 0.75 - 0.000_05, 0.75 + 0.000_05, _ => 297.0)
}
