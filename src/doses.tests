import sim
import ./job { Resin }
import ./samples { blade }

// Returns the number of steps in which a cure reaches `min_cure`, unless that's over 3,000.
fn steps_to_cure(reaction: Reaction, start: F32, min_cure: F32, kelvin: F32) -> Size? {
  var cure = start
  for steps in 0..=3000 {
    if cure >= min_cure { return steps }
    cure = reaction.harden(cure, kelvin)
  }

  none
}

test "for the example's resin, the bounds are within a tenth of the steps that it takes" {
  reaction = Reaction(blade().resin, 10.0)
  doses = Doses(reaction, 0.95, 297.0, 373.0)
  (cure, kelvin) = (F32(each(0.0, 0.3, 0.9)), F32(each(335.0, 370.0)))
  steps = F32(steps_to_cure(reaction, cure, 0.95, kelvin) else panic("it should cure"))
  expect 0.9 * steps < doses.need(cure).least / doses.most_per_step(kelvin) <= steps
  expect steps - 1.0 < doses.need(cure).most / doses.least_per_step(kelvin) < 1.1 * steps
}

// A resin with about this pace at 350 K.
fn any_reaction(pace: F64) -> Reaction {
  e1 = sim.one_of([0.0, 50.0, 200.0])
  e2 = sim.one_of([0.0, 60.0, 200.0])
  resin = Resin {
    heat_j_per_g: 0.0,
    a1_per_s: pace * sim.one_of([1.0, 0.1, 1e-5]) * (e1 / 2.91).exp(),
    e1_kj_per_mol: e1,
    a2_per_s: pace * sim.one_of([0.0, 1.0]) * (e2 / 2.91).exp(),
    e2_kj_per_mol: e2,
    m: sim.one_of([0.0, 0.01, 0.8, 10.0]),
    n: sim.one_of([0.0, 0.5, 1.4, 10.0]),
  }

  Reaction(resin, 1.0)
}

test "no resin cures outside its bounds" (start: u16) {
  reaction = any_reaction(sim.one_of([0.002, 0.03, 0.4, 50.0]))
  min_cure = F32(sim.one_of([0.02, 0.5, 0.95, 1.0]))
  doses = Doses(reaction, min_cure, 297.0, 373.0)
  (cure, kelvin) = (F32(start) / 65_535.0 * min_cure, F32(297 + Sim.below(90)))
  steps = steps_to_cure(reaction, cure, min_cure, kelvin)
  if steps is some(enough) {
    expect not F32(enough) * doses.most_per_step(kelvin) < doses.need(cure).least
  }

  too_few = (steps else 3001) - 1
  expect not F32(too_few) * doses.least_per_step(kelvin) > doses.need(cure).most
}
