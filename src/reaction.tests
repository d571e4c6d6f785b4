const epoxy = Resin {
  heat_j_per_g: 430.0,
  a1_per_s: 2e4,
  e1_kj_per_mol: 53.0,
  a2_per_s: 1.2e5,
  e2_kj_per_mol: 54.0,
  m: 0.8,
  n: 1.4,
}

fn textbook_rate(resin: Resin, cure: F64, kelvin: F64) -> F64 {
  k1 = resin.a1_per_s * (-1000.0 * resin.e1_kj_per_mol / (8.314462618 * kelvin)).exp()
  k2 = resin.a2_per_s * (-1000.0 * resin.e2_kj_per_mol / (8.314462618 * kelvin)).exp()
  (k1 + k2 * cure.pow(resin.m)) * (1.0 - cure).pow(resin.n)
}

test "the gain in a step follows the Kamal-Sourour rate" {
  resin = each(epoxy, Resin { ..epoxy, a2_per_s: 0.0 }, Resin { ..epoxy, m: 0.0, n: 0.0 })
  reaction = Reaction(resin, 5.0)
  for percent in 0..100 {
    for kelvin in 270..400 by 10 {
      cure = F32(percent) / 100.0
      expected = 5.0 * textbook_rate(resin, F64(cure), F64(kelvin))
      expect (F64(reaction.gain(cure, F32(kelvin))) / expected - 1.0).abs() < 5e-5
    }
  }
}

test "a first-order reaction leaves half of the resin after its half-life" {
  half_life_s = 600.0
  rate = F64(2).ln() / half_life_s
  reaction =
    Reaction(Resin { ..epoxy, a1_per_s: rate, e1_kj_per_mol: 0.0, a2_per_s: 0.0, n: 1.0 }, 1.0)
  var cure = F32(0), carry = F32(0)
  for _ in 0..600 { (cure, carry) = reaction.harden(cure, carry, 300.0) }
  expect (cure - 0.5).abs() < 0.0005
}

test "a reaction that's far too fast for the step stops at 100%" {
  reaction = Reaction(Resin { ..epoxy, a1_per_s: 1e100 }, 60.0)
  expect reaction.harden(each(0.0, 0.5, 1.0), 0.0, 300.0).0 == 1.0
}
