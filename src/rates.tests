import sim
import ./job { Resin }
import ./samples { any_real_resin, blade }

// No carry is further from 0 than this. It's the last place of a cure from 0.5 to 1.
const largest_carry: F32 = 1.0 / 16_777_216.0

// What a step adds to a cure, with the most that can have been carried into it.
fn highest_gain(reaction: Reaction, cure: F32, kelvin: F32) -> F32 {
  reaction.harden(cure, largest_carry, kelvin).0 - cure
}

fn expect_plain_cure(reaction: Reaction, cure: F32, kelvin: F32) {
  rates = Rates(reaction)
  (first, second) = rates.exponents(cure.bits(), kelvin, false)
  if cure.bits() >= late_cure_bits {
    expect rates.exponents(cure.bits(), kelvin, true) == (first, second)
  }

  gained = if rates.can_overflow() {
    gain(min(first, 0.0), min(second, 0.0))
  } else {
    gain(first, second)
  }

  (hardened, carry) = reaction.harden(cure, 0.0, kelvin)
  expect min(cure + gained, 1.0).bits() == hardened.bits()
  expect hardened == 1.0 or carry.abs() <= largest_carry
}

test "the example's resin gains the plain cure, to the last bit" {
  reaction = Reaction(blade().resin, 5.0)
  for thousandths in 0..=1000 {
    for kelvin in 250..450 by 20 {
      expect_plain_cure(reaction, F32(thousandths) / 1000.0, F32(kelvin) + 0.15)
    }
  }
}

test "any resin gains the plain cure, to the last bit" (resin: Resin, cure: u16, kelvin: u16) {
  expect_plain_cure(Reaction(resin, 10.0), F32(cure) / 65_535.0, 223.0 + F32(kelvin) / 60.0)
}

test "no later cure gains more than most_gain, at that temperature or below" (
  resin: Resin,
  cures: [u16; 2],
  kelvins: [u16; 2],
) {
  reaction = Reaction(resin, 10.0)
  rates = Rates(reaction)
  cure = F32(min(cures[0], cures[1])) / 65_535.0
  later = F32(max(cures[0], cures[1])) / 65_535.0
  cooler_k = 223.0 + F32(min(kelvins[0], kelvins[1])) / 60.0
  hotter_k = 223.0 + F32(max(kelvins[0], kelvins[1])) / 60.0
  (first, second) = rates.highest_bases(cure.bits())
  expect highest_gain(reaction, later, cooler_k) <= rates.most_gain(first, second, hotter_k)
}

test "a real resin gains the plain cure, and no more than most_gain even just after it" (
  step_s: u8,
) {
  reaction = Reaction(any_real_resin(), 0.5 + F64(step_s % 60))
  rates = Rates(reaction)
  kelvin = 280.0 + F32(Sim.below(2000)) / 10.0
  for hundredths in 0..=100 {
    cure = F32(hundredths) / 100.0
    expect_plain_cure(reaction, cure, kelvin)
    (first, second) = rates.highest_bases(cure.bits())
    for gap in [F32(0), 1e-6, 0.01, 0.2] {
      later = min(cure + gap, 1.0)
      expect 0.0
        <= highest_gain(reaction, later, kelvin)
        <= rates.most_gain(first, second, kelvin)
        <= 3.0
    }
  }
}

// There are only about five million of them.
test "every late cure has the same logarithm by the shorter way" {
  for bits in late_cure_bits..=F32(1).bits() {
    expect scaled_log2_below_one(uncured_part(bits)) == scaled_log2(bits)
  }
}

test "either term alone can be too large for gain" {
  resin = Resin {
    ..blade().resin,
    e1_kj_per_mol: 0.0,
    e2_kj_per_mol: 0.0,
    a1_per_s: 1e-3,
    a2_per_s: 1e-3,
  }

  for power in 30..100 {
    factor = F64(10).powi(power)
    for large in [Resin { ..resin, a1_per_s: factor }, Resin { ..resin, a2_per_s: factor }] {
      expect_plain_cure(Reaction(large, 1.0), 0.5, 300.0)
    }
  }
}

// The fits' errors jump where a logarithm's or a power's exponent does, so a rate can rise there
// while the true one falls.
test "most_gain allows for the fits' errors, and for rounding a small gain up" {
  (m, n) = each((0.0, 10.0), (10.0, 10.0), (0.8, 1.4), (0.0, 0.0))
  a2_per_s = each(5e-8, 0.01, 1.0)
  resin = Resin { ..blade().resin, a1_per_s: 1e-30, a2_per_s, e2_kj_per_mol: 0.0, m, n }
  reaction = Reaction(resin, 1.0)
  rates = Rates(reaction)
  var least_allowed = F32.infinity()
  for step in 0..=20_000 {
    cure = F32(step) / 20_000.0
    (first, second) = rates.highest_bases(cure.bits())
    least_allowed = min(least_allowed, rates.most_gain(first, second, 300.0))
    expect highest_gain(reaction, cure, 300.0) <= least_allowed
  }
}
