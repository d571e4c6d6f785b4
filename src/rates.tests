import ./job { Resin }
import ./samples { blade }

fn expect_plain_cure(reaction: Reaction, cure: F32, kelvin: F32) {
  rates = Rates(reaction)
  (first, second) = rates.exponents(cure.bits(), kelvin)
  gained = if rates.can_overflow() {
    gain(min(first, 0.0), min(second, 0.0))
  } else {
    gain(first, second)
  }

  expect min(cure + gained, 1.0).bits() == reaction.harden(cure, kelvin).bits()
}

test "the example's resin gains the plain cure, to the last bit" {
  reaction = Reaction(blade().resin, 5.0)
  for thousandths in 0..=1000 {
    for kelvin in 250..450 by 20 {
      expect_plain_cure(reaction, F32(thousandths) / 1000.0, F32(kelvin) + 0.15)
    }
  }
}

test "so does any other resin" (resin: Resin, cure: u16, kelvin: u16) {
  expect_plain_cure(Reaction(resin, 10.0), F32(cure) / 65_535.0, 223.0 + F32(kelvin) / 60.0)
}
