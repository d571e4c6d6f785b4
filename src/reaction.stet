// How far resin hardens in one time step. A cure is a fraction, from 0 to 1.
import ./job { Resin }
import ./powers { exp2_up_to_one, log2 }

const gas_constant_kj_per_mol_k = 0.008_314_462_618

// A rate constant times the time step, which is 2^(log_factor - activation_k / T).
pub data Arrhenius { log_factor: F32, activation_k: F32 }

fn Arrhenius.new(per_step: F64, kj_per_mol: F64) -> Arrhenius {
  Arrhenius {
    log_factor: F32(per_step.log2()),
    activation_k: F32(kj_per_mol / gas_constant_kj_per_mol_k / F64(2).ln()),
  }
}

pub inline fn Arrhenius.log_at(self, per_kelvin: F32) -> F32 {
  per_kelvin.mul_add(-@activation_k, @log_factor)
}

// The resin's constants as logarithms, in which each term of its rate is a single power of two.
pub data Reaction { first: Arrhenius, second: Arrhenius, m: F32, n: F32 }

pub fn Reaction.new(resin: Resin, step_seconds: F64) -> Reaction {
  Reaction {
    first: Arrhenius(resin.a1_per_s * step_seconds, resin.e1_kj_per_mol),
    second: Arrhenius(resin.a2_per_s * step_seconds, resin.e2_kj_per_mol),
    m: F32(resin.m),
    n: F32(resin.n),
  }
}

// Returns the cure and the carry after one time step at this temperature. A slow step gains less
// than a cure's last place, so what rounding leaves out is carried into the next one.
pub inline fn Reaction.harden(self, cure: F32, carry: F32, kelvin: F32) -> (F32, F32) {
  // Hardening never reverses or exceeds 100%, whatever the constants and the temperature are.
  claim if cure <= 1.0 { cure <= result.0 <= 1.0 }

  owed = @gain(cure, kelvin) + carry
  advanced = cure + owed
  rising = if advanced > cure { advanced } else { cure }

  // A step that's too long for a fast reaction overshoots, but there's only so much resin.
  (if rising < 1.0 { rising } else { F32(1) }, owed - (advanced - cure))
}

inline fn Reaction.gain(self, cure: F32, kelvin: F32) -> F32 {
  per_kelvin = 1.0 / kelvin
  log_uncured = log2(1.0 - cure)
  first = log_uncured.mul_add(@n, @first.log_at(per_kelvin))
  second = log2(cure).mul_add(@m, log_uncured.mul_add(@n, @second.log_at(per_kelvin)))
  exp2_up_to_one(first) + exp2_up_to_one(second)
}
