// The reaction's rate as the SIMD lanes work it out. It gives the same cure as reaction.stet, to
// the last bit, in fewer instructions, and in two halves that can go in different loops.
import ./powers { exp2_up_to_one }
import ./reaction { Arrhenius, Reaction }

// A float's exponent starts at this bit. Logarithms are left multiplied by it, which saves a shift,
// and m and n are divided by it. Neither changes any rounding.
const log_scale: F32 = 8_388_608.0

// These three are as in powers.stet. They and the fits are written out again, since the plain
// version uses that file's, and is what this one is checked against.
const sqrt_half_bits: u32 = 0x3f35_04f3

// This is 1.5 * 2^23, where an F32's last place is 1, plus the bias of its exponent. Adding it to a
// small number rounds that to a whole one, and leaves it in the sum's low bits, ready to shift.
const rounder: F32 = 12_582_912.0 + 127.0

// Powers stop at 2^-100, since subnormal numbers are very slow on some processors.
const lowest_exponent: F32 = -100.0

// The fits and their rounding can move a rate by 0.04% of itself, for the largest m and n. A bound
// on one rate that comes from another allows several times that.
pub const rate_slack: F32 = 1.003

// The most that rounding can add to a cure, or take from it, in one step. That's a carry of up to
// its last place, which is 6e-8, and half as much for the step itself.
pub const cure_rounding: F32 = 0.000_000_1

pub type Rates {
  first: Arrhenius,
  second: Arrhenius,
  scaled_m: F32,
  scaled_n: F32,
  fastest_cure_bits: u32,  // The cure at which the second term is highest.
}

pub fn Rates.new(reaction: Reaction) -> Rates {
  Rates {
    first: reaction.first,
    second: reaction.second,
    scaled_m: reaction.m / log_scale,
    scaled_n: reaction.n / log_scale,
    fastest_cure_bits: if reaction.m > 0.0 {
      (reaction.m / (reaction.m + reaction.n)).bits()
    } else {
      0
    },
  }
}

// From this cure up to 1, its logarithm needs no exponent taken out.
pub const late_cure_bits = sqrt_half_bits

// Returns the logarithms of the rate's two terms. The cure comes as bits, since it's cheaper to
// turn those into a float than the other way around. `is_late` promises a late cure.
pub inline fn Rates.exponents(self, cure_bits: u32, kelvin: F32, is_late: Bool) -> (F32, F32) {
  uncured = uncured_part(cure_bits)
  log_uncured = scaled_log2(uncured.bits())
  log_cure = if is_late { scaled_log2_below_one(uncured) } else { scaled_log2(cure_bits) }
  per_kelvin = 1.0 / kelvin
  first = log_uncured.mul_add(@scaled_n, @first.log_at(per_kelvin))
  second = log_uncured.mul_add(@scaled_n, @second.log_at(per_kelvin))
  (first, log_cure.mul_add(@scaled_m, second))
}

inline fn uncured_part(cure_bits: u32) -> F32 {
  // The comparison changes nothing, but it spares `bits` a longer test for NaN.
  uncured = 1.0 - F32.from_bits(cure_bits)
  if uncured < 1.0 { uncured } else { F32(1) }
}

// Returns the highest that each exponent can be at this cure or a later one, before the temperature
// takes its part away.
pub inline fn Rates.highest_bases(self, cure_bits: u32) -> (F32, F32) {
  log_uncured = scaled_log2(uncured_part(cure_bits).bits())
  log_cure = scaled_log2(max(cure_bits, @fastest_cure_bits))
  (
    log_uncured.mul_add(@scaled_n, @first.log_factor),
    log_cure.mul_add(@scaled_m, log_uncured.mul_add(@scaled_n, @second.log_factor)),
  )
}

// Returns the most that a step can add to the cure that gave these bases, or to a later one, at
// this temperature or below.
pub inline fn Rates.most_gain(self, first_base: F32, second_base: F32, kelvin: F32) -> F32 {
  per_kelvin = 1.0 / kelvin
  first = exp2_up_to_one(per_kelvin.mul_add(-@first.activation_k, first_base))
  second = exp2_up_to_one(per_kelvin.mul_add(-@second.activation_k, second_base))
  (first + second).mul_add(rate_slack, cure_rounding)
}

// Says whether an exponent could be too large for `gain`. No real resin's is.
pub fn Rates.can_overflow(self) -> Bool {
  not (@first.log_factor < 120.0 and @second.log_factor < 120.0)
}

// Returns the cure that a step adds, given exponents below 127. The plain version stops each term
// at 1, but that much finishes the cure either way.
pub inline fn gain(first: F32, second: F32) -> F32 {
  (first_fit, first_scale) = split_exp2(first)
  (second_fit, second_scale) = split_exp2(second)

  // Both products are exact, so fusing one with the sum changes nothing.
  first_fit.mul_add(first_scale, second_fit * second_scale)
}

// Returns two numbers whose product is 2^x, by the fit in powers.stet.
inline fn split_exp2(x: F32) -> (F32, F32) {
  exponent = if x > lowest_exponent { x } else { lowest_exponent }
  rounded = exponent + rounder
  rest = exponent - (rounded - rounder)
  fit = rest
    .mul_add(0.009_582_887, 0.055_906_51)
    .mul_add(rest, 0.240_240_99)
    .mul_add(rest, 0.693_124_2)
    .mul_add(rest, 1.0)
  (fit, F32.from_bits(rounded.bits() <<% 23))
}

// Returns log_scale times the logarithm of the float with these bits, by the fit in powers.stet.
inline fn scaled_log2(bits: u32) -> F32 {
  exponent = (bits -% sqrt_half_bits) & 0xff80_0000
  rest = F32.from_bits(bits -% exponent) - 1.0
  rest
    .mul_add(0.252_662_8 * log_scale, -0.394_581_24 * log_scale)
    .mul_add(rest, 0.486_687_06 * log_scale)
    .mul_add(rest, -0.720_241_4 * log_scale)
    .mul_add(rest, 1.442_578 * log_scale)
    .mul_add(rest, F32(i32.wrap(exponent)))
}

// The same for a number that's this far below 1. Each partial sum is the one above, or its
// negative.
inline fn scaled_log2_below_one(gap: F32) -> F32 {
  fit = gap
    .mul_add(-0.252_662_8 * log_scale, -0.394_581_24 * log_scale)
    .mul_add(gap, -0.486_687_06 * log_scale)
    .mul_add(gap, -0.720_241_4 * log_scale)
    .mul_add(gap, -1.442_578 * log_scale)
  fit * gap
}
