// Powers and logarithms of two, with no branches or tables, so that they vectorize. They give up
// the last digits of an F32 for speed, and are still far more exact than a measured reaction
// constant.

// Adding this to a small number rounds it to a whole one, and leaves that in the sum's low bits
// with the bias of an F32's exponent.
const rounder: F32 = 12_582_912.0 + 127.0
const sqrt_half_bits: u32 = 0x3f35_04f3

// Results stop at 2^-100, since subnormal numbers are very slow on some processors.
const lowest_exponent: F32 = -100.0

// Returns 2^x, but no more than 1, to within 4 parts in a million.
pub inline fn exp2_up_to_one(x: F32) -> F32 {
  raised = if x > lowest_exponent { x } else { lowest_exponent }
  exponent = if raised < 0.0 { raised } else { 0.0 }
  rounded = exponent + rounder
  rest = exponent - (rounded - rounder)

  // A minimax fit to 2^rest, from -1/2 to 1/2.
  fit = rest
    .mul_add(0.009_582_887, 0.055_906_51)
    .mul_add(rest, 0.240_240_99)
    .mul_add(rest, 0.693_124_2)
    .mul_add(rest, 1.0)
  fit * F32.from_bits(rounded.bits() <<% 23)
}

// Returns the logarithm of a number from 0 to 1, to within 0.00002. For 0 it returns -127.
pub inline fn log2(x: F32) -> F32 {
  bits = x.bits()
  exponent = i32.wrap(bits -% sqrt_half_bits) >> 23
  rest = F32.from_bits(bits -% (u32.wrap(exponent) <<% 23)) - 1.0

  // A minimax fit to log2(1 + rest), where 1 + rest is from sqrt(1/2) to sqrt(2).
  rest
    .mul_add(0.252_662_8, -0.394_581_24)
    .mul_add(rest, 0.486_687_06)
    .mul_add(rest, -0.720_241_4)
    .mul_add(rest, 1.442_578)
    .mul_add(rest, F32(exponent))
}

test "exp2_up_to_one is close to the library's exp2" {
  for i in 0..=20_000 {
    x = F32(-i) / 200.0
    expect (F64(exp2_up_to_one(x)) / F64(x).exp2() - 1.0).abs() < 4e-6
  }
}

test "exp2_up_to_one stops at both ends" {
  expect exp2_up_to_one(each(0.0, 0.5, 400.0)) == 1.0
  expect exp2_up_to_one(each(-101.0, -1e9, -F32.infinity())) == exp2_up_to_one(lowest_exponent)
}

test "log2 is close to the library's" {
  for i in 0..=20_000 {
    x = (F32(-i) / 200.0).exp2()
    expect (F64(log2(x)) - F64(x).log2()).abs() < 2e-5
  }

  expect log2(1.0) == 0.0
  expect log2(0.0) == -127.0
}
