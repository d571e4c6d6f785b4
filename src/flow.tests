import random
import ./job { Celsius }
import ./laminate { to_kelvin }

// It's enough to compare each float with the next, which is also where rounding could show.
test "in the exact range, blend rises with its start" (room_c: Celsius, seed: u64) {
  lowest_k = F64(to_kelvin(F32(room_c))) - 1.0
  var rng = random.new(seed)
  for _ in 0..500 {
    cool_k = F64.from_bits(lowest_k.bits() + u64(rng.below(1 << 52)))
    hot_k = F64.from_bits(cool_k.bits() + 1)
    gap = rng.float().pow(8.0)
    for toward_k in [lowest_k, lowest_k * (1.0 + rng.float()), 2.0 * lowest_k] {
      for share in [gap, 1.0 - gap] {
        expect blend(cool_k, toward_k, share) <= blend(hot_k, toward_k, share)
      }
    }
  }
}
