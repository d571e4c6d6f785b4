// A passing schedule in eight bytes, which sort in the order that the report lists them.
//
// From the top, the bits are its minutes, its peak, its number of holds and its place in its batch.
import ./verdict { Pass }

pub const place_bits = 15

// Any of a schedule's earlier holds can be left out, so one with 64 would be in a search of 2^63.
const hold_count_bits = 6

// A peak is between the coldest room and the highest limit, so within four doublings of 128 K.
const peak_bits = 25
const lowest_peak: u32 = F32(128).bits()

const peak_shift = place_bits + hold_count_bits
const minutes_shift = peak_shift + peak_bits

pub type Entry = u64

pub inline fn pack(pass: Pass, hold_count: Size, place: Size) -> Entry {
  require 128.0 <= pass.peak_k < 2048.0, hold_count < 1 << hold_count_bits, place < 1 << place_bits
  claim identical(pass_of(result), pass)
  claim hold_count_of(result) == hold_count and place_of(result) == place

  peak = Int(pass.peak_k.bits() - lowest_peak)
  u64((pass.minutes << minutes_shift) | (peak << peak_shift) | (hold_count << place_bits) | place)
}

pub inline fn pass_of(entry: Entry) -> Pass {
  peak = u32((entry >> peak_shift) & ((1 << peak_bits) - 1))
  Pass { minutes: Int(entry >> minutes_shift), peak_k: F32.from_bits(lowest_peak + peak) }
}

pub inline fn place_of(entry: Entry) -> Size { Int(entry & ((1 << place_bits) - 1)) }

pub spec fn hold_count_of(entry: Entry) -> Int {
  Int(entry >> place_bits) & ((1 << hold_count_bits) - 1)
}

// Entries of different batches are compared by this, and then by their batches.
pub inline fn merit_of(entry: Entry) -> Int { Int(entry >> place_bits) }

// The shorter schedule has the lower merit, then the cooler one, and then the one with fewer holds.
pub proof fn merit_is_in_report_order(a: Entry, b: Entry) {
  spec x = pass_of(a)
  spec y = pass_of(b)
  claim (merit_of(a) < merit_of(b))
    == if x.minutes != y.minutes {
      x.minutes < y.minutes
    } else if x.peak_k != y.peak_k {
      x.peak_k < y.peak_k
    } else {
      hold_count_of(a) < hold_count_of(b)
    }
}
