// A passing schedule in eight bytes, which sort in the order that the report lists them.
//
// From the top, the bits are its minutes, its peak, its number of ramps and its place in its batch.
import ./verdict { Pass }

pub const place_bits = 15

// Any of a schedule's earlier ramps can be left out, so one with 64 would be in a search of 2^63.
const ramp_count_bits = 6

// A peak is between the coldest room and the highest limit, so within four doublings of 128 K.
const peak_bits = 25
const lowest_peak: u32 = F32(128).bits()

const peak_shift = place_bits + ramp_count_bits
const minutes_shift = peak_shift + peak_bits

pub type Entry = Int

pub inline fn pack(pass: Pass, ramp_count: Size, place: Size) -> Entry {
  require 128.0 <= pass.peak_k < 2048.0, ramp_count < 1 << ramp_count_bits, place < 1 << place_bits

  peak = Int(pass.peak_k.bits() - lowest_peak)
  (pass.minutes << minutes_shift) | (peak << peak_shift) | (ramp_count << place_bits) | place
}

pub inline fn pass_of(entry: Entry) -> Pass {
  peak = u32((entry >> peak_shift) & ((1 << peak_bits) - 1))
  Pass { minutes: entry >> minutes_shift, peak_k: F32.from_bits(lowest_peak + peak) }
}

pub inline fn place_of(entry: Entry) -> Size { entry & ((1 << place_bits) - 1) }

// Entries of different batches are compared by this, and then by their batches.
pub inline fn merit_of(entry: Entry) -> Int { entry >> place_bits }
