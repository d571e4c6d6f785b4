// A range of ranks that one core judges, and what has become of each.
import ./entry { Entry, pack, pass_of, place_bits }
import ./verdict { Pass }

pub const max_batch_size = 1 << place_bits
pub type BatchSize = Int where 1 <= it <= max_batch_size

pub type Failure = overheats | stays_soft

pub type Batch {
  pub readonly first_rank: Size,
  pub readonly end_rank: Size,
  pub readonly overheated: Size = 0,
  pub readonly stayed_soft: Size = 0,
  alive: List<u64>,  // A bit for each schedule that hasn't failed.
  entries: List<Entry> = [],

  // While counting, a minute before which no pass ends, for each word of `alive`.
  soonest: List<u32> = [],
}

fn Batch.new(first_rank: Size, size: BatchSize) -> Batch {
  alive = List.filled_by(size.ceil_div(64), word => low_bits(min(size - 64 * word, 64)))
  Batch { first_rank, end_rank: first_rank + size, alive }
}

pub fn Batch.to_list(first_rank: Size, size: BatchSize) -> Batch {
  Batch { ..Batch(first_rank, size), entries: List.filled(size, 0) }
}

pub fn Batch.to_count(first_rank: Size, size: BatchSize) -> Batch {
  Batch { ..Batch(first_rank, size), soonest: List.filled(size.ceil_div(64), u32.max_value()) }
}

// Given a batch that has been counted, returns one to list, with the passes that may end by then.
pub fn Batch.contenders(self, deadline: Size) -> Batch? {
  first = try @soonest.find_where(soonest => soonest <= deadline)
  last = try @soonest.find_last_where(soonest => soonest <= deadline)
  first_rank = @first_rank + 64 * first
  var batch = Batch.to_list(first_rank, min(@first_rank + 64 * last + 64, @end_rank) - first_rank)
  for word in first..=last {
    batch.alive[word - first] = if @soonest[word] <= deadline { @alive[word] } else { 0 }
  }

  batch
}

pub fn Batch.soonest_pass(self) -> Size { @soonest.min() else panic("a batch isn't empty") }

// Notes that the live schedules in this range pass with one time step, and end no sooner than this.
pub fn Batch.pass_all(edit self, from_rank: Size, end_rank: Size, soonest: Size) {
  from = max(from_rank, @first_rank) - @first_rank
  end = min(end_rank, @end_rank) - @first_rank
  if from >= end { return }

  for word in from / 64..(end + 63) / 64 {
    if @alive[word] & bits_within(word, from, end) != 0 {
      @soonest[word] = min(@soonest[word], u32(soonest))
    }
  }
}

inline fn low_bits(count: Int) -> u64 {
  require 1 <= count <= 64

  u64.max_value() >> (64 - count)
}

// The bits of a word that stand for the offsets from `from` up to `end`, which overlap it.
inline fn bits_within(word: Size, from: Size, end: Size) -> u64 {
  low_bits(min(end - 64 * word, 64)) & (u64.max_value() <<% max(from - 64 * word, 0))
}

// Returns the first of these ranks that's in the batch and hasn't failed.
pub inline fn Batch.first_alive(self, from_rank: Size, end_rank: Size) -> Size? {
  from = max(from_rank, @first_rank) - @first_rank
  end = min(end_rank, @end_rank) - @first_rank
  if from >= end { return none }

  for word in from / 64..(end + 63) / 64 {
    bits = @alive[word] & bits_within(word, from, end)
    if bits != 0 { return @first_rank + 64 * word + bits.trailing_zeros() }
  }

  none
}

// A schedule is counted by the first way that it fails.
pub fn Batch.fail_all(edit self, from_rank: Size, end_rank: Size, failure: Failure) {
  from = max(from_rank, @first_rank) - @first_rank
  end = min(end_rank, @end_rank) - @first_rank
  if from >= end { return }

  var count: Size = 0
  for word in from / 64..(end + 63) / 64 {
    bits = @alive[word] & bits_within(word, from, end)
    @alive[word] ^= bits
    count += bits.count_ones()
  }

  match failure {
    :overheats => @overheated += count
    :stays_soft => @stayed_soft += count
  }
}

// Records a pass with one time step. The worse of the two steps' results is kept.
pub fn Batch.record(edit self, rank: Size, ramp_count: Size, pass: Pass) {
  place = rank - @first_rank
  kept = pass_of(@entries[place])
  worse = Pass { minutes: max(kept.minutes, pass.minutes), peak_k: max(kept.peak_k, pass.peak_k) }
  @entries[place] = pack(worse, ramp_count, place)
}

pub fn Batch.alive_count(self) -> Size { @alive.sum(word => word.count_ones()) }

pub fn Batch.passes(self) -> List<Entry> {
  var passes = List<Entry>(), from = @first_rank
  passes.reserve(@alive_count())
  while @first_alive(from, @end_rank) is some(rank) {
    passes.push(@entries[rank - @first_rank])
    from = rank + 1
  }

  passes
}
