// A range of ranks that one core judges, and what has become of each.
import ./entry { Entry, pack, pass_of, place_bits, place_of, hold_count_of }
import ./verdict { Pass, is_worse_of }

pub const max_batch_size = 1 << place_bits
pub type BatchSize = Int where 1 <= it <= max_batch_size

pub type Failure = overheats | stays_soft

pub type Batch {
  pub readonly first_rank: Size,
  pub readonly end_rank: Size,
  pub readonly overheated: Size = 0,
  pub readonly stayed_soft: Size = 0,
  pub readonly still_pass: List<Size> = [],  // How many were alive after nominal and each variant.
  alive: List<u64>,  // A bit for each schedule that hasn't failed.
  passed: List<u64>,  // A bit for each that has passed with the current time step.
  entries: List<Entry> = [],

  // While counting, a minute before which no pass ends, for each word of `alive`.
  soonest: List<u32> = [],
}
  claim 0 < @end_rank - @first_rank <= max_batch_size
  claim @alive.size == (@end_rank - @first_rank + 63) / 64 and @passed.size == @alive.size

  // The last word's spare bits are clear, or they'd be counted as passes.
  claim every place in @end_rank - @first_rank..64 * @alive.size { not has_place(@alive, place) }

spec fn has_place(words: [u64], place: Int) -> Bool {
  place >= 0 and words.get(place / 64) is some(word) and has_bit(word, place % 64)
}

// The schedule with this rank is in the batch, and hasn't failed.
pub spec fn Batch.is_alive(self, rank: Int) -> Bool {
  rank < @end_rank and has_place(@alive, rank - @first_rank)
}

spec fn Batch.has_passed(self, rank: Int) -> Bool { has_place(@passed, rank - @first_rank) }

// It has been counted as a pass that may end by this minute.
pub spec fn Batch.may_end_by(self, rank: Int, minute: Int) -> Bool {
  rank >= @first_rank
    and @soonest.get((rank - @first_rank) / 64) is some(soonest)
    and soonest <= minute
}

pub spec fn Batch.entry(self, rank: Int) -> Entry? { @entries.get(rank - @first_rank) }

// This is the pass that's recorded for this rank.
pub spec fn Batch.lists(self, rank: Int, pass: Pass) -> Bool {
  @entry(rank) is some(entry)
    and @first_rank + place_of(entry) == rank
    and identical(pass_of(entry), pass)
}

// It has room to be listed or counted, and nothing is recorded in it yet.
pub spec fn Batch.is_blank(self, is_listing: Bool) -> Bool {
  size = @end_rank - @first_rank
  @overheated + @stayed_soft <= size
    and (every word in @passed { word == 0 })
    and if is_listing {
      @entries.size == size and every entry in @entries { entry == 0 }
    } else {
      @soonest.size == @alive.size
    }
}

fn Batch.new(first_rank: Size, size: BatchSize) -> Batch {
  claim every rank: Size {
    result.is_alive(rank) == (first_rank <= rank < first_rank + size)
  }

  var alive = List.filled((size - 1) / 64, u64.max_value())
  alive.push(low_bits(size - 64 * alive.size))
  Batch { first_rank, end_rank: first_rank + size, passed: List.filled(alive.size, 0), alive }
}

pub fn Batch.to_list(first_rank: Size, size: BatchSize) -> Batch {
  claim result.is_blank(is_listing: true)
  claim every rank: Size {
    result.is_alive(rank) == (first_rank <= rank < first_rank + size)
  }

  Batch { ..Batch(first_rank, size), entries: List.filled(size, 0) }
}

pub fn Batch.to_count(first_rank: Size, size: BatchSize) -> Batch {
  claim result.is_blank(is_listing: false)
  claim every rank: Size {
    result.is_alive(rank) == (first_rank <= rank < first_rank + size)
  }

  Batch { ..Batch(first_rank, size), soonest: List.filled(size.ceil_div(64), u32.max_value()) }
}

// Given a batch that has been counted, returns one to list, with the passes that may end by then.
pub fn Batch.contenders(self, deadline: Size) -> Batch? {
  claim if result is some(kept) {
    kept.is_blank(is_listing: true) and kept.end_rank <= @end_rank
  }

  claim every rank: Size {
    (result is some(kept) and kept.is_alive(rank))
      == (@is_alive(rank) and @may_end_by(rank, deadline))
  }

  first = try @soonest.find_where(soonest => soonest <= deadline)
  last = try @soonest.find_last_where(soonest => soonest <= deadline)
  first_rank = @first_rank + 64 * first
  var batch = Batch.to_list(first_rank, min(@first_rank + 64 * last + 64, @end_rank) - first_rank)
  for word in first..=last {
    batch.alive[word - first] = if @soonest[word] <= deadline { @alive[word] } else { 0 }
  }

  batch
}

pub fn Batch.soonest_pass(self) -> Size { @soonest.min() else panic("a batch isn't empty") }

// Notes that the live schedules in this range pass with one time step, and end no sooner than this.
pub fn Batch.pass_all(edit self, from_rank: Size, end_rank: Size, soonest: Size) {
  claim identical(self, Batch { ..old self, soonest: @soonest, passed: @passed })
  claim every rank in from_rank..end_rank {
    if @is_alive(rank) { @may_end_by(rank, soonest) }
  }

  claim @soonest.size == old @soonest.size
  claim every word in 0..@soonest.size { @soonest[word] <= (old @soonest)[word] }

  from = max(from_rank, @first_rank) - @first_rank
  end = min(end_rank, @end_rank) - @first_rank
  if from >= end { return }

  for word in from / 64..(end + 63) / 64 {
    invariant every rank in from_rank..min(end_rank, @first_rank + 64 * word) {
      if @is_alive(rank) { @may_end_by(rank, soonest) }
    }

    @passed[word] |= bits_within(word, from, end)
    if @alive[word] & bits_within(word, from, end) != 0 {
      @soonest[word] = min(@soonest[word], u32(soonest))
    }
  }
}

inline fn low_bits(count: Int) -> u64 {
  require 1 <= count <= 64
  claim every k in 0..64 { has_bit(result, k) == (k < count) }

  u64.max_value() >> (64 - count)
}

// The bits of a word that stand for the offsets from `from` up to `end`, which overlap it.
inline fn bits_within(word: Size, from: Size, end: Size) -> u64 {
  claim if from < 64 * word + 64 {
    every k in 0..64 { has_bit(result, k) == (from <= 64 * word + k < end) }
  }

  low_bits(min(end - 64 * word, 64)) & (u64.max_value() <<% max(from - 64 * word, 0))
}

// Returns the first of these ranks that's in the batch and hasn't failed.
pub inline fn Batch.first_alive(self, from_rank: Size, end_rank: Size) -> Size? {
  claim if result is some(first) { from_rank <= first < end_rank and @is_alive(first) }
  claim every rank in from_rank..(result else end_rank) { not @is_alive(rank) }

  from = max(from_rank, @first_rank) - @first_rank
  end = min(end_rank, @end_rank) - @first_rank
  if from >= end { return none }

  for word in from / 64..(end + 63) / 64 {
    bits = @alive[word] & bits_within(word, from, end)
    if bits != 0 { return @first_rank + 64 * word + bits.trailing_zeros() }
  }

  none
}

// A schedule is counted by the first way that it fails.
pub fn Batch.fail_all(edit self, from_rank: Size, end_rank: Size, failure: Failure) {
  claim every rank: Size {
    @is_alive(rank) == ((old self).is_alive(rank) and not from_rank <= rank < end_rank)
  }

  from = max(from_rank, @first_rank) - @first_rank
  end = min(end_rank, @end_rank) - @first_rank
  if from >= end { return }

  var count: Size = 0
  for word in from / 64..(end + 63) / 64 {
    bits = @alive[word] & bits_within(word, from, end)
    @alive[word] ^= bits
    count += bits.count_ones()
  }

  match failure {
    :overheats => @overheated += count
    :stays_soft => @stayed_soft += count
  }
}

// Records a pass with one time step. The worst of all the steps' and variants' results is kept.
pub fn Batch.record(edit self, rank: Size, hold_count: Size, pass: Pass) {
  claim identical(self, Batch { ..old self, entries: @entries, passed: @passed })
  claim every other: Size { other == rank or @entry(other) == (old self).entry(other) }
  claim (old self).entry(rank) is some(before)
    and @entry(rank) is some(after)
    and is_worse_of(pass_of(after), pass_of(before), pass)
    and hold_count_of(after) == hold_count
    and @first_rank + place_of(after) == rank

  place = rank - @first_rank
  kept = pass_of(@entries[place])
  worse = Pass { minutes: max(kept.minutes, pass.minutes), peak_k: max(kept.peak_k, pass.peak_k) }
  @entries[place] = pack(worse, hold_count, place)
  @passed[place / 64] |= u64(1) << (place % 64)
}

// Ends the judging with one time step. A schedule that's left alive counts as passing, so this
// checks that none was just overlooked.
pub fn Batch.finish_step(edit self) {
  claim identical(self, Batch { ..old self, passed: @passed })
  claim every rank: Size {
    if @is_alive(rank) { (old self).has_passed(rank) }
  }

  claim every rank: Size { not @has_passed(rank) }

  for word, bits in @alive {
    if bits & ~@passed[word] != 0 { panic("each schedule either passes or fails") }
  }

  @passed.fill(0)
}

// Makes room for the next variant's soonest ends, and returns those so far.
pub fn Batch.start_variant(edit self) -> List<u32> {
  claim identical(self, Batch { ..old self, soonest: @soonest })

  earlier = copy @soonest
  @soonest.fill(u32.max_value())
  earlier
}

// Ends the judging in nominal or a variant. A schedule ends no sooner than it does in any of them,
// so the later of the soonest ends is kept, which leaves fewer schedules to time.
pub fn Batch.finish_variant(edit self, earlier: [u32]) {
  claim identical(self, Batch { ..old self, still_pass: @still_pass, soonest: @soonest })

  @still_pass.push(@alive_count())
  for word, soonest in earlier { @soonest[word] = max(@soonest[word], soonest) }
}

pub fn Batch.alive_count(self) -> Size {
  claim every rank: Size {
    if @is_alive(rank) { result > 0 }
  }

  @alive.sum(word => word.count_ones())
}

pub fn Batch.passes(self) -> List<Entry> {
  claim every entry in result {
    any rank in @first_rank..@end_rank { @is_alive(rank) and @entry(rank) == entry }
  }

  claim every rank: Size {
    if @is_alive(rank) { @entry(rank) is some(entry) and result.has(entry) }
  }

  var passes = List<Entry>(), from = @first_rank
  passes.reserve(@alive_count())
  while @first_alive(from, @end_rank) is some(rank) {
    invariant every done in 0..from {
      if @is_alive(done) { @entry(done) is some(entry) and passes.has(entry) }
    }

    passes.push(@entries[rank - @first_rank])
    from = rank + 1
  }

  passes
}
