// Simulations of one laminate that run side by side, one in each SIMD lane. Each agrees with
// plain.stet to the last bit.
import masks
import ./flow { flowed, swept_down }
import ./laminate { Laminate, Point, blend, to_kelvin }
import ./rates { Rates, gain, late_cure_bits }
import ./schedule { Ramp }

// A Row is two AVX-512 vectors or four of AVX2, which hides the wait for one point's result in the
// next.
pub const lane_count = 32

pub type Lane = Int where 0 <= it < lane_count
pub type Row = [F32; lane_count]
pub type WideRow = [F64; lane_count]

pub inline fn row(in_lane: fn(Lane) -> F32) -> Row {
  claim every k in 0..lane_count { identical(result[k], in_lane(k)) }

  var values = [F32(0); lane_count]
  for k in 0..lane_count { values[k] = in_lane(k) }
  values
}

pub inline fn wide_row(in_lane: fn(Lane) -> F64) -> WideRow {
  claim every k in 0..lane_count { identical(result[k], in_lane(k)) }

  var values = [0.0; lane_count]
  for k in 0..lane_count { values[k] = in_lane(k) }
  values
}

// Unlike max and min, these take one instruction. They give the second number if either is NaN.
pub inline fn higher<T: Ordered + Plain>(a: T, b: T) -> T {
  if a > b { a } else { b }
}

pub inline fn lower<T: Ordered + Plain>(a: T, b: T) -> T {
  if a < b { a } else { b }
}

pub data PointRows {
  kelvin: WideRow,
  cure_bits: [u32; lane_count],
  carry: Row,           // What rounding has left out of the cure so far.
  first_exponent: Row,  // The reaction's exponents, on their way from one sweep to the next.
  second_exponent: Row,
}

// Each lane's latest ramp.
type Ramps { from_c: Row, climb_c: Row, start_minute: Row, minutes: Row }

// The wait's ramp takes no minutes, so `climbed` is infinite or NaN, and `lower` makes either 1.
inline fn Ramps.setpoint_k(self, lane: Lane, minute: F32) -> F32 {
  climbed = (minute - @start_minute[lane]) / @minutes[lane]
  to_kelvin(@from_c[lane] + @climb_c[lane] * lower(climbed, 1.0))
}

pub type Lanes {
  pub readonly points: List<PointRows>,
  pub readonly peak_k: Row,
  pub readonly least_cure: Row,
  pub readonly minutes: Row,  // Each lane keeps its own time.
  are_late: List<Bool>,  // By point, whether every busy lane began this minute with a late cure.
  ramps: Ramps,
  due_minute: Row,
  due_cure: Row,
  // The points after each step of this minute.
  steps: ProofOnly<List<List<PointRows>>> = proof_only([]),
}

// Every lane starts at room temperature, and has to be given a ramp.
pub fn Lanes.new(laminate: Laminate) -> Lanes {
  zeros = [F32(0); lane_count]
  Lanes {
    points: laminate.points.map(point => PointRows {
      kelvin: [F64(laminate.room_k); lane_count],
      cure_bits: [point.start_cure().bits(); lane_count],
      carry: zeros,
      first_exponent: zeros,
      second_exponent: zeros,
    }),
    peak_k: [laminate.room_k; lane_count],
    least_cure: zeros,
    minutes: zeros,
    are_late: List.filled(laminate.points.size, false),
    ramps: Ramps { from_c: zeros, climb_c: zeros, start_minute: zeros, minutes: [1.0; lane_count] },
    due_minute: zeros,
    due_cure: zeros,
  }
}

// Sets a lane's heater to follow this ramp, which has begun by `minute`, and then to hold.
pub fn Lanes.follow(edit self, lane: Lane, ramp: Ramp, minute: Size) {
  @ramps.from_c[lane] = F32(ramp.from_c)
  @ramps.climb_c[lane] = F32(ramp.to_c - ramp.from_c)
  @ramps.minutes[lane] = F32(ramp.end_minute - ramp.start_minute)
  @ramps.start_minute[lane] = F32(ramp.start_minute)
  @minutes[lane] = F32(minute)
}

inline fn Lanes.timetables_k(self) -> Row { row(k => @ramps.setpoint_k(k, @minutes[k])) }

pub inline fn Lanes.setpoints_k(self, laminate: Laminate) -> Row {
  asked_k = @timetables_k()
  row(k => F32(laminate.setpoint_k(asked_k[k], @minutes[k])))
}

pub fn Lanes.minute(self, lane: Lane) -> Size {
  @minutes[lane].to_int() else panic("a lane's time is a whole number")
}

pub fn Lanes.set_alarm(edit self, lane: Lane, minute: Size, least_cure: F32) {
  @due_minute[lane] = F32(minute)
  @due_cure[lane] = least_cure
}

// Returns a bit for each lane that has reached its alarm's minute or cure, or has overheated.
pub simd fn Lanes.alarms(self, limit_k: F32) -> u32 {
  claim every k in 0..lane_count { @peak_k[k] < limit_k or has_bit32(result, k) }

  masks.bitmask_x32(k => {
    (@minutes[k] >= @due_minute[k]) | (@least_cure[k] >= @due_cure[k]) | (not @peak_k[k] < limit_k)
  })
}

// The number of words that `save` adds.
pub fn Lanes.saved_size(self) -> Size { 3 * @points.size + 1 }

spec fn Lanes.is_saved_as(self, lane: Lane, words: [u64]) -> Bool {
  words.size == 3 * @points.size + 1
    and identical(F32.from_bits(u32.wrap(words[3 * @points.size])), @peak_k[lane])
    and every i, rows in @points {
      identical(F64.from_bits(words[3 * i]), rows.kelvin[lane])
        and u32.wrap(words[3 * i + 1]) == rows.cure_bits[lane]
        and identical(F32.from_bits(u32.wrap(words[3 * i + 2])), rows.carry[lane])
    }
}

// Appends a lane's temperatures, cures, carries and peak, so that any lane can go on from them.
pub fn Lanes.save(self, lane: Lane, edit saved: List<u64>) {
  claim (old saved).is_prefix_of(saved) and @is_saved_as(lane, saved[old saved.size..])

  start = saved.size
  saved.grow_by(@saved_size(), 0)
  edit words = saved[start..]
  for i, rows in @points {
    words[3 * i] = rows.kelvin[lane].bits()
    words[3 * i + 1] = rows.cure_bits[lane]
    words[3 * i + 2] = rows.carry[lane].bits()
  }

  words[3 * @points.size] = @peak_k[lane].bits()
}

pub fn Lanes.restore(edit self, lane: Lane, words: [u64]) {
  require words.size == 3 * @points.size + 1
  claim @is_saved_as(lane, words)
  claim every other in 0..lane_count {
    every kept: List<u64> {
      if other != lane and (old self).is_saved_as(other, kept) { @is_saved_as(other, kept) }
    }
  }

  for i in 0..@points.size {
    @points[i].kelvin[lane] = F64.from_bits(words[3 * i])
    @points[i].cure_bits[lane] = u32.wrap(words[3 * i + 1])
    @points[i].carry[lane] = F32.from_bits(u32.wrap(words[3 * i + 2]))
  }

  @peak_k[lane] = F32.from_bits(u32.wrap(words[3 * @points.size]))
}

spec fn only_hardened(before: [PointRows], after: [PointRows]) -> Bool {
  after.size == before.size and every i in 0..before.size {
    every k in 0..lane_count {
      if F32.from_bits(before[i].cure_bits[k]) <= 1.0 {
        F32.from_bits(before[i].cure_bits[k]) <= F32.from_bits(after[i].cure_bits[k]) <= 1.0
      }
    }
  }
}

// A peak is at least this temperature, or else it isn't a number, which counts as overheating.
spec fn covers(peak_k: F32, kelvin: F64) -> Bool { not peak_k < F32(kelvin) }

spec fn covers_all(peak_k: Row, points: [PointRows]) -> Bool {
  every i in 0..points.size {
    every k in 0..lane_count { covers(peak_k[k], points[i].kelvin[k]) }
  }
}

spec fn never_fell(before: Row, after: Row) -> Bool {
  every k in 0..lane_count { before[k] <= after[k] or after[k].is_nan() }
}

pub const full_cure_bits = F32(1).bits()

// Steps the lanes that have a bit in `busy` through a minute. What the others hold is lost.
pub simd fn Lanes.advance_minute(edit self, laminate: Laminate, busy: u32) {
  require @points.size == laminate.points.size, @are_late.size == laminate.points.size
  claim only_hardened(old @points, @points)

  // A lane's peak misses no point after any step, and forgets none.
  claim @steps.size == laminate.steps_per_minute and identical(@steps.last(), @points)
  claim every points in @steps { covers_all(@peak_k, points) }
  claim never_fell(old @peak_k, @peak_k)
  claim every rows in @points {
    every k in 0..lane_count {
      if rows.kelvin[k].is_nan() { @peak_k[k].is_nan() }
    }
  }

  // Its least cure is that of its softest point.
  claim every k in 0..lane_count {
    if every rows in @points { rows.cure_bits[k] <= full_cure_bits } {
      (every rows in @points { @least_cure[k] <= F32.from_bits(rows.cure_bits[k]) })
        and any rows in @points { @least_cure[k] == F32.from_bits(rows.cure_bits[k]) }
    }
  }

  rates = Rates(laminate.reaction)
  from_k = @timetables_k()
  for k in 0..lane_count { @minutes[k] += 1.0 }
  to_k = @timetables_k()
  var peak_k = copy @peak_k

  for i, point in laminate.points {
    edit rows = @points[i]
    @are_late[i] = masks.bitmask_x32(k => rows.cure_bits[k] < late_cure_bits) & busy == 0
    if point.has_resin { rows.find_exponents(rates, @are_late[i]) }
  }

  @steps = proof_only([])
  for done in 0..laminate.steps_per_minute {
    // The peak takes in every step, and not just the minute's last.
    invariant every points in @steps { covers_all(peak_k, points) }

    if rates.can_overflow() { cap_exponents(edit @points) }
    elapsed = F64(done + 1) / F64(laminate.steps_per_minute)
    setpoint_k = wide_row(k => {
      laminate.setpoint_k(blend(from_k[k], to_k[k], elapsed), F64(@minutes[k] - 1.0) + elapsed)
    })

    is_last = done + 1 == laminate.steps_per_minute
    step(edit @points, edit peak_k, laminate, setpoint_k, rates, @are_late, is_last)
    @steps = proof_only(@steps + [@points])
  }

  @peak_k = with_nans(peak_k, @points)
  least = least_cure_bits(@points)
  @least_cure = row(k => F32.from_bits(least[k]))
}

// A point's cure after the next step.
spec fn PointRows.next_cure(self, lane: Lane) -> F32 {
  cure = F32.from_bits(@cure_bits[lane])
  owed = gain(@first_exponent[lane], @second_exponent[lane]) + @carry[lane]
  lower(higher(cure + owed, cure), 1.0)
}

pub spec fn PointRows.next_gain(self, lane: Lane) -> F32 {
  @next_cure(lane) - F32.from_bits(@cure_bits[lane])
}

// A point's temperature with the heat that its resin gives in the next step.
pub spec fn PointRows.warmed(self, point: Point, lane: Lane) -> F64 {
  if point.has_resin {
    F64(@next_gain(lane)).mul_add(point.full_cure_rise_k, @kelvin[lane])
  } else {
    @kelvin[lane]
  }
}

pub spec fn warmed_lane(laminate: Laminate, points: [PointRows], lane: Lane) -> [F64] {
  opaque

  claim result.size == min(points.size, laminate.points.size)
  claim every i in 0..result.size {
    identical(result[i], points[i].warmed(laminate.points[i], lane))
  }

  range_list(0, min(points.size, laminate.points.size))
    .map(i => points[i].warmed(laminate.points[i], lane))
}

// In this lane, one step with this setpoint leads from the first temperatures to the second.
pub spec fn is_step(
  laminate: Laminate,
  before: [PointRows],
  after: [PointRows],
  lane: Lane,
  setpoint_k: F64,
) -> Bool {
  after.size == before.size and every i in 0..after.size {
    identical(
      after[i].kelvin[lane],
      flowed(laminate, warmed_lane(laminate, before, lane), setpoint_k, i),
    )
  }
}

// Each sweep has to wait for one point before it can blend the next. So the reaction's work is
// split between the two sweeps, to fill those waits: the one up finds the next step's exponents,
// and the one down raises them.
inline fn step(
  edit points: [PointRows],
  edit peak_k: Row,
  laminate: Laminate,
  setpoint_k: WideRow,
  rates: Rates,
  are_late: [Bool],
  is_last: Bool,
) {
  require points.size == laminate.points.size, are_late.size == laminate.points.size
  claim only_hardened(old points, points)
  claim covers_all(peak_k, points) and never_fell(old peak_k, peak_k)
  claim every k in 0..lane_count { is_step(laminate, old points, points, k, setpoint_k[k]) }

  var swept_k = [F64(laminate.room_k); lane_count]
  for i, point in reverse laminate.points {
    invariant only_hardened(old points, points)
    invariant every k in 0..lane_count {
      identical(swept_k[k], swept_down(laminate, warmed_lane(laminate, old points, k), i))
    }

    invariant every k in 0..lane_count {
      every j in i..points.size {
        identical(
          points[j].kelvin[k],
          swept_down(laminate, warmed_lane(laminate, old points, k), j),
        )
      }
    }

    points[i].sweep_down(point, edit swept_k)
  }

  for k in 0..lane_count { swept_k[k] = laminate.thermostat(swept_k[k], setpoint_k[k]) }

  // The mold's own point blends with itself, which leaves it as it is.
  points[0].kelvin = swept_k
  spec halfway = points
  for i, point in laminate.points {
    invariant every k in 0..lane_count {
      identical(
        swept_k[k],
        flowed(laminate, warmed_lane(laminate, old points, k), setpoint_k[k], i - 1),
      )
    }

    invariant every k in 0..lane_count {
      every j in 0..i {
        identical(
          points[j].kelvin[k],
          flowed(laminate, warmed_lane(laminate, old points, k), setpoint_k[k], j),
        )
      }
    }

    invariant every j in i..points.size { identical(points[j], halfway[j]) }

    edit rows = points[i]
    rows.sweep_up(point.share_from_below, edit swept_k, edit peak_k)
    if point.has_resin and not is_last { rows.find_exponents(rates, are_late[i]) }
  }
}

// A temperature that isn't a number stays that way, so it's enough to look once a minute.
inline fn with_nans(peak_k: Row, points: [PointRows]) -> Row {
  claim never_fell(peak_k, result)
  claim every rows in points {
    every k in 0..lane_count {
      if rows.kelvin[k].is_nan() { result[k].is_nan() }
    }
  }

  var marked_k = copy peak_k
  for rows in points {
    marked_k = row(k => if rows.kelvin[k].is_nan() { F32.nan() } else { marked_k[k] })
  }

  marked_k
}

// Floats that aren't negative are in the same order as their bits.
inline fn least_cure_bits(points: [PointRows]) -> [u32; lane_count] {
  claim every k in 0..lane_count {
    (every rows in points { result[k] <= rows.cure_bits[k] })
      and (result[k] == full_cure_bits or any rows in points { result[k] == rows.cure_bits[k] })
  }

  var least = [full_cure_bits; lane_count]
  for rows in points {
    for k in 0..lane_count { least[k] = min(least[k], rows.cure_bits[k]) }
  }

  least
}

inline fn PointRows.find_exponents(edit self, rates: Rates, is_late: Bool) {
  claim identical(@kelvin, old @kelvin) and @cure_bits == old @cure_bits

  // The test is made once for the row, and not in each lane.
  if is_late { @fill_exponents(rates, true) } else { @fill_exponents(rates, false) }
}

inline fn PointRows.fill_exponents(edit self, rates: Rates, is_late: Bool) {
  for k in 0..lane_count {
    (first, second) = rates.exponents(@cure_bits[k], F32(@kelvin[k]), is_late)
    @first_exponent[k] = first
    @second_exponent[k] = second
  }
}

fn cap_exponents(edit points: [PointRows]) {
  for edit rows in points {
    for edit exponent in rows.first_exponent { exponent = min(exponent, 0.0) }
    for edit exponent in rows.second_exponent { exponent = min(exponent, 0.0) }
  }
}

inline fn PointRows.sweep_down(edit self, point: Point, edit above_k: WideRow) {
  claim only_hardened([old self], [self]) and identical(@kelvin, above_k)
  claim every k in 0..lane_count {
    identical(
      above_k[k],
      blend((old self).warmed(point, k), (old above_k)[k], point.share_from_above),
    )
  }

  Point { has_resin, full_cure_rise_k, share_from_above, .. } = point
  var warmed_k = copy @kelvin
  if has_resin {
    for k in 0..lane_count {
      cure = F32.from_bits(@cure_bits[k])
      owed = gain(@first_exponent[k], @second_exponent[k]) + @carry[k]
      advanced = cure + owed
      hardened = lower(higher(advanced, cure), 1.0)
      @cure_bits[k] = hardened.bits()
      @carry[k] = owed - (advanced - cure)
      warmed_k[k] = F64(hardened - cure).mul_add(full_cure_rise_k, warmed_k[k])
    }
  }

  for k in 0..lane_count {
    above_k[k] = blend(warmed_k[k], above_k[k], share_from_above)
  }

  @kelvin = above_k
}

inline fn PointRows.sweep_up(edit self, share: F64, edit below_k: WideRow, edit peak_k: Row) {
  claim identical(@kelvin, below_k) and @cure_bits == old @cure_bits
  claim every k in 0..lane_count {
    identical(below_k[k], blend((old @kelvin)[k], (old below_k)[k], share))
  }

  claim every k in 0..lane_count { covers(peak_k[k], @kelvin[k]) }
  claim never_fell(old peak_k, peak_k)

  for k in 0..lane_count {
    below_k[k] = blend(@kelvin[k], below_k[k], share)

    // This way round, a peak that isn't a number stays that way.
    peak_k[k] = higher(F32(below_k[k]), peak_k[k])
  }

  @kelvin = below_k
}
