// The schedules that the search tries on one heater, as a tree that's never built.
//
// A schedule's rank is its position in the order of `Candidates`, where it comes just before
// all the schedules that extend it. So those have a range of ranks, and a table of counts gives any
// such range without visiting it. The schedules that begin with a wait come last.
import ./job { Celsius, Heater, Job, Minutes }
import ./laminate { to_kelvin }
import ./schedule { Ramp, Schedule, climbing_takes_time, hold_temperatures }

// One way to ramp up from a level. Of two moves in the same chain, the hotter one has exactly the
// other's setpoints until that one ends, so that much only has to be simulated once.
type Move { to_level: Size, to_c: Celsius, slowdown: Size, minutes: Size, chain: Size }

// A temperature that a schedule can hold.
type Level {
  celsius: Celsius,
  moves: List<Move>,
  chain_count: Size,
  most_minutes_left: Size,

  // By the ramps left, less one, and then by the minutes left, how many ways there are to go on
  // from here, either at once or after more hold steps.
  counts: List<List<Size>>,
}

// The levels are hottest first, and the last is the room's.
pub type Family {
  pub readonly heater: Heater,
  levels: List<Level>,
  max_minutes: Minutes,
  hold_step: Minutes,
  max_holds: Size,
  pub readonly size: Size = 0,
}
  claim every level in @levels {
    every move in level.moves { can_make(@heater, level.celsius, move) }
  }

spec fn can_make(heater: Heater, from_c: Int, move: Move) -> Bool {
  from_c < move.to_c <= heater.max_c
    and 60 * (move.to_c - from_c) <= heater.max_ramp_c_per_hour * move.minutes
}

// A moment in a hold, at which any move that fits may start.
pub data Branch { level: u16, holds_done: u16, minute: u32, first_rank: Size }

// A schedule, with its last ramp. The schedules that extend it have the ranks up to `end_rank`.
// Hundreds of these are queued in each walk, so the fields are narrow.
//
// One node is the wait. Its ramp stays at room temperature and ends at minute 0, and it's no
// schedule itself, so all of its ranks are those of the schedules that extend it.
pub type Node {
  pub readonly rank: Size,
  pub readonly end_rank: Size,
  pub readonly start_minute: u32,
  pub readonly end_minute: u32,
  pub readonly from_c: i16,
  pub readonly to_c: i16,
  pub readonly hold_count: u16,
  level: u16,
  heater: ProofOnly<Heater>,
}
  // No ramp that the fast search tries goes hotter or climbs faster than its heater can.
  claim @to_c <= @heater.max_c and if @end_minute == 0 { @from_c == @to_c } else { @from_c < @to_c }
  claim 60 * (@to_c - @from_c) <= @heater.max_ramp_c_per_hour * (@end_minute - @start_minute)

// The node's own rank, if it has one, is the only one before this.
pub inline fn Node.first_extension(self) -> Size {
  if @end_minute == 0 { @rank } else { @rank + 1 }
}

pub inline fn Node.ramp(self) -> Ramp {
  Ramp { from_c: @from_c, to_c: @to_c, start_minute: @start_minute, end_minute: @end_minute }
}

pub data TooManySchedules {}

pub fn Family.new(job: Job, heater: Heater) -> Family {
  claim if succeeds { identical(result.heater, heater) }

  search = job.search
  at_start = Schedule(heater, job.room_c)
  temperatures = hold_temperatures(job, at_start)
  var levels = List<Level>()
  for i, celsius in temperatures {
    soonest = at_start.then(0, celsius, 1).last_hold_start() + search.hold_step_minutes
    minutes_left = if search.max_holds > 1 { max(search.max_minutes - soonest, 0) } else { 0 }
    levels.push(
      Level(Schedule(heater, celsius), temperatures[..i], search.ramp_speeds, minutes_left)
    )
  }

  levels.push(Level(at_start, temperatures, search.ramp_speeds, search.max_minutes))

  // Each hold but the last takes a step or more, and the ramp after it a minute or more.
  most_in_time = 1 + search.max_minutes / (search.hold_step_minutes + 1)
  max_holds = min(min(search.max_holds, levels.size), most_in_time)
  var family = Family {
    heater,
    levels,
    max_minutes: search.max_minutes,
    hold_step: search.hold_step_minutes,
    max_holds,
  }

  // A level's counts need those of the hotter ones, of which there are `level`.
  for level in 0..=temperatures.size {
    for ramps_left in 1..=min(max_holds - 1, level) { family.add_counts(level, ramps_left) }
  }

  for move in copy family.levels[temperatures.size].moves {
    family.size = add(family.size, family.size_of(move, search.max_minutes, max_holds))
  }

  family.size = add(family.size, family.count_with_wait())
  family
}

fn Level.new(start: Schedule, hotter: [Celsius], ramp_speeds: Size, minutes_left: Size) -> Level {
  claim every move in result.moves { can_make(start.heater, result.celsius, move) }

  var moves = List<Move>()
  for to_level, to_c in hotter {
    for slowdown in 1..=ramp_speeds {
      minutes = start.then(0, to_c, slowdown).last_hold_start()
      if minutes > minutes_left { break }
      moves.push(Move { to_level, to_c, slowdown, minutes, chain: 0 })
    }
  }

  (chains, chain_count) = find_chains(moves.map(move => start.then(0, move.to_c, move.slowdown)))
  for i, edit move in moves { move.chain = chains[i] }

  Level {
    celsius: start.last_hold_c(),
    moves,
    chain_count,
    most_minutes_left: minutes_left,
    counts: [],
  }
}

// Given ramps with the hottest first, returns each one's chain, and the number of chains.
fn find_chains(ramps: [Schedule]) -> (List<Size>, Size) {
  claim result.0.size == ramps.size and every chain in result.0 { chain < result.1 }

  // Two ramps only share a chain if one simulation is right for both.
  claim every j in 0..ramps.size {
    every i in 0..j {
      if result.0[i] == result.0[j] { begins_alike(ramps[j], ramps[i]) }
    }
  }

  // Each chain's longest ramp so far, and the chains that have each setpoint after one minute.
  var longest = List<Size>(), by_first_minute = Map<u32, List<Size>>()
  var chains = List<Size>.filled(ramps.size, 0)
  for next, ramp in reverse ramps {
    invariant every chain, i in longest { next <= i < ramps.size and chains[i] == chain }
    invariant every j in next..ramps.size { longest.get(chains[j]) is some(i) and i <= j }
    invariant every j in next..ramps.size {
      every i in next..j {
        if chains[i] == chains[j] { begins_alike(ramps[j], ramps[i]) }
      }
    }

    edit alike = by_first_minute.get_or_insert(setpoint_bits(ramp, 1), [])
    if alike.first_where(chain => continues(ramps[longest[chain]], ramp)) is some(chain) {
      chains[next] = chain
      longest[chain] = next
    } else {
      chains[next] = longest.size
      alike.push(longest.size)
      longest.push(next)
    }
  }

  (chains, longest.size)
}

fn setpoint_bits(schedule: Schedule, minute: Size) -> u32 {
  to_kelvin(schedule.setpoint_c(minute)).bits()
}

// The longer schedule is hotter, and has exactly the other's setpoints until that one's ramps end.
spec fn begins_alike(shorter: Schedule, longer: Schedule) -> Bool {
  shorter.last_hold_c() < longer.last_hold_c()
    and shorter.last_hold_start() < longer.last_hold_start()
    and every minute in 1..shorter.last_hold_start() + 1 {
      setpoint_bits(shorter, minute) == setpoint_bits(longer, minute)
    }
}

// Ramps of the same slope can still round differently, so every minute is compared.
fn continues(shorter: Schedule, longer: Schedule) -> Bool {
  claim result == begins_alike(shorter, longer)

  for minute in 1..=shorter.last_hold_start() {
    if setpoint_bits(shorter, minute) != setpoint_bits(longer, minute) { return false }
  }

  shorter.last_hold_c() < longer.last_hold_c()
    and shorter.last_hold_start() < longer.last_hold_start()
}

fn Family.add_counts(edit self, level: Size, ramps_left: Size) {
  var counts = List<Size>.filled(@levels[level].most_minutes_left + 1, 0)
  for move in @levels[level].moves {
    for minutes_left in move.minutes..counts.size {
      counts[minutes_left] = add(counts[minutes_left], @size_of(move, minutes_left, ramps_left))
    }
  }

  for minutes_left in @hold_step..counts.size {
    counts[minutes_left] = add(counts[minutes_left], counts[minutes_left - @hold_step])
  }

  @levels[level].counts.push(counts)
}

// A search of 2^55 schedules would take centuries.
inline fn add(count: Size, more: Size) -> Size {
  if count + more >= 1 << 55 { fail TooManySchedules {} }
  count + more
}

fn Family.count_from(self, level: Size, minutes_left: Int, ramps_left: Int) -> Size {
  // Each ramp goes up a level or more, so any others that are left can't be used.
  usable = min(ramps_left, level)
  if usable <= 0 or minutes_left <= 0 { return 0 }
  @levels[level].counts[usable - 1][minutes_left]
}

// Counts the schedules that make this move, if it fits.
inline fn Family.size_of(self, move: Move, minutes_left: Int, ramps_left: Int) -> Size {
  if move.minutes > minutes_left { return 0 }
  1 + @count_from(move.to_level, minutes_left - move.minutes - @hold_step, ramps_left - 1)
}

fn Family.count_with_wait(self) -> Size {
  @count_from(@levels.size - 1, @max_minutes - @hold_step, @max_holds - 1)
}

// Where every schedule with no wait starts.
pub fn Family.root(self) -> Branch {
  Branch { level: u16(@levels.size - 1), holds_done: 0, minute: 0, first_rank: 0 }
}

// The node that all the other schedules extend, or none if no ramp could follow it.
pub fn Family.wait(self) -> Node? {
  level = @root().level
  if @levels[level].moves.is_empty() { return none }

  room_c = i16(@levels[level].celsius)
  Node {
    rank: @size - @count_with_wait(),
    end_rank: @size,
    start_minute: 0,
    end_minute: 0,
    from_c: room_c,
    to_c: room_c,
    level,
    hold_count: 1,
    heater: proof_only(@heater),
  }
}

pub fn Family.chain_count(self, branch: Branch) -> Size { @levels[branch.level].chain_count }

// Visits the schedules whose last ramp starts at this branch, hottest first, with their chains.
pub inline fn Family.each_node(self, branch: Branch, visit: fn(Node, Size)) {
  var rank = branch.first_rank
  for move in @levels[branch.level].moves {
    size = @size_of(move, @max_minutes - branch.minute, @max_holds - branch.holds_done)
    if size > 0 { visit(@node(branch, move, rank, size), move.chain) }
    rank += size
  }
}

inline fn Family.node(self, branch: Branch, move: Move, rank: Size, size: Size) -> Node {
  proved require @levels.get(branch.level) is some(level) and can_make(@heater, level.celsius, move)
  claim identical(result.heater, @heater)

  Node {
    rank,
    end_rank: rank + size,
    start_minute: branch.minute,
    end_minute: u32(branch.minute + move.minutes),
    from_c: i16(@levels[branch.level].celsius),
    to_c: i16(move.to_c),
    level: u16(move.to_level),
    hold_count: branch.holds_done + 1,
    heater: proof_only(@heater),
  }
}

// Returns the branch in a node's hold that leads to this rank.
pub fn Family.branch_to(self, node: Node, rank: Size) -> Branch {
  require node.first_extension() <= rank < node.end_rank

  // The ways to go on after each hold step are the last of the node's ranks.
  ramps_left = @max_holds - node.hold_count
  var minute = node.end_minute + @hold_step, first_rank = node.first_extension()
  loop {
    later = @count_from(node.level, @max_minutes - minute - @hold_step, ramps_left)
    if rank < node.end_rank - later { break }
    first_rank = node.end_rank - later
    minute += @hold_step
  }

  Branch { level: node.level, holds_done: node.hold_count, minute: u32(minute), first_rank }
}

// This schedule is for the family's heater, ends in time, and holds no higher than its top level.
spec fn Family.has_room_for(self, schedule: Schedule) -> Bool {
  identical(schedule.heater, @heater)
    and schedule.last_hold_start() <= @max_minutes
    and @levels.first() is some(top)
    and schedule.last_hold_c() <= top.celsius
}

// Returns a temperature that's not passed by a node, or by what parts from it at this minute or
// later.
pub inline fn Family.hottest_c(self, node: Node, minute: Size) -> Int {
  claim if node.end_rank != node.first_extension() {
    every schedule: Schedule {
      every ramp in schedule.ramps {
        if @has_room_for(schedule) and ramp.from_c == node.to_c and ramp.start_minute >= minute {
          schedule.last_hold_c() <= result
        }
      }
    }
  }

  prove every schedule: Schedule {
    every i, ramp in schedule.ramps {
      60 * (schedule.last_hold_c() - ramp.from_c)
        <= schedule.heater.max_ramp_c_per_hour * (schedule.last_hold_start() - ramp.start_minute)
    }
  } by {
    climbing_takes_time(schedule, i, schedule.ramps.size - 1)
  }

  if node.end_rank == node.first_extension() { return node.to_c }
  min(@levels[0].celsius, node.to_c + (@max_minutes - minute) * @heater.max_ramp_c_per_hour / 60)
}

// Returns the first rank after those that a branch in this node's hold leads to.
pub fn Family.rank_after(self, node: Node, branch: Branch) -> Size {
  ramps_left = @max_holds - node.hold_count
  node.end_rank - @count_from(node.level, @max_minutes - branch.minute - @hold_step, ramps_left)
}

// Visits each ramp of the schedule with this rank, along with its slowdown.
pub inline fn Family.each_ramp(self, rank: Size, visit: fn(Ramp, Size)) {
  var branch = @root()
  if @wait() is some(wait) and rank >= wait.rank { branch = @branch_to(wait, rank) }
  loop {
    (node, slowdown) = @node_toward(branch, rank)
    visit(node.ramp(), slowdown)
    if node.rank == rank { return }
    branch = @branch_to(node, rank)
  }
}

fn Family.node_toward(self, branch: Branch, rank: Size) -> (Node, Size) {
  var first = branch.first_rank
  for move in @levels[branch.level].moves {
    size = @size_of(move, @max_minutes - branch.minute, @max_holds - branch.holds_done)
    if rank < first + size { return (@node(branch, move, first, size), move.slowdown) }
    first += size
  }

  panic("the rank is beyond this branch")
}

pub fn Family.schedule(self, rank: Size) -> Schedule {
  var schedule = Schedule(@heater, @levels[@root().level].celsius)
  @each_ramp(rank, (ramp, slowdown) => {
    hold_minutes = ramp.start_minute - schedule.last_hold_start()
    schedule = (copy schedule).then(hold_minutes, ramp.to_c, slowdown)
  })

  schedule
}

// To a proof, this is none if `schedule` doesn't return.
pub fn Family.find(self, rank: Size) -> Schedule? { @schedule(rank) }
