// The fast simulation, in which each SIMD lane follows a schedule of its own.
//
// Schedules that begin alike are simulated as one until they part. The lane's state is then saved,
// and each way on waits for a free lane. If a lane overheats, so does every schedule that had yet
// to part from it.
import masks
import ./batch { Batch, Failure }
import ./family { Branch, Family, Node }
import ./laminate { Laminate }
import ./lanes { Lane, Lanes, lane_count }
import ./verdict { Limits, Pass, Trial }

// A schedule that's being followed, and those that have yet to part from it.
type Run {
  node: Node,
  followers: List<Node>,  // The hotter ramps of its chain, hottest first.
  branch: Branch?,        // The next moment in its hold that a live schedule parts from it.
  cured_after: Size?,
}

type Waiting { run: Run, minute: Size, saved_at: Size }

// A walk through a batch's live schedules, with one time step. It goes depth first, so that few
// states are saved at a time.
type Walk {
  family: read Family,
  laminate: read Laminate,
  limits: Limits,
  batch: Batch,
  lanes: Lanes,
  runs: List<Run?>,
  idle: u32 = u32.max_value(),  // A bit for each lane that has no run.
  waiting: List<Waiting> = [],
  saved: List<u32> = [],
  chains: List<List<Node>> = [],  // Scratch space for `split`.
}

// Judges a batch of the family's schedules. Only those that pass need the halved step.
pub fn judge(trial: Trial, family: Family, take batch: Batch) -> Batch {
  survivors = walk(trial.full_step, trial.limits, family, batch)
  walk(trial.half_step, trial.limits, family, survivors)
}

fn walk(laminate: Laminate, limits: Limits, family: Family, take batch: Batch) -> Batch {
  runs = List<Run?>.filled(lane_count, none)
  var walk = Walk { family, laminate, limits, batch, lanes: Lanes(laminate), runs }
  walk.split(family.root(limits.max_minutes), walk.save(0), none)
  while walk.fill_lanes() {
    walk.lanes.advance_minute(laminate)
    each_lane(walk.lanes.alarms(limits.limit_k) & ~walk.idle, lane => walk.attend(lane))
  }

  take walk.batch
}

inline fn each_lane(mask: u32, visit: fn(Lane)) {
  var left = u64(mask)
  while left != 0 {
    visit(masks.first_set_bit(left))
    left = masks.clear_first_set_bit(left)
  }
}

// Returns where the lane's state was saved.
fn Walk.save(edit self, lane: Lane) -> Size {
  saved_at = @saved.size
  @lanes.save(lane, edit @saved)
  saved_at
}

// Gives idle lanes the runs that have waited least, and says whether any lane has one.
fn Walk.fill_lanes(edit self) -> Bool {
  size = @lanes.saved_size()
  while @idle != 0 {
    Waiting { run, minute, saved_at } = @waiting.pop() else break
    lane = @idle.trailing_zeros()
    @lanes.restore(lane, @saved[saved_at..saved_at + size])
    @lanes.follow(lane, run.node.ramp, minute)
    @resume(lane, run, minute)
    @saved.truncate(if @waiting.last() is some(next) { next.saved_at + size } else { 0 })
  }

  @idle != u32.max_value()
}

// Has a lane go on with a run until the next thing that could happen to it.
fn Walk.resume(edit self, lane: Lane, take run: Run, minute: Size) {
  due_minute = if minute < run.node.ramp.end_minute {
    run.node.ramp.end_minute
  } else {
    run.branch?.minute else @limits.max_minutes
  }

  due_cure = if run.cured_after is none { @limits.min_cure } else { F32.infinity() }
  @lanes.set_alarm(lane, due_minute, due_cure)
  @runs[lane] = run
  @idle &= ~(u32(1) << lane)
}

fn Walk.release(edit self, lane: Lane) -> Run {
  @idle |= u32(1) << lane
  @runs[lane].take() else panic("a lane that isn't idle has a run")
}

// Deals with a lane whose alarm has rung.
fn Walk.attend(edit self, lane: Lane) {
  var run = @release(lane)
  if not @lanes.peak_k[lane] < @limits.limit_k { return @fail_all(run, :overheats) }

  minute = @lanes.minute(lane)
  if run.cured_after is none and @lanes.least_cure[lane] >= @limits.min_cure {
    run.cured_after = minute
  }

  node = run.node
  if minute == node.ramp.end_minute and not run.followers.is_empty() {
    @start_chain(replace(edit run.followers, []), minute, @save(lane), run.cured_after)
  }

  if run.branch is some(branch) and branch.minute == minute {
    saved_at = @save(lane)
    run.branch = @next_branch(node, @family.rank_after(node, branch))
    cured_after = run.cured_after
    if run.branch is not none or @is_alive(node) {
      @waiting.push(Waiting { run, minute, saved_at })
    }

    return @split(branch, saved_at, cured_after)
  }

  if minute < @limits.max_minutes { return @resume(lane, run, minute) }
  cured_after = run.cured_after else return @fail_all(run, :stays_soft)
  pass = Pass { minutes: max(cured_after, node.ramp.end_minute), peak_k: @lanes.peak_k[lane] }
  @batch.record(node.rank, pass)
}

fn Walk.is_alive(self, node: Node) -> Bool {
  @batch.first_alive(node.rank, node.rank + 1) is not none
}

fn Walk.next_branch(self, node: Node, from_rank: Size) -> Branch? {
  @family.branch_to(node, try @batch.first_alive(from_rank, node.end_rank))
}

// Queues the live schedules that start a ramp at this branch, as one run for each chain.
fn Walk.split(edit self, branch: Branch, saved_at: Size, cured_after: Size?) {
  chain_count = @family.chain_count(branch)
  @chains.grow_to(chain_count, [])
  @family.each_node(branch, (node, chain) => {
    if @batch.first_alive(node.rank, node.end_rank) is not none { @chains[chain].push(node) }
  })

  for chain in 0..chain_count {
    @start_chain(replace(edit @chains[chain], []), branch.minute, saved_at, cured_after)
  }
}

// Queues a run for the last of these nodes, with the others as its followers.
fn Walk.start_chain(
  edit self,
  take nodes: List<Node>,
  minute: Size,
  saved_at: Size,
  cured_after: Size?,
) {
  node = nodes.pop() else return
  run = Run { node, followers: nodes, branch: @next_branch(node, node.rank + 1), cured_after }
  @waiting.push(Waiting { run, minute, saved_at })
}

fn Walk.fail_all(edit self, run: Run, failure: Failure) {
  @batch.fail_all(run.node.rank, run.node.rank + 1, failure)
  if run.branch is some(branch) {
    @batch.fail_all(branch.first_rank, run.node.end_rank, failure)
  }

  for node in run.followers { @batch.fail_all(node.rank, node.end_rank, failure) }
}
