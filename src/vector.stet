// The fast simulation, in which each SIMD lane follows a schedule of its own.
//
// Schedules that begin alike are simulated as one until they part. The lane's state is then saved,
// and each way on waits for a free lane. If a lane overheats, so does every schedule that had yet
// to part from it.
part proofs/vector

import masks
import ./batch { Batch, Failure }
import ./bounds { Bounds }
import ./family { Branch, Family, Node }
import ./forecast { Aim, Forecaster }
import ./job { Job, Setup, Zone }
import ./laminate { Laminate, to_kelvin }
import ./lanes { Lane, Lanes, Row, lane_count }
import ./plain
import ./verdict { Limits, Outcome, Pass, Trial, trials_of }

// What's known about every schedule of a run.
data Known { cured_after: Size? = none, is_peak_final: Bool = false }

// A schedule that's being followed, and those that have yet to part from it.
type Run {
  node: Node,
  followers: List<Node>,  // The hotter ramps of its chain, hottest first.
  branch: Branch?,        // The next moment in its hold that a live schedule parts from it.
  known: Known,
}

type Waiting { run: Run, minute: Size, saved_at: Size }

// What the lanes need to simulate a zone with one time step, and to stop early.
type StepModel { laminate: Laminate, forecaster: Forecaster }

// A Trial, which is a zone in nominal or in one variant, with a forecaster for each time step.
type FastTrial { full_step: StepModel, half_step: StepModel }

// All that the batches of a zone share.
pub type Simulator {
  pub readonly limits: Limits,
  pub readonly family: Frozen<Family>,
  fast_trials: List<FastTrial>,  // Nominal's, and then each variant's.
}

pub fn Simulator.new(job: Job, zone: Zone) -> Simulator {
  claim if succeeds { identical(result.family.heater, zone.heater) }

  // Its trials are those that `trials_of` gives the plain version.
  claim if succeeds {
    result.trials().size == 1 + job.variants.size
      and every i, variant in job.nominal_and_variants() {
        identical(result.trials()[i], Trial(Setup(job, zone, variant)))
      }
  }

  claim if succeeds and trials_of(job, zone) returns trials { identical(result.trials(), trials) }

  variants = job.nominal_and_variants()
  Simulator {
    limits: Limits(job),
    family: Frozen.of(Family(job, zone.heater)),
    fast_trials: List.filled_by(variants.size, i => FastTrial(Setup(job, zone, variants[i]))),
  }
}

fn FastTrial.new(setup: Setup) -> FastTrial {
  claim identical(result.plain_trial(Limits(setup.job)), Trial(setup))

  Trial { limits, full_step, half_step } = Trial(setup)
  FastTrial {
    full_step: StepModel(setup, limits, full_step),
    half_step: StepModel(setup, limits, half_step),
  }
}

fn StepModel.new(setup: Setup, limits: Limits, take laminate: Laminate) -> StepModel {
  StepModel { forecaster: Forecaster(setup, laminate, limits), laminate }
}

pub fn Simulator.trial_count(self) -> Size { @fast_trials.size }

// Judges a batch of the family's schedules. Only those that still pass go on to the next variant.
//
// If the aim's last minute is before max_minutes, the counts of how schedules failed mean nothing.
pub fn Simulator.judge(self, aim: Aim, take batch: Batch) -> Batch {
  claim every i in 0..@fast_trials.size {
    any Simulator.judge_in_trial(_, index, _, _) returned _ { index == i }
  }

  var judged = batch
  for index in 0..@fast_trials.size { judged = @judge_in_trial(index, aim, judged) }

  judged
}

// Nominal's index is 0. This is apart from `judge`, whose callers are far slower to prove with it
// there.
fn Simulator.judge_in_trial(self, index: Size, aim: Aim, take batch: Batch) -> Batch {
  claim any Simulator.walk_both_steps(_, trial, _, _) returned _ {
    identical(trial, @fast_trials[index])
  }

  earlier = if index > 0 { batch.start_variant() } else { List<u32>() }
  var judged = @walk_both_steps(@fast_trials[index], aim, batch)
  judged.finish_variant(earlier)
  judged
}

// Only the schedules that pass need the halved step.
fn Simulator.walk_both_steps(self, trial: FastTrial, aim: Aim, take batch: Batch) -> Batch {
  claim any Simulator.walk(_, model, _, _) returned _ { identical(model, trial.full_step) }
  claim any Simulator.walk(_, model, _, _) returned judged {
    identical(model, trial.half_step) and identical(judged, result)
  }

  @walk(trial.half_step, aim, @walk(trial.full_step, aim, batch))
}

// A walk through a batch's live schedules, with one time step. It goes depth first, so that few
// states are saved at a time.
type Walk {
  family: read Family,
  laminate: read Laminate,
  limits: Limits,
  aim: Aim,
  batch: Batch,
  lanes: Lanes,
  forecaster: read Forecaster,
  bounds: Bounds,
  runs: List<Run?>,
  hottest_k: Row = [0.0; lane_count],  // The highest setpoint of any schedule in each lane's run.
  idle: u32 = u32.max_value(),         // A bit for each lane that has no run.
  waiting: List<Waiting> = [],
  saved: List<u64> = [],
  chains: List<List<Node>> = [],  // Scratch space for `split`.
}

fn Simulator.walk(self, model: StepModel, aim: Aim, take batch: Batch) -> Batch {
  claim Batch.finish_step called

  // A lane only follows a node's ramp, which is within its heater's limits.
  claim before Lanes.follow(_, _, ramp, _) { last Node.ramp returned given and given == ramp }

  forecast_minutes = minutes_between_forecasts(aim, model.laminate)
  var walk = @start_walk(model, aim, batch), minutes = 0
  while walk.fill_lanes() {
    walk.advance_minute()
    minutes += 1
    if minutes % forecast_minutes == 0 { walk.forecast() }
  }

  walk.batch.finish_step()
  take walk.batch
}

fn Simulator.start_walk(self, model: StepModel, aim: Aim, take batch: Batch) -> Walk {
  var walk = Walk {
    family: @family.value,
    laminate: model.laminate,
    limits: @limits,
    aim,
    batch,
    lanes: Lanes(model.laminate),
    forecaster: model.forecaster,
    bounds: Bounds(model.forecaster.balance),
    runs: List.filled(lane_count, none),
  }

  saved_at = walk.save(0)
  walk.split(@family.root(), saved_at, Known {})
  if @family.wait() is some(wait) and walk.next_branch(wait, wait.rank) is some(branch) {
    run = Run { node: wait, followers: [], branch, known: Known {} }
    walk.waiting.push(Waiting { run, minute: 0, saved_at })
  }

  walk
}

inline fn Walk.advance_minute(edit self) {
  @lanes.advance_minute(@laminate, ~@idle)
  each_lane(@lanes.alarms(@limits.limit_k) & ~@idle, lane => @attend(lane))
}

// A forecast costs as much as two or three steps, and each minute until the next one keeps some
// lane running for nothing. This balances the two. Lanes run for longer when they're being listed.
fn minutes_between_forecasts(aim: Aim, laminate: Laminate) -> Size {
  ((if aim.is_listing { 800 } else { 200 }) / laminate.steps_per_minute).isqrt()
}

inline fn each_lane(mask: u32, visit: fn(Lane)) {
  var left = u64(mask)
  while left != 0 {
    visit(masks.first_set_bit(left))
    left = masks.clear_first_set_bit(left)
  }
}

// Returns where the lane's state was saved.
fn Walk.save(edit self, lane: Lane) -> Size {
  saved_at = @saved.size
  @lanes.save(lane, edit @saved)
  saved_at
}

// Gives idle lanes the runs that have waited least, and says whether any lane has one.
fn Walk.fill_lanes(edit self) -> Bool {
  size = @lanes.saved_size()
  while @idle != 0 {
    Waiting { run, minute, saved_at } = @waiting.pop() else break
    lane = @idle.trailing_zeros()
    @lanes.restore(lane, @saved[saved_at..saved_at + size])
    @lanes.follow(lane, run.node.ramp(), minute)
    @resume(lane, run, minute)
    @saved.truncate(if @waiting.last() is some(next) { next.saved_at + size } else { 0 })
  }

  @idle != u32.max_value()
}

// Has a lane go on with a run until the next thing that could happen to it.
fn Walk.resume(edit self, lane: Lane, take run: Run, minute: Size) {
  due_minute = if minute < run.node.end_minute {
    run.node.end_minute
  } else if run.branch is some(branch) {
    branch.minute
  } else if run.known.cured_after is none {
    @aim.last_minute
  } else {
    @limits.max_minutes
  }

  due_cure = if run.known.cured_after is none { @limits.min_cure } else { F32.infinity() }
  @lanes.set_alarm(lane, due_minute, due_cure)

  var hottest_c = @family.hottest_c(run.node, run.branch?.minute else @limits.max_minutes)
  for node in run.followers {
    hottest_c = max(hottest_c, @family.hottest_c(node, node.end_minute))
  }

  @hottest_k[lane] = to_kelvin(F32(hottest_c))
  @runs[lane] = run
  @idle &= ~(u32(1) << lane)
}

fn Walk.release(edit self, lane: Lane) -> Run {
  @idle |= u32(1) << lane
  @runs[lane].take() else panic("a lane that isn't idle has a run")
}

// A lane's peak is under the limit and can rise no more, and its softest point has cured enough.
spec fn Walk.has_passed(self, lane: Lane) -> Bool {
  @runs.get(lane) is some(some(run))
    and @lanes.peak_k[lane] < @limits.limit_k
    and (run.known.is_peak_final or @lanes.minutes[lane] >= F32(@limits.max_minutes))
    and (run.known.cured_after is not none or @lanes.least_cure[lane] >= @limits.min_cure)
}

// Deals with a lane whose alarm has rung.
fn Walk.attend(edit self, lane: Lane) {
  claim before Batch.record(_, _, _, pass) {
    (old self).has_passed(lane) and identical(pass.peak_k, (old self).lanes.peak_k[lane])
  }

  claim before Batch.pass_all(_, _, _, _) { (old self).has_passed(lane) }

  var run = @release(lane)
  if not @lanes.peak_k[lane] < @limits.limit_k { return @fail_all(run, :overheats) }

  minute = @lanes.minute(lane)
  if run.known.cured_after is none and @lanes.least_cure[lane] >= @limits.min_cure {
    run.known.cured_after = minute
  }

  Run { node, known, .. } = run
  if minute == node.end_minute and not run.followers.is_empty() {
    @start_chain(replace(edit run.followers, []), minute, @save(lane), known)
  }

  if run.branch is some(branch) and branch.minute == minute {
    saved_at = @save(lane)
    run.branch = @next_branch(node, @family.rank_after(node, branch))
    if run.branch is not none or @is_alive(node) {
      @waiting.push(Waiting { run, minute, saved_at })
    }

    return @split(branch, saved_at, known)
  }

  if minute < node.end_minute or run.branch is not none { return @resume(lane, run, minute) }
  if not @is_alive(node) { return }
  cured_after = known.cured_after else {
    return if minute < @aim.last_minute {
      @resume(lane, run, minute)
    } else {
      @fail_all(run, :stays_soft)
    }
  }

  if minute < @limits.max_minutes and not known.is_peak_final { return @resume(lane, run, minute) }
  if @aim.is_listing {
    pass = Pass { minutes: max(cured_after, node.end_minute), peak_k: @lanes.peak_k[lane] }
    @batch.record(node.rank, node.hold_count, pass)
  } else {
    @pass_all(run, cured_after)
  }
}

// Stops the lanes whose outcomes are already certain.
fn Walk.forecast(edit self) {
  forecast = @forecaster.forecast(edit @bounds, @laminate, @limits, @aim, @lanes, @hottest_k)
  needs_reason = @aim.last_minute == @limits.max_minutes
  failing =
    forecast.fails_somehow & (if needs_reason { forecast.stays_cool } else { u32.max_value() })
  each_lane(failing & ~@idle, lane => @fail_all(@release(lane), :stays_soft))
  each_lane(forecast.passes & ~@idle, lane => {
    run = @release(lane)
    @pass_all(
      run,
      run.known.cured_after else forecast.soonest_cure[lane].to_int_clamped(0, @limits.max_minutes),
    )
  })

  if not @aim.is_listing { return }

  each_lane(forecast.is_peak_final & ~@idle, lane => {
    edit run = @runs[lane] else panic("a lane that isn't idle has a run")
    if run.known.is_peak_final { return }
    run.known.is_peak_final = true
    if run.known.cured_after is not none { @attend(lane) }
  })
}

fn Walk.is_alive(self, node: Node) -> Bool {
  @batch.first_alive(node.rank, node.first_extension()) is not none
}

fn Walk.next_branch(edit self, node: Node, from_rank: Size) -> Branch? {
  branch = @family.branch_to(node, try @batch.first_alive(from_rank, node.end_rank))
  if branch.minute < @aim.last_minute { return branch }
  @batch.fail_all(branch.first_rank, node.end_rank, :stays_soft)
  none
}

// Queues the live schedules that start a ramp at this branch, as one run for each chain.
fn Walk.split(edit self, branch: Branch, saved_at: Size, known: Known) {
  chain_count = @family.chain_count(branch)
  @chains.grow_to(chain_count, [])
  @family.each_node(branch, (node, chain) => {
    if @batch.first_alive(node.rank, node.end_rank) is none { return }
    if node.end_minute > @aim.last_minute {
      @batch.fail_all(node.rank, node.end_rank, :stays_soft)
    } else {
      @chains[chain].push(node)
    }
  })

  for chain in 0..chain_count {
    @start_chain(replace(edit @chains[chain], []), branch.minute, saved_at, known)
  }
}

// Queues a run for the last of these nodes, with the others as its followers.
fn Walk.start_chain(edit self, take nodes: List<Node>, minute: Size, saved_at: Size, known: Known) {
  node = nodes.pop() else return
  run = Run { node, followers: nodes, branch: @next_branch(node, node.first_extension()), known }
  @waiting.push(Waiting { run, minute, saved_at })
}

fn Walk.fail_all(edit self, run: Run, failure: Failure) {
  @batch.fail_all(run.node.rank, run.node.first_extension(), failure)
  if run.branch is some(branch) {
    @batch.fail_all(branch.first_rank, run.node.end_rank, failure)
  }

  for node in run.followers { @batch.fail_all(node.rank, node.end_rank, failure) }
}

fn Walk.pass_all(edit self, run: Run, soonest_cure: Size) {
  @batch.pass_all(run.node.rank, run.node.first_extension(), max(soonest_cure, run.node.end_minute))
  if run.branch is some(branch) {
    @batch.pass_all(branch.first_rank, run.node.end_rank, max(soonest_cure, branch.minute))
  }

  for node in run.followers {
    @batch.pass_all(node.rank, node.end_rank, max(soonest_cure, node.end_minute))
  }
}
