import sim
import ./batch { BatchSize }
import ./entry { pass_of, place_of }
import ./job { Heater, Job, Resin, Search, Variant, Zone }
import ./samples {
  any_brief_job, any_job, any_root_job, blade, with_any_variants, coarse_search, strong_heater,
}
import ./schedule { Schedule, all_candidates }

data Judged { passes: List<(Size, Pass)> = [], overheated: Size = 0, stayed_soft: Size = 0 }

// Judges a range of a zone's schedules in both ways, and returns what they agree on.
fn compare(job: Job, zone: Zone, trial: Trial, first_rank: Size, size: Size) -> Judged {
  var expected = Judged {}
  for i, schedule in all_candidates(job, zone.heater)[first_rank..first_rank + size] {
    match plain.judge(trial, schedule) {
      :overheats => expected.overheated += 1
      :stays_soft => expected.stayed_soft += 1
      :passes(pass) => expected.passes.push((first_rank + i, pass))
    }
  }

  var simulator = Simulator(job, zone)
  simulator.fast_trials[0].half_step.laminate = trial.half_step
  last_minute = job.search.max_minutes
  counted =
    simulator.judge(Aim { last_minute, is_listing: false }, Batch.to_count(first_rank, size))
  expect (counted.overheated, counted.stayed_soft) == (expected.overheated, expected.stayed_soft)

  batch = simulator.judge(Aim { last_minute, is_listing: true }, Batch.to_list(first_rank, size))
  var found = Judged { overheated: batch.overheated, stayed_soft: batch.stayed_soft }
  for entry in batch.passes() {
    found.passes.push((first_rank + place_of(entry), pass_of(entry)))
  }

  expect found == expected
  found
}

test "lanes that are reused give the plain outcomes, in each zone of the example" {
  job = Job { ..blade(), search: coarse_search }
  zone = job.zones[each(0..3)]
  size = all_candidates(job, zone.heater).size
  found = compare(job, zone, Trial(Setup(job, zone)), 0, size)
  expect size > 2 * lane_count
  expect found.stayed_soft > 0 and found.passes.size > 0
}

test "a batch that doesn't fill the lanes, or just does, gives the plain outcomes" {
  job = Job {
    ..blade(),
    min_cure_percent: 50.0,
    search: Search { ..coarse_search, max_minutes: 150 },
  }

  size = each(1, lane_count - 1, lane_count, lane_count + 1)
  _ = compare(job, job.zones[1], Trial(Setup(job, job.zones[1])), 0, size)
}

test "generated jobs give the plain outcomes, whole and in any part" (extra_layers: u8) {
  job = any_job(1 + extra_layers % 3)
  zone = job.zones[0]
  size = all_candidates(job, zone.heater).size
  if size == 0 { return }

  _ = compare(job, zone, Trial(Setup(job, zone)), 0, size)
  first_rank = Sim.below(size)
  _ = compare(job, zone, Trial(Setup(job, zone)), first_rank, 1 + Sim.below(size - first_rank))
}

// Leaves gaps in a zone's schedules, counts the rest, and lists those that end by a deadline.
// `is_faithful` has to hold of any such batch, or the fast search's proofs would say nothing.
fn expect_passes_by(job: Job, zone: Zone, deadline: Size, is_gap: fn(Size) -> Bool) {
  schedules = all_candidates(job, zone.heater)
  if schedules.is_empty() { return }

  trials = trials_of(job, zone)
  var batch = Batch.to_count(0, schedules.size), expected = List<(Size, Pass)>()
  for rank, schedule in schedules {
    if is_gap(rank) {
      batch.fail_all(rank, rank + 1, :stays_soft)
    } else if plain.judge_in_all(trials, schedule).0 is :passes(pass) and pass.minutes <= deadline {
      expected.push((rank, pass))
    }
  }

  counting = Aim { last_minute: job.search.max_minutes, is_listing: false }
  var found = List<(Size, Pass)>()
  if judge_for_tests(job, zone, counting, batch).contenders(deadline) is some(contenders) {
    timed = judge_for_tests(job, zone, Aim { last_minute: deadline, is_listing: true }, contenders)
    for entry in timed.passes() {
      found.push((timed.first_rank + place_of(entry), pass_of(entry)))
    }
  }

  expect found == expected
}

test "in the example, a deadline keeps just the passes that end by it" {
  set_max_claim_steps(100_000_000)
  job = Job { ..blade(), search: coarse_search }
  expect_passes_by(job, job.zones[each(1, 2)], 200, rank => rank % 3 == 0)
}

test "in generated jobs, a deadline keeps just the passes that end by it" (extra_layers: u8) {
  job = if extra_layers % 2 == 0 { any_job(1 + extra_layers % 3) } else { any_root_job(2) }
  deadline = job.search.max_minutes - Sim.below(job.search.max_minutes)
  expect_passes_by(job, job.zones[0], deadline, _ => Sim.below(3) == 1)
}

test "with variants, a deadline keeps just the passes that end by it" (extra_layers: u8) {
  given = if extra_layers % 2 == 0 { any_job(1 + extra_layers % 3) } else { any_root_job(1) }
  job = with_any_variants(given, 2)
  deadline = job.search.max_minutes - Sim.below(job.search.max_minutes)
  expect_passes_by(job, job.zones[0], deadline, _ => Sim.below(3) == 1)
}

test "every deadline keeps just its passes, where a last ramp of one minute can end just on it" {
  search = Search {
    ..coarse_search,
    max_minutes: 6,
    temperature_step_c: 25,
    hold_step_minutes: 1,
    max_holds: 3,
  }

  job = Job {
    ..blade(),
    resin: Resin { ..blade().resin, a1_per_s: 1e100, heat_j_per_g: 0.0 },
    search,
  }

  zone = Zone { ..job.zones[2], heater: Heater { ..strong_heater, max_ramp_c_per_hour: 1500 } }
  expect_passes_by(job, zone, each(1..7), _ => false)
}

// A counted batch only keeps the soonest end among each 64 ranks, so a neighbor can hide one that's
// too late. This leaves one schedule alive in each 64, and returns how many of them pass.
fn expect_sample(job: Job, zone: Zone, first_rank: Size, size: BatchSize, offset: Size) -> Size {
  simulator = Simulator(job, zone)
  var batch = Batch.to_count(first_rank, size)
  for start in first_rank..first_rank + size by 64 {
    batch.fail_all(start, start + offset, :stays_soft)
    batch.fail_all(start + offset + 1, start + 64, :stays_soft)
  }

  counted = simulator.judge(Aim { last_minute: job.search.max_minutes, is_listing: false }, batch)
  for rank in first_rank + offset..first_rank + size by 64 {
    pass = simulator.plain_pass_for_checks(rank)
    expect (counted.first_alive(rank, rank + 1) == rank) == (pass is not none)
    if pass is some(found) {
      expect counted.contenders(found.minutes)?.first_alive(rank, rank + 1) == rank
    }
  }

  counted.alive_count()
}

// With so little cure asked for, many schedules end with their last ramp.
test "samples of the example's search are counted as the plain ones, and none as ending late" {
  search = Search {
    max_minutes: 240,
    max_holds: each(2, 3),
    steps_per_minute: 1,
    max_slice_mm: 20.0,
  }

  job = Job { ..blade(), min_cure_percent: each(5.0, 60.0), search }
  size = min(Family(job, job.zones[2].heater).size, 8192)
  expect expect_sample(job, job.zones[2], 0, size, 17) > 20
}

test "samples of the schedules that begin with a wait are counted as the plain ones" {
  search = Search { max_minutes: 240, max_holds: 3, steps_per_minute: 1, max_slice_mm: 20.0 }
  job = Job { ..blade(), min_cure_percent: each(5.0, 60.0), search }
  wait = Family(job, job.zones[2].heater).wait() else panic("a ramp should fit")
  expect expect_sample(job, job.zones[2], wait.rank, 8192, 17) > 20
}

test "samples from anywhere in a root's three holds are counted as the plain ones" (offset: u8) {
  var job = any_root_job(1 + offset % 3)
  job.min_cure_percent = sim.one_of([job.min_cure_percent, 10.0])
  job.search = Search {
    ..job.search,
    max_holds: 3,
    temperature_step_c: 5,
    hold_step_minutes: 15,
    ramp_speeds: 3,
  }

  size = Family(job, job.zones[0].heater).size
  first_rank = Sim.below(size)
  _ = expect_sample(job, job.zones[0], first_rank, min(size - first_rank, 1024), offset % 64)
}

const fast_resin = Variant { name: "fast", speed_percent: 150.0 }
const slow_resin = Variant { name: "slow", speed_percent: 60.0, room_c: 30 }

test "samples with variants are counted as the plain ones, whichever variant is slowest" {
  search = Search { max_minutes: 240, steps_per_minute: 1, max_slice_mm: 20.0 }
  variants: List<Variant> = each([fast_resin, slow_resin], [slow_resin, fast_resin], [fast_resin])
  job = Job { ..blade(), min_cure_percent: 60.0, search, variants }
  expect expect_sample(job, job.zones[2], 0, Family(job, job.zones[2].heater).size, 17) > 10
}

// The search times passes from this minute on, so one that's too early makes it slow.
fn soonest_pass_with(variants: List<Variant>) -> Size {
  job = Job { ..blade(), search: coarse_search, variants }
  simulator = Simulator(job, job.zones[2])
  aim = Aim { last_minute: job.search.max_minutes, is_listing: false }
  simulator.judge(aim, Batch.to_count(0, simulator.family.size)).soonest_pass()
}

test "a slow variant puts off the soonest end, and a fast one doesn't bring it forward" {
  expect soonest_pass_with([slow_resin, fast_resin]) > soonest_pass_with([])
  expect soonest_pass_with([fast_resin]) >= soonest_pass_with([])
}

test "a temperature that isn't a number counts as overheating" {
  job = Job { ..blade(), search: coarse_search }
  var trial = Trial(Setup(job, job.zones[2]))
  expect compare(job, job.zones[2], trial, 0, 1).passes.size == 1
  trial.half_step.points[1].full_cure_rise_k = F64.nan()
  expect compare(job, job.zones[2], trial, 0, 1) == Judged { overheated: 1 }
}

// The ranks that a run stands for.
fn Run.ranks(self) -> List<Size> {
  var ranks = List<Size>()
  for rank in @node.rank..@node.first_extension() { ranks.push(rank) }
  for rank in (@branch?.first_rank else @node.end_rank)..@node.end_rank { ranks.push(rank) }
  for node in @followers {
    for rank in node.rank..node.end_rank { ranks.push(rank) }
  }

  ranks
}

// If this run were stopped as a pass, the schedule with this rank would get this soonest end.
fn Walk.soonest_if_stopped(edit self, run: Run, rank: Size) -> Size {
  kept = replace(edit @batch, Batch.to_count(rank, 1))
  @pass_all(run, 0)
  replace(edit @batch, kept).soonest_pass()
}

// Takes a walk with no early stops, and looks at every lane after every minute. Sharing a lane is
// only right if the schedules' setpoints are the same. Stopping it is only right if none goes
// hotter than it allows for, and none is then counted as ending later than it can.
fn expect_shared_setpoints(job: Job, zone: Zone, is_gap: fn(Schedule) -> Bool) {
  schedules = all_candidates(job, zone.heater)
  if schedules.is_empty() { return }

  simulator = Simulator(job, zone)
  aim = Aim { last_minute: job.search.max_minutes, is_listing: true }
  var batch = Batch.to_list(0, schedules.size)
  for rank, schedule in schedules {
    if is_gap(schedule) { batch.fail_all(rank, rank + 1, :stays_soft) }
  }

  var walk = simulator.start_walk(simulator.fast_trials[0].full_step, aim, batch)
  while walk.fill_lanes() {
    (runs, hottest_k) = (copy walk.runs, copy walk.hottest_k)
    walk.advance_minute()
    setpoints_k = walk.lanes.setpoints_k(walk.laminate)
    for lane, in_lane in runs {
      run = in_lane else continue
      minute = walk.lanes.minute(lane)
      for rank in run.ranks() {
        expect walk.soonest_if_stopped(run, rank) <= schedules[rank].last_hold_start()
        expect setpoints_k[lane] == to_kelvin(schedules[rank].setpoint_c(minute))
        expect to_kelvin(F32(schedules[rank].last_hold_c())) <= hottest_k[lane]
      }
    }
  }
}

test "a lane has the setpoint of each schedule that it stands for, and knows the hottest" {
  search = Search { ..coarse_search, max_minutes: 70, max_holds: 3, hold_step_minutes: 5 }
  job = Job { ..blade(), search }
  var zone = copy job.zones[2]
  zone.heater.max_ramp_c_per_hour = each(60, 90, 47)
  expect_shared_setpoints(job, zone, _ => false)

  // A cool ramp that nothing extends then leads hotter ones that are extended.
  expect_shared_setpoints(job, zone, schedule => {
    schedule.ramps[0].to_c < 50 and schedule.ramps.size > 1
  })
}

test "a lane has each of its schedules' setpoints, with ramps and holds of a minute" (_: u8) {
  job = any_brief_job()
  expect_shared_setpoints(job, job.zones[0], _ => false)
  expect_shared_setpoints(job, job.zones[0], _ => Sim.below(2) == 1)
}
