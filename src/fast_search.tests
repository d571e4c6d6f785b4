import sim
import ./job { Heater, Resin, Search, Setup, Variant }
import ./laminate { to_celsius }
import ./opening
import ./plain
import ./reference
import ./samples {
  any_brief_job, any_job, any_root_job, any_slow_job, blade, coarse_search, strong_heater,
  warmest_room_c, with_any_variants,
}
import ./schedule { Schedule, all_candidates }
import ./search { Findings }
import ./verdict { Trial, trials_of }

const small_search = Search {
  max_minutes: 400,
  temperature_step_c: 15,
  hold_step_minutes: 90,
  ramp_speeds: 1,
  steps_per_minute: 1,
  max_slice_mm: 10.0,
}

// Compares all that the fast search finds with the plain one's findings, and returns those.
fn expect_listed(job: Job, zone: Zone, batch_size: BatchSize) -> ignorable Findings {
  expected = plain_search(job, zone)
  search = FastSearch { ..FastSearch(job, zone), batch_size }
  (summary, listing) = search.list()
  expect summary == expected.summary()
  expect search.count() == summary
  expect unpack(listing) == expected.shortest_first()

  expected
}

test "generated jobs give the plain search's list" (extra_layers: u8, batch_size: u8) {
  job = any_job(1 + extra_layers % 3)
  expect_listed(job, job.zones[0], 1 + Int(batch_size))
}

test "jobs that run long enough for many forecasts give the plain list" (extra_layers: u8) {
  job = any_slow_job(1 + extra_layers % 2)
  expect_listed(job, job.zones[0], 64)
}

test "jobs with ramps and holds of a minute give the plain list" (batch_size: u8) {
  job = any_brief_job()
  expect_listed(job, job.zones[0], 1 + Int(batch_size))
}

test "generated roots give the plain list" (extra_plies: u8) {
  job = any_root_job(1 + extra_plies % 5)
  expect_listed(job, job.zones[0], 64)
}

// Moves a job's limits to just either side of what one of its schedules reaches, where an early
// stop has the least room to be wrong.
fn with_tight_limits(job: Job) -> Job {
  zone = job.zones[0]
  schedules = all_candidates(job, zone.heater)
  trial = copy sim.one_of(trials_of(job, zone))
  laminate = sim.one_of([trial.full_step, trial.half_step])
  points = plain.profile_after(laminate, sim.one_of(schedules), job.search.max_minutes).points
  peak_k = points.map(point => point.peak_k).max() else panic("a laminate has points")
  cure = points.map(point => point.cure).min() else panic("a laminate has points")
  Job {
    ..job,
    limit_c: to_celsius(peak_k).floor().to_int_clamped(warmest_room_c(job) + 1, 999) + Sim.below(2),
    min_cure_percent: (100.0 * F64(cure) + sim.one_of([0.0, 1e-5, -0.01])).clamp(1.1, 100.0),
  }
}

test "roots where a schedule only just passes or fails give the plain list" (extra_plies: u8) {
  job = with_tight_limits(any_root_job(1 + extra_plies % 5))
  expect_listed(job, job.zones[0], 64)
}

test "generated jobs with variants give the plain list" (kind: u8, batch_size: u8) {
  given = match kind % 3 {
    0 => any_job(1 + kind % 2)
    1 => any_slow_job(1)
    else => any_brief_job()
  }

  job = with_any_variants(given, 1 + Sim.below(3))
  expect_listed(job, job.zones[0], 1 + Int(batch_size))
}

test "roots with limits that a variant only just meets give the plain list" (extra_plies: u8) {
  job = with_tight_limits(with_any_variants(any_root_job(1 + extra_plies % 2), 1 + Sim.below(2)))
  expect_listed(job, job.zones[0], 64)
}

test "panels whose mold takes hours to warm up in a cold variant give the plain list" (_: u8) {
  var job = any_root_job(1)
  job.resin.heat_j_per_g = sim.one_of([0.0, 100.0])
  job.zones[0].layers[1].thickness_mm = 2.0
  job.zones[0].heater.max_ramp_c_per_hour = sim.one_of([12, 7, 20])
  job.variants = [Variant { name: "frost", room_c: job.room_c - 60 + Sim.below(50) }]
  expect_listed(job, job.zones[0], 64)
}

// Each pass of the second job is one of the first's, and is no shorter and no cooler.
fn expect_no_better(fewer: Job, more: Job) {
  before = unpack(FastSearch(fewer, fewer.zones[0]).list().1)
  for after in unpack(FastSearch(more, more.zones[0]).list().1) {
    same = before.first_where(one => one.schedule == after.schedule) else panic("it passed before")
    expect same.pass.minutes <= after.pass.minutes and same.pass.peak_k <= after.pass.peak_k
  }
}

test "adding a variant anywhere never makes a schedule pass or get shorter" (kind: u8) {
  more =
    with_any_variants(if kind % 2 == 0 { any_brief_job() } else { any_root_job(1) }, 1 + kind % 3)
  var fewer = copy more
  fewer.variants.remove(Sim.below(more.variants.size))
  expect_no_better(fewer, more)
}

test "reordering the variants changes neither the passing list nor the plan" (kind: u8) {
  job = with_any_variants(
    if kind % 2 == 0 { any_brief_job() } else { any_root_job(1) },
    2 + kind % 3 % 2,
  )
  search = FastSearch(job, job.zones[0])
  reordered = FastSearch(Job { ..job, variants: job.variants.reversed() }, job.zones[0])
  expect unpack(reordered.list().1) == unpack(search.list().1)
  expect reordered.count().shortest == search.count().shortest
}

test "a variant that changes nothing rules nothing out, however many batches there are" {
  job = Job { ..blade(), search: small_search }
  alone = plain_search(job, job.zones[1])
  twice = Job { ..job, variants: [Variant { name: "same", room_c: job.room_c }] }
  expect expect_listed(twice, job.zones[1], batch_size: each(4, 1000))
    == Findings { ..alone, still_pass: [alone.passing.size, alone.passing.size] }
}

test "the findings are those of judging each candidate alone, whatever the batch size" {
  job = Job { ..blade(), search: small_search }
  zone = job.zones[1]
  var expected = Findings {}
  for schedule in all_candidates(job, zone.heater) {
    outcome = plain.judge(Trial(Setup(job, zone)), schedule)
    if outcome is :passes(pass) { expected.passing.push(Passing { schedule, pass }) }
    expected.overheated += Int(outcome == :overheats)
    expected.stayed_soft += Int(outcome == :stays_soft)
  }

  expected.still_pass = [expected.passing.size]
  expect expected.passing.size > 0 and expected.overheated > 0 and expected.stayed_soft > 0
  expect plain_search(job, zone) == expected
  expect_listed(job, zone, batch_size: each(1, 4, 1000))
}

test "passes stay in order when a zone is split among cores" {
  search = Search { ..coarse_search, max_minutes: 100, temperature_step_c: 7, hold_step_minutes: 6 }
  job = Job { ..blade(), min_cure_percent: 30.0, search }
  expect expect_listed(job, job.zones[2], batch_size: 200).passing.size > 256
}

test "a schedule isn't over until its last ramp is, even if it cured before that" {
  job = Job { ..blade(), search: small_search }
  found = expect_listed(job, job.zones[2], max_batch_size).passing
  expect found.all(one => one.schedule.last_hold_start() <= one.pass.minutes <= 400)
  expect found.any(one => one.schedule.last_hold_start() == one.pass.minutes)
}

// The resin cures at once and gives no heat, so all that end together on one temperature are tied.
test "among equal times and peaks, the fewest holds win, and a wait counts as one" {
  search = Search {
    ..coarse_search,
    max_minutes: 4,
    max_holds: 3,
    temperature_step_c: 25,
    hold_step_minutes: 1,
    ramp_speeds: 4,
  }

  job = Job {
    ..blade(),
    resin: Resin { ..blade().resin, a1_per_s: 1e100, heat_j_per_g: 0.0 },
    search,
  }

  zone = Zone {
    ..job.zones[2],
    heater: Heater { ..strong_heater, max_c: 60, max_ramp_c_per_hour: 100_000 },
  }

  tied = expect_listed(job, zone, batch_size: each(1, 1000))
    .shortest_first()
    .filter(one => one.pass.minutes == 4 and one.schedule.last_hold_c() == 60)

  // Each is given as its wait and its number of ramps.
  expect tied.map(one => (one.schedule.ramps[0].start_minute, one.schedule.ramps.size))
    == [(0, 1), (0, 2), (0, 2), (0, 2), (1, 1), (2, 1), (3, 1), (1, 2)]
}

// What a controller would do with the schedule, worked out from its ramps alone.
fn programmed_c(schedule: Schedule, room_c: Int, minute: F64) -> F64 {
  var celsius = F64(room_c)
  for ramp in schedule.ramps {
    climbed = (minute - F64(ramp.start_minute)) / F64(ramp.end_minute - ramp.start_minute)
    celsius += F64(ramp.to_c - ramp.from_c) * climbed.clamp(0.0, 1.0)
  }

  celsius
}

test "in the independent model, no zone is soft or scorched when the mold opens" {
  search = Search { ..small_search, hold_step_minutes: 150, steps_per_minute: 6 }
  job = Job { ..blade(), min_cure_percent: each(20.0, 90.0), search }
  findings = job.zones.map(zone => FastSearch(job, zone).count())
  opening_minute =
    opening.find(job, findings)?.minute else panic("every zone should have a schedule")

  until_opening = Job { ..job, search: Search { ..search, max_minutes: opening_minute } }
  for i, zone in job.zones {
    best = findings[i].shortest else panic("every zone should have a schedule")
    found = reference.run(
      until_opening,
      zone,
      1.0,
      minute => programmed_c(best.schedule, job.room_c, minute),
    )
    expect found.peak_c < F64(job.limit_c)
    expect found.cured_minute is not none
  }
}

test "a schedule that has cured by an early deadline isn't dropped while its peak is still open" {
  search = Search { ..coarse_search, max_minutes: 60, max_holds: 1 }
  job = Job {
    ..blade(),
    resin: Resin { ..blade().resin, a1_per_s: 1e100, heat_j_per_g: 0.0 },
    search,
  }

  zone = Zone { ..job.zones[0], heater: Heater { ..strong_heater, max_heating_w_per_m2: 500.0 } }
  expect expect_listed(job, zone, max_batch_size).shortest()?.pass.minutes == 1
}

test "a search too large to time at once gives the plain summary" {
  search = Search { ..coarse_search, max_minutes: 60, temperature_step_c: 5, hold_step_minutes: 3 }
  job = Job { ..blade(), min_cure_percent: 10.0, search }
  found = summarize(job, job.zones[2])
  expect found == plain_summary(job, job.zones[2])
  expect found.tried() > few_schedules and found.passed > 0 and found.stayed_soft > 0
}

test "the example's passing lists keep their claim" {
  set_max_claim_steps(100_000_000)
  job = Job { ..blade(), min_cure_percent: 90.0, search: small_search }
  expect list(job, job.zones[each(0..3)]).0.passed > 0
}

test "batches cover every rank once, in order, however many rounds they take" {
  job = blade()
  search = FastSearch { ..FastSearch(job, job.zones[2]), batch_size: each(11, max_batch_size) }
  var next_rank = 0
  for (first_rank, size) in search.map_batches((first_rank, size) => (first_rank, size)) {
    expect first_rank == next_rank
    next_rank += size
  }

  expect next_rank == 32_168
}
