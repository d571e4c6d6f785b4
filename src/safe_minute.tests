import sim
import ./job { Job, Search, Variant }
import ./plain { judge_in_all }
import ./samples { any_slow_job, blade, on_root_heater, with_any_variants }
import ./verdict { trials_of }

// The slow model, which judges the whole schedule again for each minute.
fn passing_minutes(trials: [Trial], schedule: Schedule, start: Size, end: Size) -> List<Size> {
  var found = List<Size>()
  for minute in start..end {
    if judge_in_all(trials, schedule.switched_off(minute)).0 is :passes(_) { found.push(minute) }
  }

  found
}

// Returns the schedule's time, the minute that's found, and all those that the model allows.
fn try_minutes(job: Job, schedule: Schedule, wait: Size) -> (Size, Size, List<Size>)? {
  trials = trials_of(job, job.zones[0])
  :passes(pass) = judge_in_all(trials, schedule).0 else return none
  end = min(pass.minutes + wait, job.search.max_minutes)
  found = first_safe_in_all(trials, schedule, pass.minutes, end)
  allowed = passing_minutes(trials, schedule, pass.minutes, end)
  expect found == (allowed.first() else end)
  (pass.minutes, found, allowed)
}

// A panel under a blanket, which has most of its heat still to give when it's 30% cured.
fn blanketed() -> Job {
  var zone = on_root_heater("panel", [("glass", 6.0)])
  zone.top_loss_w_per_m2_k = 1.0
  search = Search { max_minutes: 150, steps_per_minute: 1, max_slice_mm: 6.0 }
  Job { ..blade(), min_cure_percent: 30.0, zones: [zone], search }
}

fn try_hold(job: Job, hold_c: Int, wait: Size) -> (Size, Size, List<Size>) {
  schedule = Schedule(job.zones[0].heater, job.room_c).then(0, hold_c, 1)
  try_minutes(job, schedule, wait) else panic("it should pass")
}

test "a zone with little heat left is safe as soon as it has cured" {
  expect try_hold(Job { ..blanketed(), min_cure_percent: 80.0 }, 60, 4) is (141, 141, _)
}

test "a zone that would scorch itself isn't safe until it has given off more heat" {
  expect try_hold(blanketed(), 60, 25) is (57, 77, _)
}

test "no safe minute is found at or after the end of the wait" {
  wait = each(0, 1, 19, 20)
  expect try_hold(blanketed(), 60, wait) == (57, 57 + wait, [])
}

test "a scorch makes a minute unsafe even if it would come after the wait" {
  job = blanketed()
  expect try_hold(Job { ..job, search: Search { ..job.search, max_minutes: 59 } }, 60, 2)
    is (57, 57, _)
  expect try_hold(job, 60, 2) is (57, 59, _)
}

test "the variant with the most heat left puts off the first safe minute" {
  variants: List<Variant> = [Variant { name: "hot", heat_percent: 120.0 }]
  expect try_hold(Job { ..blanketed(), variants }, 60, 35) is (57, 87, _)
}

test "a later minute can be less safe, so each variant is asked again when another puts it off" {
  var job = Job { ..blanketed(), min_cure_percent: 5.0, limit_c: 95 }
  job.zones[0].heater.max_ramp_c_per_hour = 600
  job.zones[0].heater.max_heating_w_per_m2 = 200.0
  job.zones[0].top_loss_w_per_m2_k = 4.0

  // Nominal is safe at first, and the variant from minute 37 on, but by then nominal isn't.
  (cured, alone, allowed) = try_hold(job, 60, 25)
  expect alone == cured and not allowed.has(37)
  job.variants = [Variant { name: "fast", speed_percent: 200.0, heat_percent: 85.0 }]
  expect try_hold(job, 60, 25) is (_, 42, _)
}

test "in generated jobs, the first safe minute is the slow model's" (wait: u8) {
  var job = with_any_variants(any_slow_job(1 + wait % 2), Sim.below(3))
  job.min_cure_percent = sim.one_of([10.0, 2.0, 40.0])
  job.resin.heat_j_per_g = 430.0
  edit zone = job.zones[0]
  zone.top_loss_w_per_m2_k = sim.one_of([0.0, 1.0, 5.0])
  zone.heater.max_cooling_w_per_m2 = sim.one_of([2000.0, 200.0])
  schedule = Schedule(zone.heater, job.room_c).then(0, 45 + Sim.below(16), 1)
  _ = try_minutes(job, schedule, wait % 30)
}
