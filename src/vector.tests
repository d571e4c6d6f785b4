import sim
import ./job { Heater, Job, Layer, Resin, Search, Zone }
import ./samples { blade }
import ./schedule { each_candidate }

fn candidates(job: Job, zone: Zone) -> List<Schedule> {
  var found = List<Schedule>()
  each_candidate(job, zone.heater, schedule => found.push(schedule))
  found
}

const coarse_search = Search {
  max_minutes: 300,
  temperature_step_c: 15,
  hold_step_minutes: 60,
  ramp_speeds: 2,
  steps_per_minute: 1,
  max_slice_mm: 20.0,
}

test "lanes that are reused give the plain outcomes, in each zone of the example" {
  job = Job { ..blade(), search: coarse_search }
  zone = job.zones[each(0..3)]
  schedules = candidates(job, zone)
  found = judge_all(Trial(job, zone), schedules)
  expect found == plain.judge_all(Trial(job, zone), schedules)
  expect found.size > 2 * lane_count
  expect found.has(:stays_soft) and found.any(outcome => outcome is :passes(_))
}

test "a list that doesn't fill the lanes, or just does, gives the plain outcomes" {
  job = Job {
    ..blade(),
    min_cure_percent: 50.0,
    search: Search { ..coarse_search, max_minutes: 150 },
  }

  trial = Trial(job, job.zones[1])
  schedules = candidates(job, job.zones[1])
  some_of_them = schedules[..each(0, 1, lane_count - 1, lane_count, lane_count + 1)]
  expect judge_all(trial, some_of_them) == plain.judge_all(trial, some_of_them)
}

// The resin is fast, so that within half an hour some schedules pass, and some fail in either way.
fn any_job(layer_count: Int) -> Job {
  layers = List.filled_by(layer_count, _ => Layer {
    material: sim.one_of(["gelcoat", "glass", "carbon", "balsa"]),
    thickness_mm: sim.one_of([0.001, 0.5, 3.0, 8.0, 15.0]),
  })

  heater = Heater {
    max_c: 60 + Sim.below(70),
    max_ramp_c_per_hour: 300 + Sim.below(900),
    max_heating_w_per_m2: sim.one_of([500.0, 5000.0, 1e9]),
    max_cooling_w_per_m2: sim.one_of([0.0, 2000.0, 1e9]),
  }

  resin = Resin {
    ..blade().resin,
    heat_j_per_g: F64(Sim.below(500)),
    a1_per_s: sim.one_of([2e4, 4e5, 1e100]),
    a2_per_s: sim.one_of([0.0, 1e6, 4e6]),
    m: sim.one_of([0.0, 0.5, 1.0]),
    n: sim.one_of([0.0, 1.0, 2.5]),
  }

  Job {
    ..blade(),
    room_c: Sim.below(50) - 10,
    limit_c: 70 + Sim.below(80),
    min_cure_percent: sim.one_of([30.0, 90.0, 100.0]),
    resin,
    zones: [Zone { name: "any", layers, heater, top_loss_w_per_m2_k: F64(Sim.below(30)) }],
    search: Search {
      max_minutes: 1 + Sim.below(30),
      max_holds: 1 + Sim.below(3),
      temperature_step_c: 25,
      hold_step_minutes: 8,
      ramp_speeds: 2,
      steps_per_minute: 1 + Sim.below(3),
      max_slice_mm: 8.0,
    },
  }
}

test "generated jobs give the plain outcomes" (extra_layers: u8) {
  job = any_job(1 + extra_layers % 3)
  trial = Trial(job, job.zones[0])
  schedules = candidates(job, job.zones[0])
  expect judge_all(trial, schedules) == plain.judge_all(trial, schedules)
}

test "a temperature that isn't a number counts as overheating" {
  job = Job { ..blade(), search: coarse_search }
  var trial = Trial(job, job.zones[2])
  trial.half_step.points[1].full_cure_rise_k = F32.nan()
  expect judge_all(trial, [Schedule(job.zones[2].heater, 25).then(0, 85, 1)]) == [:overheats]
}

test "outcomes stay in order when the list is split among cores" {
  search = Search { ..coarse_search, max_minutes: 100, temperature_step_c: 7, hold_step_minutes: 6 }
  job = Job { ..blade(), min_cure_percent: 30.0, search }
  trial = Trial(job, job.zones[2])
  schedules = candidates(job, job.zones[2])
  found = judge_all(trial, schedules)
  expect found == plain.judge_all(trial, schedules)
  expect found.count(outcome => outcome is :passes(_)) > schedules_per_part
}
