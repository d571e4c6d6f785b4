// Jobs for the tests of several modules.
import sim
import ./job { Heater, Job, Layer, Resin, Search, Zone, parse }
import ./laminate { to_kelvin }
import ./lanes { Lanes, Row, lane_count }
import ./schedule { Schedule }

const blade_bytes: [u8] = embed "../examples/blade.json"

pub fn blade() -> Job {
  parse(blade_bytes) catch e { panic("{e.message}") }
}

pub const strong_heater = Heater {
  max_c: 90,
  max_ramp_c_per_hour: 600,
  max_heating_w_per_m2: 1e9,
  max_cooling_w_per_m2: 1e9,
}

pub const coarse_search = Search {
  max_minutes: 300,
  temperature_step_c: 15,
  hold_step_minutes: 60,
  ramp_speeds: 2,
  steps_per_minute: 1,
  max_slice_mm: 20.0,
}

// The resin is fast, so that within half an hour some schedules pass, and some fail in either way.
pub fn any_job(layer_count: Int) -> Job {
  layers = List.filled_by(layer_count, _ => Layer {
    material: sim.one_of(["gelcoat", "glass", "carbon", "balsa"]),
    thickness_mm: sim.one_of([0.001, 0.5, 3.0, 8.0, 15.0]),
  })

  heater = Heater {
    max_c: 60 + Sim.below(70),
    max_ramp_c_per_hour: 300 + Sim.below(900),
    max_heating_w_per_m2: sim.one_of([500.0, 5000.0, 1e9]),
    max_cooling_w_per_m2: sim.one_of([0.0, 2000.0, 1e9]),
  }

  resin = Resin {
    ..blade().resin,
    heat_j_per_g: F64(Sim.below(500)),
    a1_per_s: sim.one_of([2e4, 4e5, 1e100]),
    a2_per_s: sim.one_of([0.0, 1e6, 4e6]),
    m: sim.one_of([0.0, 0.5, 1.0]),
    n: sim.one_of([0.0, 1.0, 2.5]),
  }

  Job {
    ..blade(),
    room_c: Sim.below(50) - 10,
    limit_c: 70 + Sim.below(80),
    min_cure_percent: sim.one_of([30.0, 90.0, 100.0]),
    resin,
    zones: [Zone { name: "any", layers, heater, top_loss_w_per_m2_k: F64(Sim.below(30)) }],
    search: Search {
      max_minutes: 1 + Sim.below(30),
      max_holds: 1 + Sim.below(3),
      temperature_step_c: 25,
      hold_step_minutes: 8,
      ramp_speeds: 2,
      steps_per_minute: 1 + Sim.below(3),
      max_slice_mm: 8.0,
    },
  }
}

// A job that takes a few hours, with a resin and heaters more like real ones.
pub fn any_slow_job(layer_count: Int) -> Job {
  var job = any_job(layer_count)
  job.resin.a1_per_s = sim.one_of([2e4, 1e5])
  job.resin.a2_per_s = sim.one_of([0.0, 1.2e5, 5e5])
  job.min_cure_percent = sim.one_of([30.0, 70.0, 95.0])
  job.zones[0].heater.max_ramp_c_per_hour = sim.one_of([90, 120, 200])
  job.search = Search {
    ..job.search,
    max_minutes: 60 + Sim.below(100),
    temperature_step_c: 30,
    hold_step_minutes: 35,
  }

  job
}

// Starts each lane on a ramp of its own, and returns the temperatures that they end at.
pub fn start_ramps(job: Job, zone: Zone, edit lanes: Lanes) -> Row {
  var last_k = [F32(0); lane_count]
  for lane in 0..lane_count {
    to_c = zone.heater.max_c - lane * (zone.heater.max_c - job.room_c) / lane_count
    lanes.follow(lane, Schedule(zone.heater, job.room_c).then(0, to_c, 1 + lane % 2).ramps[0], 0)
    last_k[lane] = to_kelvin(F32(to_c))
  }

  last_k
}
