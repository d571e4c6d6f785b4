// Jobs for the tests of several modules.
import sim
import ./job { Heater, Job, Layer, Material, Resin, Search, Variant, Zone, parse }
import ./laminate { to_kelvin }
import ./lanes { Lanes, Row, lane_count }
import ./schedule { Schedule }

const blade_bytes: [u8] = embed "../examples/blade.json"

pub fn blade() -> Job {
  parse(blade_bytes) catch e { panic("{e.message}") }
}

const panel_bytes: [u8] = embed "../examples/panel.json"

// The text of a job with a thick and a thin panel, and few schedules.
pub fn panel() -> Text { panel_bytes.utf8_lossy() }

// The same, with one more field, whose value is written in JSON.
pub fn panel_with(field: Str, value: Str) -> Text {
  panel().replace(`"search"`, "\"{field}\": {value}, \"search\"")
}

pub fn panel_job() -> Job {
  parse(panel_bytes) catch e { panic("{e.message}") }
}

pub fn switching_panel() -> Job { Job { ..panel_job(), switch_off: true } }

// One layer of glass on the panel's heater.
pub fn glass_panel(name: Str, thickness_mm: F64, top_loss_w_per_m2_k: F64) -> Zone {
  layers: List<Layer> = [Layer { material: "glass", thickness_mm }]
  Zone { ..panel_job().zones[0], name, layers, top_loss_w_per_m2_k }
}

// The thin zone is under a blanket, and has half of its heat still to give when it has cured
// enough.
pub fn half_cured_panel() -> Job {
  var given = Job { ..switching_panel(), min_cure_percent: 50.0 }
  given.zones[1].top_loss_w_per_m2_k = 1.0
  given
}

// A pool of pure resin on glass, whose peak the default steps and slices put far too low.
pub fn pool_job() -> Job {
  var job = Job { ..blade(), limit_c: 130, search: Search { max_holds: 1 } }
  job.materials["resin"] = Material {
    conductivity_w_per_m_k: 0.2,
    density_kg_per_m3: 1150.0,
    specific_heat_j_per_kg_k: 1600.0,
    resin_mass_percent: 100.0,
  }

  job.zones = [on_root_heater("pool", [("glass", 4.0), ("resin", 6.0)])]
  job
}

// 12 mm of pure resin under a blanket, whose cure the default steps and slices put far too high.
pub fn deep_pool(search: Search) -> Job {
  var given = Job { ..pool_job(), limit_c: 150, search }
  given.materials["resin"].specific_heat_j_per_kg_k = 1500.0
  given.zones = [Zone { ..on_root_heater("pool", [("resin", 12.0)]), top_loss_w_per_m2_k: 0.0 }]
  given.zones[0].heater.max_c = 85
  given
}

// The example's root, with another name and layers of these materials and thicknesses.
pub fn on_root_heater(name: Str, plies: [(Str, F64)]) -> Zone {
  layers = plies.map(((material, thickness_mm)) => Layer { material, thickness_mm })
  Zone { ..blade().zones[0], name, layers }
}

pub const strong_heater = Heater {
  max_c: 90,
  max_ramp_c_per_hour: 600,
  max_heating_w_per_m2: 1e9,
  max_cooling_w_per_m2: 1e9,
}

pub const coarse_search = Search {
  max_minutes: 300,
  temperature_step_c: 15,
  hold_step_minutes: 60,
  ramp_speeds: 2,
  steps_per_minute: 1,
  max_slice_mm: 20.0,
}

// The resin is fast, so that within half an hour some schedules pass, and some fail in either way.
pub fn any_job(layer_count: Int) -> Job {
  layers = List.filled_by(layer_count, _ => Layer {
    material: sim.one_of(["gelcoat", "glass", "carbon", "balsa"]),
    thickness_mm: sim.one_of([0.001, 0.5, 3.0, 8.0, 15.0]),
  })

  heater = Heater {
    max_c: 60 + Sim.below(70),
    max_ramp_c_per_hour: 300 + Sim.below(900),
    max_heating_w_per_m2: sim.one_of([500.0, 5000.0, 1e9]),
    max_cooling_w_per_m2: sim.one_of([0.0, 2000.0, 1e9]),
  }

  resin = Resin {
    ..blade().resin,
    heat_j_per_g: F64(Sim.below(500)),
    a1_per_s: sim.one_of([2e4, 4e5, 1e100]),
    a2_per_s: sim.one_of([0.0, 1e6, 4e6]),
    m: sim.one_of([0.0, 0.5, 1.0]),
    n: sim.one_of([0.0, 1.0, 2.5]),
  }

  Job {
    ..blade(),
    room_c: Sim.below(50) - 10,
    limit_c: 70 + Sim.below(80),
    min_cure_percent: sim.one_of([30.0, 90.0, 100.0]),
    resin,
    zones: [Zone { name: "any", layers, heater, top_loss_w_per_m2_k: F64(Sim.below(30)) }],
    search: Search {
      max_minutes: 1 + Sim.below(30),
      max_holds: 1 + Sim.below(3),
      temperature_step_c: 25,
      hold_step_minutes: 8,
      ramp_speeds: 2,
      steps_per_minute: 1 + Sim.below(3),
      max_slice_mm: 8.0,
    },
  }
}

// A job that takes a few hours, with a resin and heaters more like real ones.
pub fn any_slow_job(layer_count: Int) -> Job {
  var job = any_job(layer_count)
  job.resin.a1_per_s = sim.one_of([2e4, 1e5])
  job.resin.a2_per_s = sim.one_of([0.0, 1.2e5, 5e5])
  job.min_cure_percent = sim.one_of([30.0, 70.0, 95.0])
  job.zones[0].heater.max_ramp_c_per_hour = sim.one_of([90, 120, 200])
  job.search = Search {
    ..job.search,
    max_minutes: 60 + Sim.below(100),
    temperature_step_c: 30,
    hold_step_minutes: 35,
  }

  job
}

// A job of a few minutes, whose ramps and holds can take just one. So they often end together, or
// just as the time is up.
pub fn any_brief_job() -> Job {
  var job = any_job(1)
  job.resin.a1_per_s = sim.one_of([4e6, 4e5, 4e7])
  job.min_cure_percent = sim.one_of([30.0, 5.0, 90.0])
  job.zones[0].heater.max_ramp_c_per_hour = sim.one_of([1200, 600, 1700, 100_000])
  job.search = Search {
    ..job.search,
    max_minutes: 3 + Sim.below(6),
    max_holds: 2 + Sim.below(2),
    temperature_step_c: 20,
    hold_step_minutes: 1 + Sim.below(2),
    steps_per_minute: 1,
  }

  job
}

// Panels of any thickness and cover, many of which still have much of their heat to give once
// they've cured enough.
pub fn any_panels(variant_count: Int) -> Job {
  var given = switching_panel()
  given.min_cure_percent = sim.one_of([50.0, 10.0, 30.0, 80.0])
  given.limit_c = 85 + Sim.below(40)
  given.search = Search { ..given.search, max_minutes: 130, steps_per_minute: 1, max_slice_mm: 8.0 }
  for edit zone in given.zones {
    zone.layers[0].thickness_mm = sim.one_of([4.0, 2.0, 8.0, 16.0])
    zone.top_loss_w_per_m2_k = sim.one_of([1.0, 0.0, 5.0, 20.0])
  }

  with_any_variants(given, variant_count)
}

// Returns a number in this range, as likely to be in one doubling as in another.
fn any_between(low: F64, high: F64) -> F64 { low * (high / low).pow(F64(Sim.below(101)) / 100.0) }

// Returns the factor that gives a reaction this rate at 80 °C.
fn factor_for(per_s: F64, kj_per_mol: F64) -> F64 { per_s * (kj_per_mol / 2.936).exp() }

// Epoxies and polyesters, which take from minutes to hours at 80 °C.
pub fn any_real_resin() -> Resin {
  (e1, e2) = (any_between(30.0, 130.0), any_between(30.0, 130.0))
  Resin {
    heat_j_per_g: any_between(200.0, 600.0),
    a1_per_s: factor_for(any_between(1e-4, 1e-3), e1),
    e1_kj_per_mol: e1,
    a2_per_s: factor_for(sim.one_of([1e-3, 0.0, 3e-4, 4e-3]), e2),
    e2_kj_per_mol: e2,
    m: any_between(0.2, 1.5),
    n: any_between(0.7, 2.0),
  }
}

fn any_real_material(resin_mass_percent: F64) -> Material {
  Material {
    conductivity_w_per_m_k: any_between(0.15, 0.9),
    density_kg_per_m3: any_between(1100.0, 2100.0),
    specific_heat_j_per_kg_k: any_between(800.0, 1600.0),
    resin_mass_percent,
  }
}

// A root that's 30 to 150 mm thick, and has 4 to 16 hours to cure. Its mold is the first layer. It
// has a few dozen schedules, so that the plain search can try them all.
pub fn any_root_job(ply_count: Int) -> Job {
  thickness_mm = any_between(30.0, 150.0)
  var layers: List<Layer> = [Layer { material: "mold", thickness_mm: any_between(0.5, 10.0) }]
  for _ in 0..ply_count {
    material = sim.one_of(["lean", "rich"])
    layers.push(Layer { material, thickness_mm: thickness_mm / F64(ply_count) })
  }

  heater = Heater {
    max_c: 75 + Sim.below(45),
    max_ramp_c_per_hour: sim.one_of([60, 20, 47, 120]),
    max_heating_w_per_m2: any_between(600.0, 5000.0),
    max_cooling_w_per_m2: sim.one_of([800.0, 0.0, 100.0, 3000.0]),
  }

  max_minutes = 240 + Sim.below(721)
  Job {
    room_c: 10 + Sim.below(25),
    limit_c: heater.max_c - 5 + Sim.below(60),
    min_cure_percent: sim.one_of([90.0, 60.0, 80.0, 95.0, 98.0]),
    resin: any_real_resin(),
    materials: Map.of_pairs([
      ("mold", any_real_material(0.0)),
      ("lean", any_real_material(any_between(20.0, 30.0))),
      ("rich", any_real_material(any_between(30.0, 45.0))),
    ]),
    zones: [Zone { name: "root", layers, heater, top_loss_w_per_m2_k: F64(Sim.below(12)) }],
    search: Search {
      max_minutes,
      max_holds: 2 + Sim.below(2),
      temperature_step_c: 20 + Sim.below(10),
      hold_step_minutes: max_minutes / 4,
      ramp_speeds: 1,
      steps_per_minute: 1,
      max_slice_mm: thickness_mm / 4.5,
    },
  }
}

// Most are near 100, so that some schedules pass in several variants.
fn any_percent(can_fall: Bool = true, can_rise: Bool = true) -> F64 {
  percent = sim.one_of([100.0, 103.0, 92.5, 100.0, 110.0, 97.0, 50.0, 200.0])
  if (if percent < 100.0 { can_fall } else { can_rise }) { percent } else { 100.0 }
}

// A variant that the job could list. Its room may be far from the job's, and above the cooler
// holds.
pub fn any_variant(job: Job, name: Str = "any") -> Variant {
  heater_c = job.zones.map(zone => zone.heater.max_c).min() else panic("a job has a zone")
  warmest_c = min(job.limit_c, heater_c) - 1
  is_thinnest = job.zones.any(zone => zone.layers.any(layer => layer.thickness_mm < 0.002))
  Variant {
    name,
    heat_percent: any_percent(),
    speed_percent: any_percent(can_rise: job.resin.a1_per_s < 1e99),
    thickness_percent: any_percent(can_fall: not is_thinnest),
    room_c: min(job.room_c + sim.one_of([0, 7, -5, 3, 30, -30, 1000]), warmest_c),
  }
}

pub fn with_any_variants(job: Job, count: Size) -> Job {
  Job { ..job, variants: List.filled_by(count, i => any_variant(job, "variant {i}")) }
}

pub fn warmest_room_c(job: Job) -> Int {
  rooms_c = job.nominal_and_variants().map(variant => variant.room_c else job.room_c)
  rooms_c.max() else panic("there's always nominal")
}

// Starts each lane on a ramp of its own, and returns the temperatures that they end at.
pub fn start_ramps(job: Job, zone: Zone, edit lanes: Lanes) -> Row {
  var last_k = [F32(0); lane_count]
  for lane in 0..lane_count {
    to_c = zone.heater.max_c - lane * (zone.heater.max_c - job.room_c) / lane_count
    lanes.follow(lane, Schedule(zone.heater, job.room_c).then(0, to_c, 1 + lane % 2).ramps[0], 0)
    last_k[lane] = to_kelvin(F32(to_c))
  }

  last_k
}
