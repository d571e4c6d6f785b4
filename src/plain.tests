import math { pi }
import sim
import ./finer_run { finer_laminate }
import ./job { Heater, Job, Layer, Material, Resin, Search, Setup, Variant, Zone }
import ./laminate { to_celsius }
import ./reference
import ./samples { any_real_resin, any_root_job, any_variant, blade, on_root_heater, strong_heater }
import ./verdict { trials_of }

// The example's glass has these.
const conductivity = 0.35
const density = 1900.0
const specific_heat = 1100.0

fn slab(thickness_mm: F64, heater: Heater, top_loss: F64 = 0.0) -> Zone {
  layers: List<Layer> = [Layer { material: "glass", thickness_mm }]
  Zone { name: "slab", layers, heater, top_loss_w_per_m2_k: top_loss }
}

fn without_reaction_heat() -> Job {
  job = blade()
  Job { ..job, resin: Resin { ..job.resin, heat_j_per_g: 0.0 } }
}

fn simulate_hold(job: Job, zone: Zone, hold_c: Int, minutes: Int) -> List<PointState> {
  schedule = Schedule(zone.heater, job.room_c).then(0, hold_c, 1)
  profile_after(Laminate(Setup(job, zone), 6), schedule, minutes).points
}

fn celsius_at(state: PointState) -> F64 { state.kelvin - 273.15 }

test "a slab warms as the Fourier series says" {
  job = Job { ..without_reaction_heat(), search: Search { max_slice_mm: 1.0 } }
  heater = Heater { ..strong_heater, max_ramp_c_per_hour: 3600 }
  points = simulate_hold(job, slab(20.0, heater), 85, 20)

  // The ramp takes a minute, which is much like a jump halfway through it.
  fourier = conductivity / (density * specific_heat) * 19.5 * 60.0 / (0.02 * 0.02)
  for i, state in points {
    var left = 0.0
    for odd in 1..20 by 2 {
      wave = F64(odd) * pi / 2.0
      left += 2.0 / wave * (wave * F64(i) / 20.0).sin() * (-wave * wave * fourier).exp()
    }

    expect (celsius_at(state) - (85.0 - 60.0 * left)).abs() < 0.15
  }
}

test "layers in a steady state act as resistances in series" {
  job = without_reaction_heat()
  zone = Zone { ..job.zones[2], heater: strong_heater }
  points = simulate_hold(job, zone, 85, 300)
  resistance = 0.0006 / 0.2 + 0.004 / 0.35 + 0.006 / 0.08 + 1.0 / 6.0
  expect (celsius_at(points[points.size - 1]) - (25.0 + 60.0 / resistance / 6.0)).abs() < 0.01
}

test "a heater gives no more than its power" {
  heater = Heater { ..strong_heater, max_ramp_c_per_hour: 3600, max_heating_w_per_m2: 100.0 }
  [bottom, top] = simulate_hold(without_reaction_heat(), slab(3.0, heater), 90, 10)
    else panic("one slice has two faces")
  rise = 100.0 * 600.0 / (0.003 * density * specific_heat)
  expect ((celsius_at(bottom) + celsius_at(top)) / 2.0 - (25.0 + rise)).abs() < 0.01
}

test "an insulated slab keeps all of its resin's heat, if the mold can't cool it" {
  heater = Heater { ..strong_heater, max_heating_w_per_m2: 0.0, max_cooling_w_per_m2: 0.0 }
  for state in simulate_hold(blade(), slab(6.0, heater), 30, 720) {
    expect state.cure > 0.999
    expect (celsius_at(state) - (25.0 + 0.28 * 430_000.0 / specific_heat)).abs() < 0.1
  }
}

test "a very thin layer doesn't make the temperatures swing" {
  for state in simulate_hold(without_reaction_heat(), slab(0.001, strong_heater, 10.0), 85, 30) {
    expect 84.99 < to_celsius(state.peak_k) <= 85.0
  }
}

test "only the points that touch resin have to cure" {
  job = blade()
  laminate = Laminate(Setup(job, job.zones[2]), 6)
  expect laminate.layers.map(span => (span.first, span.last)) == [(0, 1), (1, 2), (2, 4), (4, 5)]
  expect Profile(laminate).points.map(state => state.cure) == [1.0, 0.0, 0.0, 0.0, 0.0, 0.0]
}

test "a layer has to cure even with the least resin that a job may give it" {
  var job = blade()
  job.materials["glass"].resin_mass_percent = 1.0 + F64.epsilon()
  expect judge_hold(job, slab(1.0, strong_heater), 30) == :stays_soft
}

// The times are those of the same equations in 64-bit floats.
test "the slow end of a cure isn't lost to rounding" {
  (n, min_cure_percent, hold_c, steps_per_minute, minutes) =
    each((1.4, 99.9, 70, 60, 867), (0.8, 100.0, 90, 6, 78))
  job = Job {
    ..blade(),
    min_cure_percent,
    resin: Resin { ..blade().resin, n },
    search: Search { max_minutes: 1000, steps_per_minute },
  }

  heater = Heater { ..job.zones[2].heater, max_cooling_w_per_m2: 800.0 }
  :passes(pass) = judge_hold(job, slab(4.0, heater, 6.0), hold_c) else panic("it should pass")
  expect (pass.minutes - minutes).abs() <= 1
}

// In 64-bit floats, the same equations leave it 38% cured after 2,634 minutes.
test "a root that warms for two days isn't called cured too soon" {
  set_time_limit(120s)
  resin = Resin {
    heat_j_per_g: 490.0,
    a1_per_s: 2.5,
    e1_kj_per_mol: 35.7,
    a2_per_s: 1.85e12,
    e2_kj_per_mol: 105.3,
    m: 1.2,
    n: 1.4,
  }

  search = Search { max_minutes: 2640, steps_per_minute: 60 }
  job = Job { ..blade(), room_c: 26, limit_c: 184, min_cure_percent: 85.0, resin, search }
  heater = Heater { max_c: 127, max_ramp_c_per_hour: 60, max_heating_w_per_m2: 2000.0 }
  schedule = Schedule(heater, 26).then(0, 47, 1).then(2304, 87, 1)
  :passes(pass) =
    judge(Trial(Setup(job, slab(100.0, heater, 10.0))), schedule) else panic("it should pass")
  expect pass.minutes == 2638
}

test "the thickest layer can be cut into the thinnest slices" {
  job = Job { ..blade(), search: Search { max_slice_mm: 0.1 } }
  expect Laminate(Setup(job, slab(1000.0, strong_heater)), 1).points.size == 10_001
  expect finer_laminate(Setup(job, slab(1000.0, strong_heater))).points.size == 40_001
}

test "each zone of the example behaves as the independent model says" {
  job = Job { ..blade(), limit_c: 300, search: Search { max_minutes: 500 } }
  zone = job.zones[each(0..3)]
  schedule = Schedule(zone.heater, 25).then(0, 45, 2).then(120, 85, 2)
  ramp = F64(schedule.ramps[0].end_minute)
  expected = reference.run(job, zone, 0.5, minute => {
    25.0
      + 20.0 * min(minute / ramp, 1.0)
      + 40.0 * ((minute - ramp - 120.0) / (2.0 * ramp)).clamp(0.0, 1.0)
  })

  :passes(pass) = judge(Trial(Setup(job, zone)), schedule) else panic("it should pass")
  expect (F64(to_celsius(pass.peak_k)) - expected.peak_c).abs() < 0.5
  expect (F64(pass.minutes) - (expected.cured_minute else panic("it should cure"))).abs() < 1.5
}

test "in a wait, the heater cools a thick root within its power, as the independent model says" {
  job = Job { ..blade(), limit_c: 300, search: Search { max_minutes: 400 } }
  heater = Heater { ..job.zones[0].heater, max_cooling_w_per_m2: each(800.0, 200.0, 100.0) }
  zone = slab(85.0, heater, 10.0)
  expected = reference.run(job, zone, 1.0, minute => 25.0 + (minute - 225.0).clamp(0.0, 60.0))

  :passes(pass) = judge(Trial(Setup(job, zone)), Schedule(heater, 25).then(225, 85, 1))
    else panic("it should pass")
  expect (F64(to_celsius(pass.peak_k)) - expected.peak_c).abs() < 0.5

  // With the weakest cooling, its own heat cures it before the ramp ends.
  end_minute = max(expected.cured_minute else panic("it should cure"), 285.0)
  expect (F64(pass.minutes) - end_minute).abs() < 1.5
}

test "a heater is on up to the minute that it's switched off, and no longer" {
  laminate = Laminate(Setup(without_reaction_heat(), slab(3.0, strong_heater, 10.0)), 6)
  heated = Schedule(strong_heater, 25).then(0, 85, 1)
  switched = heated.switched_off(20)
  expect profile_after(laminate, switched, 20) == profile_after(laminate, heated, 20)
  expect celsius_at(profile_after(laminate, switched, 21).points[0]) < 82.0
}

test "with its heater off, a thin slab cools through its top alone, as Newton's law says" {
  laminate = Laminate(Setup(without_reaction_heat(), slab(1.0, strong_heater, 2.0)), 60)
  schedule = Schedule(strong_heater, 25).then(0, 85, 1).switched_off(20)
  left = (-2.0 * 900.0 / (0.001 * density * specific_heat)).exp()
  for state in profile_after(laminate, schedule, 35).points {
    expect (celsius_at(state) - (25.0 + 60.0 * left)).abs() < 0.15
  }
}

test "with its heater off, a zone cures on and can heat itself, as the independent model says" {
  job = Job { ..blade(), limit_c: 300, min_cure_percent: 85.0, search: Search { max_minutes: 200 } }
  zone = slab(12.0, job.zones[0].heater, 2.0)
  off_minute = each(60, 75)
  expected = reference.run(job, zone, 0.5, minute => {
    if minute <= F64(off_minute) { min(25.0 + minute, 50.0) } else { none }
  })

  schedule = Schedule(zone.heater, 25).then(0, 50, 1).switched_off(off_minute)
  :passes(pass) = judge(Trial(Setup(job, zone)), schedule) else panic("it should pass")
  expect expected.peak_c > 70.0
  expect (F64(to_celsius(pass.peak_k)) - expected.peak_c).abs() < 0.5
  expect (F64(pass.minutes) - (expected.cured_minute else panic("it should cure"))).abs() < 1.5
}

fn judge_hold(job: Job, zone: Zone, hold_c: Int) -> Outcome {
  judge(Trial(Setup(job, zone)), Schedule(zone.heater, job.room_c).then(0, hold_c, 1))
}

test "one hold can't suit the root: a hot one scorches it, and a cool one leaves it soft" {
  job = blade()
  expect judge_hold(job, job.zones[0], 90) == :overheats
  expect judge_hold(job, job.zones[0], 35) == :stays_soft
}

test "a schedule fails if the zone would overheat while it waits, after it has cured enough" {
  job = Job { ..blade(), min_cure_percent: 5.0 }
  expect judge_hold(Job { ..job, search: Search { max_minutes: 85 } }, job.zones[0], 60)
    is :passes(_)
  expect judge_hold(job, job.zones[0], 60) == :overheats
}

test "a temperature that only reaches the limit isn't under it" {
  job = without_reaction_heat()
  expect judge_hold(Job { ..job, limit_c: 90 }, slab(1.0, strong_heater), 90) == :overheats
  expect judge_hold(Job { ..job, limit_c: 91 }, slab(1.0, strong_heater), 90) is :passes(_)
}

test "under a blanket, the root scorches even at 35 °C, as the independent model agrees" {
  job = blade()
  zone = Zone { ..job.zones[0], top_loss_w_per_m2_k: 4.0 }
  expect judge_hold(job, zone, 35) == :overheats
  expect reference.run(job, zone, 1.0, minute => min(25.0 + minute, 35.0)).peak_c > 100.0
}

// Returns the outcome with one step a minute, and then the verdict that includes the halved step.
fn judge_coarsely(hold_c: Int, limit_c: Int, max_minutes: Int) -> (Outcome, Outcome) {
  job = Job { ..blade(), limit_c, search: Search { steps_per_minute: 1, max_minutes } }
  trial = Trial(Setup(job, slab(20.0, strong_heater, 2.0)))
  schedule = Schedule(strong_heater, 25).then(0, hold_c, 1)
  (outcome(trial.full_step, trial.limits, schedule), judge(trial, schedule))
}

test "a schedule fails if it only passes with the full time step" {
  expect judge_coarsely(70, 124, 300) is (:passes(_), :overheats)
  expect judge_coarsely(60, 124, 246) is (:passes(_), :stays_soft)
}

test "a schedule lasts until it has cured with both time steps" {
  expect judge_coarsely(60, 124, 300)
    is (:passes(Pass { minutes: 246, .. }), :passes(Pass { minutes: 247, .. }))
}

test "the finest steps and slices that a job may ask for lose no heat to rounding" {
  zone = slab(12.0, strong_heater, 2.0)
  schedule = Schedule(strong_heater, 25).then(0, 80, 1)
  peaks = [(20, 0.5), (60, 0.1)].map(((steps_per_minute, max_slice_mm)) => {
    search = Search { max_minutes: 30, steps_per_minute, max_slice_mm }
    trial = Trial(Setup(Job { ..blade(), search }, zone))
    profile_after(trial.half_step, schedule, 30).peak_k()
  })

  expect to_celsius(peaks[0]) > 100.0
  expect (peaks[1] - peaks[0]).abs() < 0.1
}

test "at the ends of every range, temperatures stay finite and no colder than the room" (
  resin: Resin,
  material: Material,
  heater: Heater,
  is_thick: Bool,
  is_insulated: Bool,
) {
  search = Search { max_slice_mm: 1000.0 }
  job = Job {
    ..blade(),
    room_c: -50,
    resin,
    materials: Map.of_pairs([("glass", material)]),
    search,
  }

  zone = slab(if is_thick { 1000.0 } else { 0.001 }, heater, if is_insulated { 0.0 } else { 1e9 })
  if heater.max_c == job.room_c { return }  // Such a job is refused.

  schedule = Schedule(heater, job.room_c).then(0, heater.max_c, 1)
  finer = profile_after(finer_laminate(Setup(job, zone)), schedule, 3).points
  for state in simulate_hold(job, zone, heater.max_c, 3) + finer {
    expect state.kelvin.is_finite() and celsius_at(state) > -50.1
  }
}

// Both versions share the laminate and the thermostat, so this holds them against the job's own
// numbers, through the independent model's slices.
test "in generated roots, each step balances every point's heat and keeps to the heater's power" (
  extra_plies: u8,
) {
  job = any_root_job(1 + extra_plies % 5)
  zone = job.zones[0]
  steps_per_minute = sim.one_of([1, 2, 6])
  step_s = 60.0 / F64(steps_per_minute)
  laminate = Laminate(Setup(job, zone), steps_per_minute)
  (nodes, conductances) = reference.slice(job, zone)

  var profile = Profile(laminate)
  expect profile.points.size == nodes.size
  for step in 0..170 {
    // The heater has to climb, then hold, and then cool. Then it's switched off.
    setpoint_c = if step < 120 { zone.heater.max_c } else { job.room_c }
    is_off = step >= 150
    before = copy profile.points
    profile.step(laminate, if is_off { none } else { F64(to_kelvin(F32(setpoint_c))) })

    after_c = profile.points.map(celsius_at)
    for i, node in nodes {
      gained = F64(profile.points[i].cure) - F64(before[i].cure)
      if node.resin_kg > 0.0 {
        rate = reference.cure_rate(job.resin, F64(before[i].cure), celsius_at(before[i]))
        expect (gained - min(rate * step_s, 1.0 - F64(before[i].cure))).abs() < 1e-3 * gained + 1e-6
      }

      (above, above_c) = if i + 1 < nodes.size {
        (conductances[i], after_c[i + 1])
      } else {
        (zone.top_loss_w_per_m2_k, F64(job.room_c))
      }

      (below, below_c) = if i > 0 { (conductances[i - 1], after_c[i - 1]) } else { (0.0, 0.0) }
      stored_w = node.capacity * (after_c[i] - celsius_at(before[i])) / step_s
      lost_w = above * (after_c[i] - above_c) + below * (after_c[i] - below_c)
      heater_w =
        stored_w + lost_w - gained * node.resin_kg * 1000.0 * job.resin.heat_j_per_g / step_s

      // Rounding moves each temperature by less than this many kelvin.
      rounding_k = 0.0002
      slack_w = rounding_k * (node.capacity / step_s + above + below)
      (least_w, most_w) = if i > 0 or is_off {
        (0.0, 0.0)
      } else {
        (-zone.heater.max_cooling_w_per_m2, zone.heater.max_heating_w_per_m2)
      }

      expect least_w - slack_w <= heater_w <= most_w + slack_w
      if after_c[i] < F64(setpoint_c) - rounding_k { expect heater_w >= most_w - slack_w }
      if after_c[i] > F64(setpoint_c) + rounding_k { expect heater_w <= least_w + slack_w }
    }
  }
}

// A step may round, but that mustn't pile up over many of them.
test "however little each step adds, a cure grows by the sum of its rates" (_: u8) {
  resin = Resin { ..any_real_resin(), heat_j_per_g: 0.0 }
  job = Job { ..blade(), room_c: Sim.below(120) - 20, resin }
  steps_per_minute = sim.one_of([120, 1, 12, 40, 480])
  laminate = Laminate(Setup(job, slab(1.0, strong_heater)), steps_per_minute)

  var profile = Profile(laminate)
  start = F32(sim.one_of([0.999, 0.0, 0.3, 0.6, 0.95, 0.999_99]))
  profile.points[0].cure = start
  var expected = 0.0
  for _ in 0..1000 {
    cure = F64(profile.points[0].cure)
    rate = reference.cure_rate(resin, cure, F64(job.room_c))
    expected += min(rate * 60.0 / F64(steps_per_minute), 1.0 - cure)
    profile.step(laminate, laminate.room_k)
  }

  expect (F64(profile.points[0].cure - start) - expected).abs() < 1e-3 * expected + 2e-7
}

fn expect_heat_kept(job: Job, steps_per_minute: Int, setpoint_c: Int) {
  zone = job.zones[0]
  step_s = 60.0 / F64(steps_per_minute)
  laminate = Laminate(Setup(job, zone), steps_per_minute)
  (nodes, conductances) = reference.slice(job, zone)

  // The heat that has flowed up out of each point, in joules for each square meter.
  var profile = Profile(laminate), flowed_j = List.filled(nodes.size, 0.0)
  var gained = profile.points.map(state => F64(state.cure))
  for _ in 0..300 {
    before = copy profile.points
    profile.step(laminate, to_kelvin(F32(setpoint_c)))
    for i, state in profile.points {
      above_k = profile.points.get(i + 1)?.kelvin else F64(laminate.room_k)
      conductance = conductances.get(i) else zone.top_loss_w_per_m2_k
      flowed_j[i] += conductance * (state.kelvin - above_k) * step_s
      gained[i] += F64(state.cure - before[i].cure)
    }
  }

  for i in 1..nodes.size {
    // A gain is only rounded if it more than doubles the cure, so all of those roundings together
    // are under a cure's last place.
    state = profile.points[i]
    expect (gained[i] - F64(state.cure)).abs() < 6e-8

    reaction_j = gained[i] * nodes[i].resin_kg * 1000.0 * job.resin.heat_j_per_g
    expected_k = (flowed_j[i - 1] - flowed_j[i] + reaction_j) / nodes[i].capacity
    expect (state.kelvin - F64(laminate.room_k) - expected_k).abs() < 1e-5
  }
}

test "however little each step moves, a root keeps all the heat that it's given" (extra_plies: u8) {
  var job = any_root_job(1 + extra_plies % 3)
  job.resin.heat_j_per_g *= sim.one_of([0.001, 1.0])
  expect_heat_kept(job, sim.one_of([120, 1, 12, 40, 480]), job.room_c + sim.one_of([1, 10, 40]))
}

test "a root keeps all its heat when its resin runs away, and mostly cures in one step" {
  resin = Resin {
    heat_j_per_g: 561.7252873806987,
    a1_per_s: 5162284016.705798,
    e1_kj_per_mol: 87.4986567556169,
    a2_per_s: 109.56552075453875,
    e2_kj_per_mol: 30.0,
    m: 0.24464487484832742,
    n: 1.838888679463727,
  }

  lean = Material {
    conductivity_w_per_m_k: 0.15,
    density_kg_per_m3: 1100.0,
    specific_heat_j_per_kg_k: 800.0,
    resin_mass_percent: 20.0,
  }

  mold = Material { ..lean, conductivity_w_per_m_k: 0.3241128850839468, resin_mass_percent: 0.0 }
  rich = Material {
    ..lean,
    conductivity_w_per_m_k: 0.1527118616719961,
    density_kg_per_m3: 1309.8328246964716,
    resin_mass_percent: 43.21190253564981,
  }

  ply_mm = 43.25762823966206
  var zone =
    on_root_heater("root", [("mold", 0.5), ("rich", ply_mm), ("lean", ply_mm), ("lean", ply_mm)])
  zone.heater.max_heating_w_per_m2 = 3070.306209422578
  zone.top_loss_w_per_m2_k = 0.0
  materials = Map<Text, Material>.of_pairs([("mold", mold), ("lean", lean), ("rich", rich)])
  search = Search { max_slice_mm: ply_mm / 1.5 }
  expect_heat_kept(Job { ..blade(), resin, materials, zones: [zone], search }, 1, 65)
}

test "a colder room's setpoint climbs to the job's, and a warmer one's starts there" {
  room_c = each(10, 32)
  job = Job { ..blade(), limit_c: 300, search: Search { max_minutes: 400 } }
  heater = Heater {
    ..job.zones[0].heater,
    max_heating_w_per_m2: each(1500.0, 700.0),
    max_cooling_w_per_m2: each(800.0, 0.0),
  }

  zone = slab(30.0, heater, 10.0)
  expected = reference.run(Job { ..job, room_c }, zone, 1.0, minute => {
    min(25.0 + (minute - 90.0).clamp(0.0, 60.0), F64(room_c) + minute)
  })

  trial = Trial(Setup(job, zone, Variant { name: "hall", room_c }))
  :passes(pass) = judge(trial, Schedule(heater, 25).then(90, 85, 1)) else panic("it should pass")
  expect (F64(to_celsius(pass.peak_k)) - expected.peak_c).abs() < 1.0
  expect (F64(pass.minutes) - (expected.cured_minute else panic("it should cure"))).abs() < 1.5
}

// With no heat from the resin and no limit on the heater's power, the mold's face is its setpoint.
test "in any variant and any run, the mold climbs as its timetable asks, but never too fast" (
  _: u8,
) {
  job = Job {
    ..without_reaction_heat(),
    room_c: Sim.below(40),
    search: Search { steps_per_minute: 1 },
  }

  heater = Heater { ..strong_heater, max_ramp_c_per_hour: sim.one_of([60, 7, 47, 600, 100_000]) }
  zone = slab(1.0, heater, 5.0)
  schedule = Schedule(heater, job.room_c)
    .then(Sim.below(20), 40 + Sim.below(20), 1 + Sim.below(3))
    .then(1 + Sim.below(20), 90, 1 + Sim.below(3))

  variant = any_variant(job)
  trial = Trial(Setup(job, zone, variant))
  for laminate in [trial.full_step, trial.half_step, finer_laminate(Setup(job, zone, variant))] {
    var profile = Profile(laminate)
    for minute in 1..=90 {
      fastest_c = celsius_at(profile.points[0]) + F64(heater.max_ramp_c_per_hour) / 60.0
      profile = profile.advanced(laminate, schedule, minute)
      expected_c = min(F64(schedule.setpoint_c(minute)), fastest_c)
      expect (celsius_at(profile.points[0]) - expected_c).abs() < 0.001
    }
  }
}

test "a heater that can warm a cold mold within one step isn't held back for a minute" {
  (job, heater) = (blade(), Heater { ..strong_heater, max_ramp_c_per_hour: 6000 })
  zone = slab(3.0, heater)
  schedule = Schedule(heater, 25).then(5, 85, 1)
  winter = Trial(Setup(job, zone, Variant { name: "winter", room_c: 10 })).full_step
  unlimited = Laminate { ..winter, warm_up_c_per_hour: none }
  expect profile_after(winter, schedule, 1) == profile_after(unlimited, schedule, 1)
}

const hot = Variant { name: "hot", heat_percent: 110.0 }
const slow = Variant { name: "slow", speed_percent: 90.0 }
const scorching = Variant { name: "scorching", heat_percent: 200.0 }
const sluggish = Variant { name: "sluggish", speed_percent: 50.0 }

fn judge_with(variants: List<Variant>) -> (Outcome, Size) {
  search = Search { steps_per_minute: 1, max_minutes: 300 }
  job = Job { ..blade(), limit_c: 140, search, variants }
  schedule = Schedule(strong_heater, 25).then(0, 60, 1)
  judge_in_all(trials_of(job, slab(20.0, strong_heater, 2.0)), schedule)
}

test "a schedule's time can come from one variant, and its peak from another" {
  (:passes(alone), 1) = judge_with([]) else panic("it should pass")
  (:passes(with_hot), 2) = judge_with([hot]) else panic("it should pass")
  (:passes(with_slow), 2) = judge_with([slow]) else panic("it should pass")
  expect with_hot.minutes == alone.minutes and with_hot.peak_k > alone.peak_k
  expect with_slow.minutes > alone.minutes and with_slow.peak_k == alone.peak_k
  expect judge_with([hot, slow])
    == (:passes(Pass { minutes: with_slow.minutes, peak_k: with_hot.peak_k }), 3)
}

test "a schedule fails as it does in the first variant that it fails in" {
  expect judge_with([hot, scorching, sluggish]) == (:overheats, 2)
  expect judge_with([sluggish, scorching, hot]) == (:stays_soft, 1)
}
