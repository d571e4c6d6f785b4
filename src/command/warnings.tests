// The finer run's warnings, as the command prints them.
import sim
import server/scenarios { CommandResult }
import ../job { Heater, Job, Resin, Search, Variant, Zone, nominal }
import ../main { run_job, with_tool }
import ../samples {
  any_real_resin, blade, deep_pool, glass_panel, on_root_heater, panel_job, pool_job, strong_heater,
  switching_panel, warmest_room_c, with_any_variants,
}
import ../schedule { Schedule }
import ../search { plain_search }
import ../slow_models { expected_warnings, slow_finer_laminate, peak_c_of, slowest_and_opening }

const pool_plan = """
  Zone pool: 147 min (2 h 27 min)
    25 of 42 schedules pass, 5 overheat, 12 stay soft

    minute  heater
    0       ramp to 70 °C in 45 min
    45      hold 102 min

    layer  thickness  peak       cure at 147 min
    glass  4 mm       110.78 °C  96.30%
    resin  6 mm       112.51 °C  95.01%

  Open the mold after 147 min (2 h 27 min).
  Warning: zone pool peaks at 130.2 °C with finer steps and slices.
  Raise steps_per_minute, lower max_slice_mm, and plan again.

  """

test "a plan that scorches with finer steps and slices gets a warning" with scenarios {
  with_tool(() => {
    expect run_job(pool_job()) == CommandResult { exit_code: 4, stdout: pool_plan }
  })
}

test "with finer steps and slices, the pool gets a cooler schedule and no warning" with scenarios {
  search = Search { max_holds: 1, max_minutes: 240, steps_per_minute: 24, max_slice_mm: 0.5 }
  stdout = """
    Zone pool: 177 min (2 h 57 min)
      6 of 42 schedules pass, 6 overheat, 30 stay soft

      minute  heater
      0       ramp to 95 °C in 140 min
      140     hold 37 min

      layer  thickness  peak      cure at 177 min
      glass  4 mm       95.00 °C  98.49%
      resin  6 mm       90.56 °C  95.06%

    Open the mold after 177 min (2 h 57 min).

    """
  with_tool(() => {
    expect run_job(Job { ..pool_job(), search }) == CommandResult { stdout }
  })
}

test "the finer run goes on after the mold has opened" with scenarios {
  search = Search { max_minutes: 120, max_holds: 1, temperature_step_c: 10 }
  var given = Job { ..pool_job(), limit_c: 138, min_cure_percent: 20.0, search }
  given.resin.heat_j_per_g = 426.6
  given.zones[0].heater = Heater {
    max_c: 60,
    max_ramp_c_per_hour: 60,
    max_heating_w_per_m2: 1500.0,
  }

  stdout = """
    Zone pool: 93 min (1 h 33 min)
      4 of 12 schedules pass, 5 overheat, 3 stay soft

      minute  heater
      0       ramp to 50 °C in 75 min
      75      hold 18 min

      layer  thickness  peak      cure at 93 min
      glass  4 mm       56.39 °C  25.81%
      resin  6 mm       56.18 °C  20.26%

    Open the mold after 93 min (1 h 33 min).
    Warning: zone pool peaks at 143.7 °C with finer steps and slices.
    Raise steps_per_minute, lower max_slice_mm, and plan again.

    """
  with_tool(() => {
    expect run_job(given) == CommandResult { exit_code: 4, stdout }
  })

  // A run that stopped at the opening would have had nothing to warn of.
  zone = given.zones[0]
  schedule = Schedule(zone.heater, 25).then(0, 50, 3)
  expect peak_c_of(slow_finer_laminate(given, zone, nominal), schedule, 93) < 60.0
}

test "a warning comes after the line that says why the mold opens late" with scenarios {
  search = Search { max_holds: 1, max_minutes: 120 }
  var given = Job { ..pool_job(), min_cure_percent: 35.0, search }
  given.resin.heat_j_per_g = 430.31
  stdout = """
    Zone pool: 57 min
      16 of 34 schedules pass, 5 overheat, 13 stay soft

      minute  heater
      0       ramp to 70 °C in 45 min
      45      hold 12 min
      57      cured; keep 70 °C until the mold opens

      layer  thickness  peak       cure at 66 min
      glass  4 mm       108.29 °C  65.38%
      resin  6 mm       112.35 °C  73.30%

    Open the mold after 66 min (1 h 6 min).
    Opening any sooner would let a zone scorch.
    Warning: zone pool peaks at 130.9 °C with finer steps and slices.
    Raise steps_per_minute, lower max_slice_mm, and plan again.

    """
  with_tool(() => {
    expect run_job(given, "--plain") == CommandResult { exit_code: 4, stdout }
  })
}

test "a plan that opens on a soft zone with finer steps and slices gets a warning" with scenarios {
  given = deep_pool(Search { max_minutes: 180, temperature_step_c: 15 })
  stdout = """
    Zone pool: 141 min (2 h 21 min)
      10 of 384 schedules pass, 284 overheat, 90 stay soft

      minute  heater
      0       ramp to 40 °C in 30 min
      30      hold 60 min
      90      ramp to 55 °C in 45 min
      135     hold 6 min

      layer  thickness  peak       cure at 141 min
      resin  12 mm      144.80 °C  95.93%

    Open the mold after 141 min (2 h 21 min).
    Warning: zone pool is only 88.9% cured with finer steps and slices.
    Raise steps_per_minute, lower max_slice_mm, and plan again.

    """
  with_tool(() => {
    expect run_job(given) == CommandResult { exit_code: 4, stdout }
  })
}

// A resin that cures at one rate whatever its temperature, with steps of a minute and one slice.
fn coarse_skin(heat_j_per_g: F64, max_minutes: Size) -> Job {
  var given = panel_job()
  given.resin = Resin {
    ..given.resin,
    heat_j_per_g,
    a1_per_s: 0.005,
    e1_kj_per_mol: 0.0,
    a2_per_s: 0.0,
    n: 1.0,
  }

  heater = Heater {
    max_c: 40,
    max_ramp_c_per_hour: 600,
    max_heating_w_per_m2: 1e5,
    max_cooling_w_per_m2: 1e5,
  }

  given.zones = [Zone { ..glass_panel("skin", 12.0, 1000.0), heater }]
  given.search = Search {
    max_minutes,
    max_holds: 1,
    temperature_step_c: 10,
    ramp_speeds: 1,
    steps_per_minute: 1,
    max_slice_mm: 40.0,
  }

  given
}

// The finer run's cure is 70.57%.
test "a finer cure that's less than a point short gets no warning" with scenarios {
  given = Job { ..coarse_skin(431.4, 8), min_cure_percent: 71.0 }
  stdout = """
    Zone skin: 4 min
      2 of 2 schedules pass, 0 overheat, 0 stay soft

      minute  heater
      0       ramp to 30 °C in 1 min
      1       hold 3 min

      layer  thickness  peak      cure at 4 min
      glass  12 mm      30.68 °C  72.75%

    Open the mold after 4 min.

    """
  with_tool(() => { expect run_job(given) == CommandResult { stdout } })
}

test "a plan that ends at max_minutes can get both warnings from one finer run" with scenarios {
  given = Job { ..coarse_skin(432.1, 5), limit_c: 57, min_cure_percent: 80.0 }
  stdout = """
    Zone skin: 5 min
      2 of 2 schedules pass, 0 overheat, 0 stay soft

      minute  heater
      0       ramp to 30 °C in 1 min
      1       hold 4 min

      layer  thickness  peak      cure at 5 min
      glass  12 mm      30.69 °C  80.31%

    Open the mold after 5 min.
    Warning: zone skin peaks at 58.1 °C with finer steps and slices.
    Warning: zone skin is only 78.3% cured with finer steps and slices.
    Raise steps_per_minute, lower max_slice_mm, and plan again.

    """
  with_tool(() => {
    expect run_job(given, "--plain") == CommandResult { exit_code: 4, stdout }
  })
}

// Each of the finer run's 24 steps cures 3.75% of what's left, which makes 60.04%.
test "a cure may fall one point short, and its warning comes after the peak's" with scenarios {
  (min_cure_percent, soft) = each(
    (61.0, ""),
    (61.1, "Warning: zone skin is only 60.0% cured with finer steps and slices.\n"),
  )
  resin = Resin { ..blade().resin, a1_per_s: 0.005, e1_kj_per_mol: 0.0, a2_per_s: 0.0, n: 1.0 }
  skin = Zone {
    ..on_root_heater("skin", [("glass", 12.0)]),
    heater: Heater { ..strong_heater, max_c: 40 },
    top_loss_w_per_m2_k: 1000.0,
  }

  search = Search { max_minutes: 4, max_holds: 1, steps_per_minute: 1, max_slice_mm: 40.0 }
  with_tool(() => {
    ran = run_job(Job { ..blade(), limit_c: 50, min_cure_percent, resin, zones: [skin], search })
    expect ran.exit_code == 4
    expect ran.stdout.ends_with("""
      Open the mold after 3 min.
      Warning: zone skin peaks at 57.2 °C with finer steps and slices.
      {soft}Raise steps_per_minute, lower max_slice_mm, and plan again.

      """)
  })
}

test "if a zone has no schedule, the others still get their warnings, in order" with scenarios {
  var given = Job { ..pool_job(), search: Search { max_holds: 1, max_minutes: 240 } }
  given.zones.push(on_root_heater("root", [("gelcoat", 0.6), ("glass", 120.0)]))
  given.zones.push(on_root_heater("skin", [("glass", 3.0)]))
  given.zones.push(on_root_heater("bead", [("glass", 5.05), ("resin", 5.0)]))
  stdout = """
    Zone pool: 147 min (2 h 27 min)
      7 of 42 schedules pass, 5 overheat, 30 stay soft

      minute  heater
      0       ramp to 70 °C in 45 min
      45      hold 102 min

      layer  thickness  peak       cure at 147 min
      glass  4 mm       110.78 °C  96.30%
      resin  6 mm       112.51 °C  95.01%

    Zone root: no schedule passes
      0 of 42 schedules pass, 30 overheat, 12 stay soft

    Zone skin: 100 min (1 h 40 min)
      17 of 42 schedules pass, 0 overheat, 25 stay soft

      minute  heater
      0       ramp to 95 °C in 70 min
      70      hold 30 min

      layer  thickness  peak      cure at 100 min
      glass  3 mm       95.00 °C  95.06%

    Zone bead: 77 min (1 h 17 min)
      7 of 42 schedules pass, 4 overheat, 31 stay soft

      minute  heater
      0       ramp to 75 °C in 50 min
      50      hold 27 min

      layer  thickness  peak       cure at 77 min
      glass  5.05 mm    127.10 °C  95.07%
      resin  5 mm       127.43 °C  95.73%

    The mold has no opening time, since a zone has no schedule.
    Warning: zone pool peaks at 130.2 °C with finer steps and slices.
    Warning: zone bead peaks at 134.8 °C with finer steps and slices.
    Raise steps_per_minute, lower max_slice_mm, and plan again.

    """
  with_tool(() => {
    expect run_job(given) == CommandResult { exit_code: 1, stdout }
  })
}

test "with no opening time, each variant's finer cure is taken at the zone's own time"
    with scenarios {
  var given = deep_pool(Search { max_minutes: 150, temperature_step_c: 15, hold_step_minutes: 60 })
  given.zones.push(Zone { ..on_root_heater("cold", [("glass", 4.0)]), top_loss_w_per_m2_k: 5.0 })
  given.zones[1].heater.max_c = 40
  given.variants = [
    Variant { name: "slow", speed_percent: 99.6 },
    Variant { name: "rich", heat_percent: 100.2 },
  ]
  stdout = """
    Zone pool: 141 min (2 h 21 min)
      1 of 52 schedules pass, 39 overheat, 12 stay soft

      minute  heater
      0       ramp to 40 °C in 30 min
      30      hold 60 min
      90      ramp to 55 °C in 45 min
      135     hold 6 min

      layer  thickness  peak       cure at 141 min
      resin  12 mm      147.92 °C  95.93%

      variant  still pass  time     peak       cure at 141 min
      nominal  1           141 min  144.80 °C  95.93%
      slow     1           140 min  147.92 °C  96.76%
      rich     1           140 min  147.67 °C  97.25%

    Zone cold: no schedule passes
      0 of 8 schedules pass, 0 overheat, 8 stay soft

      variant  still pass
      nominal  0
      slow     0
      rich     0

    The mold has no opening time, since a zone has no schedule.
    Warning: zone pool is only 88.9% cured with finer steps and slices.
    Warning: zone pool is only 91.9% cured with finer steps and slices, in variant slow.
    Warning: zone pool is only 92.3% cured with finer steps and slices, in variant rich.
    Raise steps_per_minute, lower max_slice_mm, and plan again.

    """
  with_tool(() => {
    expect run_job(given) == CommandResult { exit_code: 1, stdout }
  })
}

test "nominal and each variant get their own warnings" with scenarios {
  variants: List<Variant> = [
    Variant { name: "lean", heat_percent: 99.5 },
    Variant { name: "fast", speed_percent: 101.5 },
  ]

  given = Job { ..pool_job(), search: Search { max_holds: 1, max_minutes: 240 }, variants }
  stdout = """
    Zone pool: 171 min (2 h 51 min)
      7 of 42 schedules pass, 5 overheat, 30 stay soft

      minute  heater
      0       ramp to 70 °C in 45 min
      45      hold 126 min

      layer  thickness  peak       cure at 171 min
      glass  4 mm       120.14 °C  96.90%
      resin  6 mm       121.10 °C  95.03%

      variant  still pass  time     peak       cure at 171 min
      nominal  7           147 min  112.51 °C  95.81%
      lean     7           171 min  107.65 °C  95.03%
      fast     7           101 min  121.10 °C  97.04%

    Open the mold after 171 min (2 h 51 min).
    Warning: zone pool peaks at 130.2 °C with finer steps and slices.
    Warning: zone pool peaks at 137.1 °C with finer steps and slices, in variant fast.
    Raise steps_per_minute, lower max_slice_mm, and plan again.

    """
  with_tool(() => {
    expect run_job(given) == CommandResult { exit_code: 4, stdout }
  })
}

test "a variant's warning is enough for exit code 4, and warnings come by zone" with scenarios {
  var given = Job { ..pool_job(), limit_c: 131, search: Search { max_holds: 1, max_minutes: 240 } }
  given.zones.push(Zone { ..given.zones[0], name: "twin" })
  given.variants = ["z", "a"].map(name => Variant { name, speed_percent: 101.5 })
  with_tool(() => {
    ran = run_job(given)
    expect ran.exit_code == 4
    expect ran.stdout.ends_with("""
      Open the mold after 147 min (2 h 27 min).
      Warning: zone pool peaks at 137.1 °C with finer steps and slices, in variant z.
      Warning: zone pool peaks at 137.1 °C with finer steps and slices, in variant a.
      Warning: zone twin peaks at 137.1 °C with finer steps and slices, in variant z.
      Warning: zone twin peaks at 137.1 °C with finer steps and slices, in variant a.
      Raise steps_per_minute, lower max_slice_mm, and plan again.

      """)
  })
}

test "the finer run switches the heater off too, and doesn't change when it goes off"
    with scenarios {
  var given = Job { ..switching_panel(), limit_c: 81, min_cure_percent: 10.0 }
  given.zones[1].layers[0].thickness_mm = 2.0
  given.zones[1].top_loss_w_per_m2_k = 1.0
  with_tool(() => {
    expect run_job(Job { ..given, switch_off: false }).exit_code == 0
    ran = run_job(given)
    expect ran.exit_code == 4
    expect ran.stdout.contains("  50      cured; switch the heater off\n")
    expect ran.stdout.contains("Warning: zone thin peaks at 81.1 °C with finer steps and slices.\n")
  })
}

fn expect_warnings(given: Job) {
  times = slowest_and_opening(given)
  opening_minute = times.map(((_, minute)) => minute)
  is_late = times is some((slowest, minute)) and minute > slowest
  has_plan = opening_minute is not none
  var expected = given.zones.flat_map(zone => expected_warnings(given, zone, opening_minute))
  if not expected.is_empty() {
    expected.push("Raise steps_per_minute, lower max_slice_mm, and plan again.")
  }

  with_tool(() => {
    ran = run_job(given, sim.one_of(["", "--all", "--plain", "--all --plain"]))
    lines = ran.stdout.lines().map(line => "{line}")
    opening = lines.find_where(line => line.starts_with("Open ") or line.starts_with("The mold "))
      else panic("a line should say when the mold opens")
    if is_late {
      expect lines[opening + 1] == "Opening any sooner would let a zone scorch."
    }

    expect lines[opening + 1 + Int(is_late)..] == expected
    expect ran.exit_code == if not has_plan { 1 } else if expected.is_empty() { 0 } else { 4 }
  })
}

// Pools of resin with coarse steps and slices. The limit is just either side of one's finer peak.
fn any_pools(zone_count: Int, variant_count: Int) -> Job {
  var given = pool_job()
  given.resin = sim.one_of([given.resin, any_real_resin()])
  given.min_cure_percent = sim.one_of([60.0, 10.0, 90.0])
  given.zones = List.filled_by(zone_count, i => {
    on_root_heater("pool {i}", [
      ("glass", sim.one_of([4.0, 0.5, 7.0])),
      ("resin", F64(2 + Sim.below(7))),
    ])
  })

  given.search = Search {
    max_minutes: 150 - Sim.below(100),
    temperature_step_c: 15,
    hold_step_minutes: 50,
    ramp_speeds: 1,
    steps_per_minute: 1 + Sim.below(2),
    max_slice_mm: sim.one_of([5.0, 3.0, 20.0]),
  }

  given = with_any_variants(given, variant_count)
  variant = copy sim.one_of(given.nominal_and_variants())
  zone = copy sim.one_of(given.zones)
  if plain_search(given, zone).summary().shortest is some(chosen) {
    peak_c = peak_c_of(
      slow_finer_laminate(given, zone, variant),
      chosen.schedule,
      given.search.max_minutes,
    )
    given.limit_c = peak_c.floor().to_int_clamped(warmest_room_c(given) + 1, 999) + Sim.below(2)
  }

  given
}

test "a zone gets a warning exactly when its finer run scorches or is soft" (extra_zones: u8)
    with scenarios {
  expect_warnings(any_pools(1 + extra_zones % 3, 0))
}

test "each variant gets just its own warnings, by zone and then in order" (extra_zones: u8)
    with scenarios {
  expect_warnings(any_pools(1 + extra_zones % 2, 1 + Sim.below(2)))
}

// These resins cure in a few steps, which puts their cure too high by anything up to many points.
test "fast resins get just the right warnings, with the heaters on or off" (extra_zones: u8)
    with scenarios {
  var given = Job { ..blade(), limit_c: 60 + Sim.below(60), switch_off: sim.one_of([false, true]) }
  given.min_cure_percent = F64(20 + Sim.below(80))
  given.resin = Resin {
    ..given.resin,
    heat_j_per_g: F64(Sim.below(300)),
    a1_per_s: F64(2 + Sim.below(10)) / 1000.0,
    e1_kj_per_mol: 0.0,
  }

  given.zones = List.filled_by(1 + extra_zones % 2, i => {
    zone = on_root_heater("skin {i}", [("glass", F64(1 + Sim.below(6)))])
    Zone { ..zone, heater: Heater { ..zone.heater, max_ramp_c_per_hour: 150 + Sim.below(900) } }
  })

  given.search = Search { max_minutes: 12, temperature_step_c: 20, steps_per_minute: 1 }
  expect_warnings(with_any_variants(given, Sim.below(3)))
}
