// These tests run the real main on a simulated machine.
import json
import sim
import server/scenarios { CommandResult, run_command, start_command }
import ./job { Heater, Layer, Search }
import ./laminate { Laminate }
import ./plain { profile_after }
import ./samples { any_real_resin, blade, on_root_heater, pool_job }

const panel_bytes: [u8] = embed "../examples/panel.json"

fn panel() -> Text { panel_bytes.utf8_lossy() }

fn with_tool(scene: fn()) {
  scenarios.run(main, autostart: false, files: [("panel.json", panel())], scene)
}

const panel_plan = """
  Zone thick: 159 min (2 h 39 min)
    2 of 30 schedules pass, 13 overheat, 15 stay soft

    minute  heater
    0       ramp to 50 °C in 25 min
    25      hold 45 min
    70      ramp to 70 °C in 20 min
    90      hold 69 min

    layer  thickness  peak      cure at 159 min
    glass  24 mm      95.63 °C  90.11%

  Zone thin: 87 min (1 h 27 min)
    11 of 30 schedules pass, 0 overheat, 19 stay soft

    minute  heater
    0       ramp to 90 °C in 65 min
    65      hold 22 min
    87      cured; keep 90 °C until the mold opens

    layer  thickness  peak      cure at 159 min
    glass  4 mm       90.00 °C  98.94%

  Open the mold after 159 min (2 h 39 min).

  """

test "it prints each zone's shortest schedule, and one opening time" with scenarios {
  with_tool(() => {
    expect run_command("panel.json") == CommandResult { stdout: panel_plan }
    expect run_command("panel.json --plain") == CommandResult { stdout: panel_plan }
    expect run_command("-", input: panel()) == CommandResult { stdout: panel_plan }
  })
}

test "--all lists every passing schedule, shortest first" with scenarios {
  with_tool(() => {
    listed = run_command("panel.json --all").stdout
      .lines()
      .filter(line => line.contains(", peak "))
      .map(line => "{line}")
    expect run_command("panel.json --all") == run_command("panel.json --all --plain")
    expect listed.size == 2 + 11
    expect listed[..3] == [
      "  159 min, peak 95.63 °C: ramp to 50 °C in 25 min, hold 45 min, ramp to 70 °C in 20 min, hold 69 min",
      "  176 min, peak 90.00 °C: ramp to 50 °C in 25 min, hold 90 min, ramp to 90 °C in 40 min, hold 21 min",
      "  87 min, peak 90.00 °C: ramp to 90 °C in 65 min, hold 22 min",
    ]
  })
}

test "if a zone has no schedule, the others are printed, but there's no opening time"
    with scenarios {
  with_tool(() => {
    ran = run_command("-", input: panel().replace(`"max_minutes": 180`, `"max_minutes": 158`))
    expect ran.exit_code == 1
    expect ran.stdout.starts_with("Zone thick: no schedule passes\n  0 of ")
    expect ran.stdout.contains("Zone thin: 87 min")
    expect ran.stdout.ends_with("\nThe mold has no opening time, since a zone has no schedule.\n")
  })
}

test "it says so if not even one ramp fits in the time" with scenarios {
  with_tool(() => {
    ran = run_command("-", input: panel().replace(`"max_minutes": 180`, `"max_minutes": 4`))
    expect ran.exit_code == 1
    expect ran.stdout.starts_with("Zone thick: no schedule passes\n  The search has none to try")
  })
}

test "a job that can't be read or used ends the tool with 2" with scenarios {
  with_tool(() => {
    expect run_command("x")
      == CommandResult { exit_code: 2, stderr: "cureplan: \"x\": no such file or folder\n" }
    expect run_command("-", input: panel().replace(`"limit_c": 100`, `"limit_c": 20`))
      == CommandResult { exit_code: 2, stderr: "cureplan: limit_c must be above room_c\n" }
    expect run_command("").exit_code == 2
  })
}

test "a reader that goes away ends the tool with 141" with scenarios {
  with_tool(() => {
    process = start_command("panel.json")
    process.close_output()
    expect process.wait_for_exit(1m) == 141
  })
}

test "a search with too many schedules to number is refused" with scenarios {
  with_tool(() => {
    endless = panel()
      .replace(`"max_minutes": 180`, `"max_minutes": 180, "max_holds": 1000`)
      .replace(
        `"temperature_step_c": 20, "hold_step_minutes": 45`,
        `"temperature_step_c": 2, "hold_step_minutes": 1`,
      )
    expect run_command("-", input: endless) == CommandResult {
      exit_code: 2,
      stderr: "cureplan: the search has too many schedules to ever finish\n",
    }
  })
}

fn run_job(given: Job, options: Str = "") -> CommandResult {
  run_command("- {options}", input: json.encode(given))
}

const pool_plan = """
  Zone pool: 147 min (2 h 27 min)
    25 of 42 schedules pass, 5 overheat, 12 stay soft

    minute  heater
    0       ramp to 70 °C in 45 min
    45      hold 102 min

    layer  thickness  peak       cure at 147 min
    glass  4 mm       110.78 °C  96.30%
    resin  6 mm       112.51 °C  95.01%

  Open the mold after 147 min (2 h 27 min).
  Warning: zone pool peaks at 130.2 °C with finer steps and slices.
  Raise steps_per_minute, lower max_slice_mm, and plan again.

  """

test "a plan that scorches with finer steps and slices gets a warning" with scenarios {
  with_tool(() => {
    expect run_job(pool_job()) == CommandResult { exit_code: 4, stdout: pool_plan }
  })
}

test "planned again with finer ones, it gets a cooler schedule and no warning" with scenarios {
  search = Search { max_holds: 1, max_minutes: 240, steps_per_minute: 24, max_slice_mm: 0.5 }
  stdout = """
    Zone pool: 177 min (2 h 57 min)
      6 of 42 schedules pass, 6 overheat, 30 stay soft

      minute  heater
      0       ramp to 95 °C in 140 min
      140     hold 37 min

      layer  thickness  peak      cure at 177 min
      glass  4 mm       95.00 °C  98.49%
      resin  6 mm       90.56 °C  95.06%

    Open the mold after 177 min (2 h 57 min).

    """
  with_tool(() => {
    expect run_job(Job { ..pool_job(), search }) == CommandResult { stdout }
  })
}

test "the finer run goes on after the mold has opened" with scenarios {
  search = Search { max_holds: 1, max_minutes: 120 }
  stdout = """
    Zone pool: 57 min
      16 of 34 schedules pass, 5 overheat, 13 stay soft

      minute  heater
      0       ramp to 70 °C in 45 min
      45      hold 12 min

      layer  thickness  peak      cure at 57 min
      glass  4 mm       82.08 °C  42.27%
      resin  6 mm       88.54 °C  37.31%

    Open the mold after 57 min.
    Warning: zone pool peaks at 130.2 °C with finer steps and slices.
    Raise steps_per_minute, lower max_slice_mm, and plan again.

    """
  with_tool(() => {
    expect run_job(Job { ..pool_job(), min_cure_percent: 35.0, search }, "--plain")
      == CommandResult { exit_code: 4, stdout }
  })
}

test "if a zone has no schedule, the others still get their warnings, in order" with scenarios {
  var given = Job { ..pool_job(), search: Search { max_holds: 1, max_minutes: 240 } }
  given.zones.push(on_root_heater("root", [("gelcoat", 0.6), ("glass", 120.0)]))
  given.zones.push(on_root_heater("skin", [("glass", 3.0)]))
  given.zones.push(on_root_heater("bead", [("glass", 5.05), ("resin", 5.0)]))
  stdout = """
    Zone pool: 147 min (2 h 27 min)
      7 of 42 schedules pass, 5 overheat, 30 stay soft

      minute  heater
      0       ramp to 70 °C in 45 min
      45      hold 102 min

      layer  thickness  peak       cure at 147 min
      glass  4 mm       110.78 °C  96.30%
      resin  6 mm       112.51 °C  95.01%

    Zone root: no schedule passes
      0 of 42 schedules pass, 30 overheat, 12 stay soft

    Zone skin: 100 min (1 h 40 min)
      17 of 42 schedules pass, 0 overheat, 25 stay soft

      minute  heater
      0       ramp to 95 °C in 70 min
      70      hold 30 min

      layer  thickness  peak      cure at 100 min
      glass  3 mm       95.00 °C  95.06%

    Zone bead: 77 min (1 h 17 min)
      7 of 42 schedules pass, 4 overheat, 31 stay soft

      minute  heater
      0       ramp to 75 °C in 50 min
      50      hold 27 min

      layer  thickness  peak       cure at 77 min
      glass  5.05 mm    127.10 °C  95.07%
      resin  5 mm       127.43 °C  95.73%

    The mold has no opening time, since a zone has no schedule.
    Warning: zone pool peaks at 130.2 °C with finer steps and slices.
    Warning: zone bead peaks at 134.8 °C with finer steps and slices.
    Raise steps_per_minute, lower max_slice_mm, and plan again.

    """
  with_tool(() => {
    expect run_job(given) == CommandResult { exit_code: 1, stdout }
  })
}

// The peak of a zone's chosen schedule in the finer run, if it has one. Each quarter of a slice is
// a layer of its own here, so that this doesn't rely on how the program cuts them.
fn finer_peak_c(given: Job, zone: Zone) -> F32? {
  chosen = try search.plain_search(given, zone).summary().shortest
  var layers = List<Layer>()
  for layer in zone.layers {
    var slices = 1
    while layer.thickness_mm / F64(slices) > given.search.max_slice_mm { slices += 1 }
    layers.grow_by(4 * slices, Layer {
      ..layer,
      thickness_mm: layer.thickness_mm / F64(4 * slices),
    })
  }

  finer = Laminate(given, Zone { ..zone, layers }, 8 * given.search.steps_per_minute)
  points = profile_after(finer, chosen.schedule, given.search.max_minutes).points
  (try points.map(point => point.peak_k).max()) - 273.15
}

// Pools of resin with coarse steps and slices. The limit is just either side of one's finer peak.
fn any_pools(zone_count: Int) -> Job {
  var given = pool_job()
  given.resin = sim.one_of([given.resin, any_real_resin()])
  given.min_cure_percent = sim.one_of([60.0, 10.0, 90.0])
  given.zones = List.filled_by(zone_count, i => {
    on_root_heater("pool {i}", [
      ("glass", sim.one_of([4.0, 0.5, 7.0])),
      ("resin", F64(2 + Sim.below(7))),
    ])
  })

  given.search = Search {
    max_minutes: 150 - Sim.below(100),
    temperature_step_c: 15,
    hold_step_minutes: 50,
    ramp_speeds: 1,
    steps_per_minute: 1 + Sim.below(2),
    max_slice_mm: sim.one_of([5.0, 3.0, 20.0]),
  }

  if finer_peak_c(given, sim.one_of(given.zones)) is some(peak_c) {
    given.limit_c = peak_c.floor().to_int_clamped(given.room_c + 1, 999) + Sim.below(2)
  }

  given
}

test "a zone gets a warning exactly when its finer run reaches the limit" (extra_zones: u8)
    with scenarios {
  given = any_pools(1 + extra_zones % 3)
  var expected = List<Text>(), has_plan = true
  for zone in given.zones {
    peak_c = finer_peak_c(given, zone)
    has_plan &= peak_c is not none
    if peak_c is some(celsius) and celsius >= F32(given.limit_c) {
      expected.push(
        "Warning: zone {zone.name} peaks at {celsius.to_fixed(1)} °C with finer steps and slices."
      )
    }
  }

  if not expected.is_empty() {
    expected.push("Raise steps_per_minute, lower max_slice_mm, and plan again.")
  }

  with_tool(() => {
    ran = run_job(given, sim.one_of(["", "--all", "--plain", "--all --plain"]))
    lines = ran.stdout.lines().map(line => "{line}")
    opening = lines.find_where(line => line.starts_with("Open ") or line.starts_with("The mold "))
      else panic("a line should say when the mold opens")
    expect lines[opening + 1..] == expected
    expect ran.exit_code == if not has_plan { 1 } else if expected.is_empty() { 0 } else { 4 }
  })
}

fn thick_root(search: Search) -> Job {
  Job { ..blade(), zones: [on_root_heater("root", [("gelcoat", 0.6), ("glass", 85.0)])], search }
}

test "a thick root waits at room temperature before its first ramp" with scenarios {
  search = Search {
    max_minutes: 480,
    temperature_step_c: 35,
    hold_step_minutes: 120,
    ramp_speeds: 1,
  }

  stdout = """
    Zone root: 333 min (5 h 33 min)
      3 of 11 schedules pass, 7 overheat, 1 stay soft

      minute  heater
      0       wait 240 min at 25 °C
      240     ramp to 95 °C in 70 min
      310     hold 23 min

      layer    thickness  peak      cure at 333 min
      gelcoat  0.6 mm     95.18 °C  no resin
      glass    85 mm      95.38 °C  95.03%

      333 min, peak 95.38 °C: wait 240 min at 25 °C, ramp to 95 °C in 70 min, hold 23 min
      453 min, peak 95.00 °C: wait 360 min at 25 °C, ramp to 95 °C in 70 min, hold 23 min
      468 min, peak 93.28 °C: wait 240 min at 25 °C, ramp to 60 °C in 35 min, hold 193 min

    Open the mold after 333 min (5 h 33 min).

    """
  with_tool(() => {
    expect run_job(thick_root(search), "--all") == CommandResult { stdout }
  })
}

test "a wait counts toward max_holds and max_minutes, in both versions" with scenarios {
  spar = Zone {
    ..on_root_heater("spar", [("carbon", 18.0)]),
    heater: Heater { max_c: 90, max_ramp_c_per_hour: 60, max_heating_w_per_m2: 1500.0 },
    top_loss_w_per_m2_k: 8.0,
  }

  search = Search {
    max_minutes: 400,
    max_holds: 3,
    temperature_step_c: 40,
    hold_step_minutes: 110,
    ramp_speeds: 1,
  }

  given = Job { ..blade(), room_c: 20, limit_c: 130, min_cure_percent: 90.0, zones: [spar], search }
  stdout = """
    Zone spar: 114 min (1 h 54 min)
      9 of 14 schedules pass, 2 overheat, 3 stay soft

      minute  heater
      0       ramp to 50 °C in 30 min
      30      hold 84 min

      layer   thickness  peak       cure at 114 min
      carbon  18 mm      115.51 °C  91.10%

      114 min, peak 115.51 °C: ramp to 50 °C in 30 min, hold 84 min
      180 min, peak 115.51 °C: ramp to 50 °C in 30 min, hold 110 min, ramp to 90 °C in 40 min
      227 min, peak 100.96 °C: wait 110 min at 20 °C, ramp to 50 °C in 30 min, hold 87 min
      290 min, peak 100.96 °C: wait 110 min at 20 °C, ramp to 50 °C in 30 min, hold 110 min, ramp to 90 °C in 40 min
      290 min, peak 115.51 °C: ramp to 50 °C in 30 min, hold 220 min, ramp to 90 °C in 40 min
      297 min, peak 115.18 °C: wait 220 min at 20 °C, ramp to 90 °C in 70 min, hold 7 min
      400 min, peak 90.00 °C: wait 220 min at 20 °C, ramp to 50 °C in 30 min, hold 110 min, ramp to 90 °C in 40 min
      400 min, peak 100.96 °C: wait 110 min at 20 °C, ramp to 50 °C in 30 min, hold 220 min, ramp to 90 °C in 40 min
      400 min, peak 115.51 °C: ramp to 50 °C in 30 min, hold 330 min, ramp to 90 °C in 40 min

    Open the mold after 114 min (1 h 54 min).

    """
  with_tool(() => {
    expect run_job(given, "--all") == CommandResult { stdout }
    expect run_job(given, "--all --plain") == CommandResult { stdout }
  })
}
