// These tests run the real main on a simulated machine. So do those in command/, which has a file
// for each topic.
import json
import sim
import server/scenarios { CommandResult, run_command, start_command }
import ./job { Heater, Layer, Variant }
import ./samples { any_panels, panel, switching_panel }
import ./slow_models { slowest_and_opening }

pub fn with_tool(scene: fn()) {
  scenarios.run(main, autostart: false, files: [("panel.json", panel())], scene)
}

pub fn run_job(given: Job, options: Str = "") -> CommandResult {
  run_command("- {options}", input: json.encode(given))
}

pub const panel_plan = """
  Zone thick: 159 min (2 h 39 min)
    2 of 30 schedules pass, 13 overheat, 15 stay soft

    minute  heater
    0       ramp to 50 °C in 25 min
    25      hold 45 min
    70      ramp to 70 °C in 20 min
    90      hold 69 min

    layer  thickness  peak      cure at 159 min
    glass  24 mm      95.63 °C  90.11%

  Zone thin: 87 min (1 h 27 min)
    11 of 30 schedules pass, 0 overheat, 19 stay soft

    minute  heater
    0       ramp to 90 °C in 65 min
    65      hold 22 min
    87      cured; keep 90 °C until the mold opens

    layer  thickness  peak      cure at 159 min
    glass  4 mm       90.00 °C  98.94%

  Open the mold after 159 min (2 h 39 min).

  """

test "it prints each zone's shortest schedule, and one opening time" with scenarios {
  with_tool(() => {
    expect run_command("panel.json") == CommandResult { stdout: panel_plan }
    expect run_command("panel.json --plain") == CommandResult { stdout: panel_plan }
    expect run_command("-", input: panel()) == CommandResult { stdout: panel_plan }
  })
}

test "--all lists every passing schedule, shortest first" with scenarios {
  with_tool(() => {
    listed = run_command("panel.json --all").stdout
      .lines()
      .filter(line => line.contains(", peak "))
      .map(line => "{line}")
    expect run_command("panel.json --all") == run_command("panel.json --all --plain")
    expect listed.size == 2 + 11
    expect listed[..3] == [
      "  159 min, peak 95.63 °C: ramp to 50 °C in 25 min, hold 45 min, ramp to 70 °C in 20 min, hold 69 min",
      "  176 min, peak 90.00 °C: ramp to 50 °C in 25 min, hold 90 min, ramp to 90 °C in 40 min, hold 21 min",
      "  87 min, peak 90.00 °C: ramp to 90 °C in 65 min, hold 22 min",
    ]
  })
}

test "if a zone has no schedule, the others are printed, but there's no opening time"
    with scenarios {
  with_tool(() => {
    ran = run_command("-", input: panel().replace(`"max_minutes": 180`, `"max_minutes": 158`))
    expect ran.exit_code == 1
    expect ran.stdout.starts_with("Zone thick: no schedule passes\n  0 of ")
    expect ran.stdout.contains("Zone thin: 87 min")
    expect ran.stdout.ends_with("\nThe mold has no opening time, since a zone has no schedule.\n")
  })
}

test "it says so if not even one ramp fits in the time" with scenarios {
  with_tool(() => {
    ran = run_command("-", input: panel().replace(`"max_minutes": 180`, `"max_minutes": 4`))
    expect ran.exit_code == 1
    expect ran.stdout.starts_with("Zone thick: no schedule passes\n  The search has none to try")
  })
}

test "a reader that goes away ends the tool with 141" with scenarios {
  with_tool(() => {
    process = start_command("panel.json")
    process.close_output()
    expect process.wait_for_exit(1m) == 141
  })
}

test "the mold stays shut until no zone needs its cooling" with scenarios {
  var given = Job { ..switching_panel(), min_cure_percent: 50.0 }
  given.resin.heat_j_per_g = 429.6
  given.variants = [Variant { name: "hot batch", heat_percent: 106.0 }]
  zone = switching_panel().zones[0]
  zones = [("thick", 30.0, 60), ("mid", 14.0, 120), ("thin", 3.0, 120)]
  given.zones = zones.map(((name, thickness_mm, rate)) => {
    heater = Heater { ..zone.heater, max_ramp_c_per_hour: rate }
    Zone { ..zone, name, layers: [Layer { material: "glass", thickness_mm }], heater }
  })

  stdout = """
    Zone thick: 120 min (2 h 0 min)
      6 of 30 schedules pass, 14 overheat, 10 stay soft

      minute  heater
      0       ramp to 50 °C in 25 min
      25      hold 95 min
      120     cured; keep 50 °C until the mold opens

      layer  thickness  peak      cure at 124 min
      glass  30 mm      86.98 °C  51.79%

      variant    still pass  time     peak      cure at 124 min
      nominal    6           120 min  79.66 °C  51.79%
      hot batch  6           119 min  86.98 °C  52.61%

    Zone mid: 50 min
      18 of 34 schedules pass, 8 overheat, 8 stay soft

      minute  heater
      0       ramp to 70 °C in 23 min
      23      hold 27 min
      50      cured; keep 70 °C for 8 min
      58      cured; switch the heater off

      layer  thickness  peak      cure at 124 min
      glass  14 mm      98.26 °C  96.63%

      variant    still pass  time    peak      cure at 124 min
      nominal    18          50 min  92.43 °C  96.63%
      hot batch  18          49 min  98.26 °C  97.77%

    Zone thin: 37 min
      26 of 34 schedules pass, 0 overheat, 8 stay soft

      minute  heater
      0       ramp to 90 °C in 33 min
      33      hold 4 min
      37      cured; switch the heater off

      layer  thickness  peak      cure at 124 min
      glass  3 mm       92.91 °C  87.86%

      variant    still pass  time    peak      cure at 124 min
      nominal    26          37 min  91.77 °C  87.86%
      hot batch  26          37 min  92.91 °C  88.92%

    Open the mold after 124 min (2 h 4 min).
    Opening any sooner would let a zone scorch.

    """
  with_tool(() => {
    expect run_job(given, each("", "--plain")) == CommandResult { stdout }
  })
}

test "the mold opens as soon as every zone has cured and is safe without it" (variant_count: u8)
    with scenarios {
  given = Job { ..any_panels(variant_count % 3), switch_off: sim.one_of([false, true]) }
  (slowest, opening) = slowest_and_opening(given) else return
  with_tool(() => {
    ran = run_job(given, sim.one_of(["", "--all", "--plain"]))
    expect ran.stdout.contains("\nOpen the mold after {opening} min")
    expect ran.stdout.count("cure at ") == ran.stdout.count("cure at {opening} min")
    expect ran.stdout.contains(".\nOpening any sooner would let a zone scorch.\n")
      == (opening > slowest)
    expect ran.exit_code == if ran.stdout.contains("Warning: ") { 4 } else { 0 }
  })
}
