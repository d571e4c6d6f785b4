// When the command says to open the mold.
import sim
import server/scenarios { CommandResult }
import ../job { Heater, Job, Layer, Search, Variant, Zone }
import ../main { run_job, with_tool }
import ../samples { any_panels, glass_panel, panel_job, switching_panel }
import ../slow_models { slowest_and_opening }

test "the mold stays shut until no zone needs its cooling" with scenarios {
  var given = Job { ..switching_panel(), min_cure_percent: 50.0 }
  given.resin.heat_j_per_g = 429.6
  given.variants = [Variant { name: "hot batch", heat_percent: 106.0 }]
  zone = switching_panel().zones[0]
  zones = [("thick", 30.0, 60), ("mid", 14.0, 120), ("thin", 3.0, 120)]
  given.zones = zones.map(((name, thickness_mm, rate)) => {
    heater = Heater { ..zone.heater, max_ramp_c_per_hour: rate }
    Zone { ..zone, name, layers: [Layer { material: "glass", thickness_mm }], heater }
  })

  stdout = """
    Zone thick: 120 min (2 h 0 min)
      6 of 30 schedules pass, 14 overheat, 10 stay soft

      minute  heater
      0       ramp to 50 °C in 25 min
      25      hold 95 min
      120     cured; keep 50 °C until the mold opens

      layer  thickness  peak      cure at 124 min
      glass  30 mm      86.98 °C  51.79%

      variant    still pass  time     peak      cure at 124 min
      nominal    6           120 min  79.66 °C  51.79%
      hot batch  6           119 min  86.98 °C  52.61%

    Zone mid: 50 min
      18 of 34 schedules pass, 8 overheat, 8 stay soft

      minute  heater
      0       ramp to 70 °C in 23 min
      23      hold 27 min
      50      cured; keep 70 °C for 8 min
      58      cured; switch the heater off

      layer  thickness  peak      cure at 124 min
      glass  14 mm      98.26 °C  96.63%

      variant    still pass  time    peak      cure at 124 min
      nominal    18          50 min  92.43 °C  96.63%
      hot batch  18          49 min  98.26 °C  97.77%

    Zone thin: 37 min
      26 of 34 schedules pass, 0 overheat, 8 stay soft

      minute  heater
      0       ramp to 90 °C in 33 min
      33      hold 4 min
      37      cured; switch the heater off

      layer  thickness  peak      cure at 124 min
      glass  3 mm       92.91 °C  87.86%

      variant    still pass  time    peak      cure at 124 min
      nominal    26          37 min  91.77 °C  87.86%
      hot batch  26          37 min  92.91 °C  88.92%

    Open the mold after 124 min (2 h 4 min).
    Opening any sooner would let a zone scorch.

    """
  with_tool(() => {
    expect run_job(given, each("", "--plain")) == CommandResult { stdout }
  })
}

test "with no sooner minute safe, the mold opens at max_minutes, and says why" with scenarios {
  var skin = glass_panel("skin", 1.0, 0.0)
  skin.heater = Heater { ..skin.heater, max_c: 60, max_ramp_c_per_hour: 600 }
  search = Search { max_minutes: 30, max_holds: 1, temperature_step_c: 10, ramp_speeds: 2 }
  var given = Job { ..panel_job(), limit_c: 61, min_cure_percent: 10.0, zones: [skin], search }
  given.resin.heat_j_per_g = 432.6
  stdout = """
    Zone skin: 17 min
      4 of 8 schedules pass, 0 overheat, 4 stay soft

      minute  heater
      0       ramp to 60 °C in 4 min
      4       hold 13 min
      17      cured; keep 60 °C until the mold opens

      layer  thickness  peak      cure at 30 min
      glass  1 mm       60.05 °C  22.61%

      17 min, peak 60.05 °C: ramp to 60 °C in 4 min, hold 13 min
      19 min, peak 60.05 °C: ramp to 60 °C in 8 min, hold 11 min
      27 min, peak 50.03 °C: ramp to 50 °C in 3 min, hold 24 min
      28 min, peak 50.03 °C: ramp to 50 °C in 6 min, hold 22 min

    Open the mold after 30 min.
    Opening any sooner would let a zone scorch.

    """
  with_tool(() => { expect run_job(given, "--all") == CommandResult { stdout } })
}

test "the mold stays shut for a zone that was safe before another put the opening off"
    with scenarios {
  var weak = glass_panel("weak", 6.0, 4.0), strong = glass_panel("strong", 6.0, 3.5)
  strong.heater = Heater { ..strong.heater, max_c: 60, max_ramp_c_per_hour: 600 }
  weak.heater = Heater { ..strong.heater, max_heating_w_per_m2: 200.0 }
  search = Search {
    max_minutes: 150,
    max_holds: 1,
    temperature_step_c: 40,
    ramp_speeds: 1,
    steps_per_minute: 1,
  }

  var given = Job {
    ..panel_job(),
    limit_c: 90,
    min_cure_percent: 5.0,
    zones: [weak, strong],
    search,
  }

  given.resin.heat_j_per_g = 425.7
  stdout = """
    Zone weak: 28 min
      1 of 1 schedules pass, 0 overheat, 0 stay soft

      minute  heater
      0       ramp to 60 °C in 4 min
      4       hold 24 min
      28      cured; keep 60 °C until the mold opens

      layer  thickness  peak      cure at 46 min
      glass  6 mm       60.13 °C  17.41%

    Zone strong: 13 min
      1 of 1 schedules pass, 0 overheat, 0 stay soft

      minute  heater
      0       ramp to 60 °C in 4 min
      4       hold 9 min
      13      cured; keep 60 °C until the mold opens

      layer  thickness  peak      cure at 46 min
      glass  6 mm       60.33 °C  33.93%

    Open the mold after 46 min.
    Opening any sooner would let a zone scorch.

    """
  with_tool(() => { expect run_job(given) == CommandResult { stdout } })
}

test "the mold opens as soon as every zone has cured and is safe without it" (variant_count: u8)
    with scenarios {
  given = Job { ..any_panels(variant_count % 3), switch_off: sim.one_of([false, true]) }
  (slowest, opening) = slowest_and_opening(given) else return
  with_tool(() => {
    ran = run_job(given, sim.one_of(["", "--all", "--plain"]))
    expect ran.stdout.contains("\nOpen the mold after {opening} min")
    expect ran.stdout.count("cure at ") == ran.stdout.count("cure at {opening} min")
    expect ran.stdout.contains(".\nOpening any sooner would let a zone scorch.\n")
      == (opening > slowest)
    expect ran.exit_code == if ran.stdout.contains("Warning: ") { 4 } else { 0 }
  })
}
