// Plans in which a zone that has cured may switch its heater off.
import server/scenarios { CommandResult, run_command }
import ../job { Job, Layer, Search, Variant, Zone }
import ../main { panel_plan, run_job, with_tool }
import ../samples { any_panels, blade, glass_panel, half_cured_panel, panel_with, switching_panel }

const switched_panel_plan = """
  Zone thick: 159 min (2 h 39 min)
    2 of 30 schedules pass, 13 overheat, 15 stay soft

    minute  heater
    0       ramp to 50 °C in 25 min
    25      hold 45 min
    70      ramp to 70 °C in 20 min
    90      hold 69 min

    layer  thickness  peak      cure at 159 min
    glass  24 mm      95.63 °C  90.11%

  Zone thin: 87 min (1 h 27 min)
    11 of 30 schedules pass, 0 overheat, 19 stay soft

    minute  heater
    0       ramp to 90 °C in 65 min
    65      hold 22 min
    87      cured; switch the heater off

    layer  thickness  peak      cure at 159 min
    glass  4 mm       90.00 °C  94.71%

  Open the mold after 159 min (2 h 39 min).

  """

test "with switch_off, a zone that has cured switches its heater off" with scenarios {
  with_tool(() => {
    expect run_command(each("-", "- --plain"), input: panel_with("switch_off", "true"))
      == CommandResult { stdout: switched_panel_plan }
  })
}

test "a switch_off of false changes nothing" with scenarios {
  with_tool(() => {
    expect run_command("-", input: panel_with("switch_off", "false"))
      == CommandResult { stdout: panel_plan }
  })
}

test "each waiting zone switches off at its own minute" with scenarios {
  var given = Job { ..blade(), switch_off: true }
  given.resin.heat_j_per_g = 424.0
  given.zones[0].layers = [Layer { material: "glass", thickness_mm: 55.0 }]
  given.zones[1].layers = [Layer { material: "carbon", thickness_mm: 30.0 }]
  given.zones[2].layers = blade().zones[2].layers[1..]
  given.search = Search {
    max_minutes: 420,
    temperature_step_c: 15,
    hold_step_minutes: 60,
    ramp_speeds: 2,
    steps_per_minute: 3,
    max_slice_mm: 4.0,
  }

  stdout = """
    Zone root: 295 min (4 h 55 min)
      15 of 270 schedules pass, 157 overheat, 98 stay soft

      minute  heater
      0       ramp to 35 °C in 10 min
      10      hold 120 min
      130     ramp to 95 °C in 120 min
      250     hold 45 min

      layer  thickness  peak      cure at 295 min
      glass  55 mm      95.39 °C  95.04%

    Zone spar: 145 min (2 h 25 min)
      98 of 270 schedules pass, 100 overheat, 72 stay soft

      minute  heater
      0       ramp to 50 °C in 25 min
      25      hold 60 min
      85      ramp to 95 °C in 45 min
      130     hold 15 min
      145     cured; switch the heater off

      layer   thickness  peak      cure at 295 min
      carbon  30 mm      95.92 °C  99.44%

    Zone tip: 146 min (2 h 26 min)
      125 of 295 schedules pass, 0 overheat, 170 stay soft

      minute  heater
      0       ramp to 90 °C in 44 min
      44      hold 102 min
      146     cured; switch the heater off

      layer  thickness  peak      cure at 295 min
      glass  2 mm       99.13 °C  99.50%
      balsa  6 mm       98.87 °C  97.11%
      glass  2 mm       89.84 °C  96.60%

    Open the mold after 295 min (4 h 55 min).

    """
  with_tool(() => { expect run_job(given) == CommandResult { stdout } })
}

test "the heater goes off at the same minute in every variant" with scenarios {
  var given = Job { ..switching_panel(), limit_c: 110 }
  given.resin.heat_j_per_g = 428.9
  given.search.max_minutes = 240
  given.variants = [
    Variant { name: "winter", room_c: 18, speed_percent: 92.0 },
    Variant { name: "hot batch", heat_percent: 105.0 },
  ]

  stdout = """
    Zone thick: 168 min (2 h 48 min)
      5 of 41 schedules pass, 15 overheat, 21 stay soft

      minute  heater
      0       ramp to 50 °C in 25 min
      25      hold 45 min
      70      ramp to 70 °C in 20 min
      90      hold 78 min

      layer  thickness  peak      cure at 168 min
      glass  24 mm      99.41 °C  90.01%

      variant    still pass  time     peak      cure at 168 min
      nominal    9           159 min  95.44 °C  91.66%
      winter     7           168 min  98.14 °C  90.01%
      hot batch  5           154 min  99.41 °C  92.40%

    Zone thin: 98 min (1 h 38 min)
      20 of 41 schedules pass, 0 overheat, 21 stay soft

      minute  heater
      0       ramp to 90 °C in 65 min
      65      hold 33 min
      98      cured; switch the heater off

      layer  thickness  peak      cure at 168 min
      glass  4 mm       90.00 °C  93.91%

      variant    still pass  time    peak      cure at 168 min
      nominal    21          87 min  90.00 °C  96.35%
      winter     20          98 min  90.00 °C  93.91%
      hot batch  20          87 min  90.00 °C  96.37%

    Open the mold after 168 min (2 h 48 min).

    """
  with_tool(() => { expect run_job(given) == CommandResult { stdout } })
}

test "--all lists the schedules with their heaters on" with scenarios {
  stdout = """
    Zone thick: 159 min (2 h 39 min)
      2 of 30 schedules pass, 13 overheat, 15 stay soft

      minute  heater
      0       ramp to 50 °C in 25 min
      25      hold 45 min
      70      ramp to 70 °C in 20 min
      90      hold 69 min

      layer  thickness  peak      cure at 159 min
      glass  24 mm      95.63 °C  90.11%

      159 min, peak 95.63 °C: ramp to 50 °C in 25 min, hold 45 min, ramp to 70 °C in 20 min, hold 69 min
      176 min, peak 90.00 °C: ramp to 50 °C in 25 min, hold 90 min, ramp to 90 °C in 40 min, hold 21 min

    Zone thin: 87 min (1 h 27 min)
      11 of 30 schedules pass, 0 overheat, 19 stay soft

      minute  heater
      0       ramp to 90 °C in 65 min
      65      hold 22 min
      87      cured; switch the heater off

      layer  thickness  peak      cure at 159 min
      glass  4 mm       90.00 °C  94.71%

      87 min, peak 90.00 °C: ramp to 90 °C in 65 min, hold 22 min
      116 min, peak 90.00 °C: ramp to 70 °C in 45 min, hold 45 min, ramp to 90 °C in 20 min, hold 6 min
      127 min, peak 90.00 °C: ramp to 50 °C in 25 min, hold 45 min, ramp to 90 °C in 40 min, hold 17 min
      130 min, peak 90.00 °C: ramp to 30 °C in 5 min, hold 45 min, ramp to 90 °C in 60 min, hold 20 min
      131 min, peak 90.00 °C: wait 45 min at 25 °C, ramp to 90 °C in 65 min, hold 21 min
      140 min, peak 70.00 °C: ramp to 70 °C in 45 min, hold 95 min
      155 min, peak 90.00 °C: ramp to 70 °C in 45 min, hold 90 min, ramp to 90 °C in 20 min
      167 min, peak 90.00 °C: ramp to 50 °C in 25 min, hold 90 min, ramp to 90 °C in 40 min, hold 12 min
      171 min, peak 70.00 °C: ramp to 50 °C in 25 min, hold 45 min, ramp to 70 °C in 20 min, hold 81 min
      174 min, peak 90.00 °C: ramp to 30 °C in 5 min, hold 90 min, ramp to 90 °C in 60 min, hold 19 min
      175 min, peak 90.00 °C: wait 90 min at 25 °C, ramp to 90 °C in 65 min, hold 20 min

    Open the mold after 159 min (2 h 39 min).

    """
  with_tool(() => {
    expect run_job(switching_panel(), each("--all --plain", "--all")) == CommandResult { stdout }
  })
}

test "no zone whose time is the opening time switches off" with scenarios {
  var given = switching_panel()
  [thick, thin] = switching_panel().zones else panic("the panel has two zones")
  given.zones = [thin, Zone { ..thick, name: "left" }, Zone { ..thick, name: "right" }]
  stdout = """
    Zone thin: 87 min (1 h 27 min)
      11 of 30 schedules pass, 0 overheat, 19 stay soft

      minute  heater
      0       ramp to 90 °C in 65 min
      65      hold 22 min
      87      cured; switch the heater off

      layer  thickness  peak      cure at 159 min
      glass  4 mm       90.00 °C  94.71%

    Zone left: 159 min (2 h 39 min)
      2 of 30 schedules pass, 13 overheat, 15 stay soft

      minute  heater
      0       ramp to 50 °C in 25 min
      25      hold 45 min
      70      ramp to 70 °C in 20 min
      90      hold 69 min

      layer  thickness  peak      cure at 159 min
      glass  24 mm      95.63 °C  90.11%

    Zone right: 159 min (2 h 39 min)
      2 of 30 schedules pass, 13 overheat, 15 stay soft

      minute  heater
      0       ramp to 50 °C in 25 min
      25      hold 45 min
      70      ramp to 70 °C in 20 min
      90      hold 69 min

      layer  thickness  peak      cure at 159 min
      glass  24 mm      95.63 °C  90.11%

    Open the mold after 159 min (2 h 39 min).

    """
  with_tool(() => { expect run_job(given) == CommandResult { stdout } })
}

test "no zone switches off if the mold has no opening time" with scenarios {
  var given = switching_panel()
  given.zones.push(Zone { ..given.zones[1], name: "cold" })
  given.zones[2].heater.max_c = 45
  stdout = """
    Zone thick: 159 min (2 h 39 min)
      2 of 30 schedules pass, 13 overheat, 15 stay soft

      minute  heater
      0       ramp to 50 °C in 25 min
      25      hold 45 min
      70      ramp to 70 °C in 20 min
      90      hold 69 min

      layer  thickness  peak      cure at 159 min
      glass  24 mm      95.63 °C  90.11%

    Zone thin: 87 min (1 h 27 min)
      11 of 30 schedules pass, 0 overheat, 19 stay soft

      minute  heater
      0       ramp to 90 °C in 65 min
      65      hold 22 min

      layer  thickness  peak      cure at 87 min
      glass  4 mm       90.00 °C  90.34%

    Zone cold: no schedule passes
      0 of 4 schedules pass, 0 overheat, 4 stay soft

    The mold has no opening time, since a zone has no schedule.

    """
  with_tool(() => {
    expect run_job(given) == CommandResult { exit_code: 1, stdout }
  })
}

test "a zone that would scorch without its heater's cooling switches off later" with scenarios {
  with_tool(() => {
    ran = run_job(half_cured_panel())
    expect ran.exit_code == 0
    expect ran.stdout.ends_with("""
        45      hold 18 min
        63      cured; keep 70 °C for 3 min
        66      cured; switch the heater off

        layer  thickness  peak      cure at 115 min
        glass  4 mm       99.09 °C  97.61%

      Open the mold after 115 min (1 h 55 min).
      Opening any sooner would let a zone scorch.

      """)
  })
}

test "a zone under a perfect blanket keeps its heater on until the mold opens" with scenarios {
  zones = [glass_panel("thick", 12.0, 20.0), glass_panel("thin", 4.0, 0.0)]
  var given = Job { ..switching_panel(), limit_c: 105, min_cure_percent: 50.0, zones }
  given.resin.heat_j_per_g = 434.5
  stdout = """
    Zone thick: 79 min (1 h 19 min)
      14 of 30 schedules pass, 0 overheat, 16 stay soft

      minute  heater
      0       ramp to 90 °C in 65 min
      65      hold 14 min

      layer  thickness  peak      cure at 79 min
      glass  12 mm      90.00 °C  51.29%

    Zone thin: 63 min (1 h 3 min)
      20 of 30 schedules pass, 0 overheat, 10 stay soft

      minute  heater
      0       ramp to 70 °C in 45 min
      45      hold 18 min
      63      cured; keep 70 °C until the mold opens

      layer  thickness  peak      cure at 79 min
      glass  4 mm       71.55 °C  67.84%

    Open the mold after 79 min (1 h 19 min).

    """
  with_tool(() => { expect run_job(given) == CommandResult { stdout } })
}

test "a zone with no safe minute before the opening is printed as without switch_off"
    with scenarios {
  var given = half_cured_panel()
  given.zones[0].layers[0].thickness_mm = 8.0
  with_tool(() => {
    ran = run_job(given)
    expect ran.stdout.contains("  63      cured; keep 70 °C until the mold opens\n")
    expect ran == run_job(Job { ..given, switch_off: false })
  })
}

// The lines with a count, a chosen schedule or its time, a schedule of --all or the opening time.
fn search_lines(stdout: Str) -> List<Text> {
  marks = ["Zone ", " schedules pass", " ramp ", " hold ", " wait ", "Open ", "no opening time"]
  stdout.lines().filter(line => marks.any(mark => line.contains(mark))).map(line => "{line}")
}

test "switch_off changes nothing that the search found, in either version" (variant_count: u8)
    with scenarios {
  given = any_panels(variant_count % 2)
  with_tool(() => {
    switched = run_job(given, "--all")
    kept = run_job(Job { ..given, switch_off: false }, "--all")
    expect switched.exit_code is 0 | 1 | 4
    expect search_lines(switched.stdout) == search_lines(kept.stdout)
    expect run_job(given, "--all --plain") == switched
  })
}
