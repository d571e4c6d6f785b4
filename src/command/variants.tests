// Plans that have to suit several batches, halls or layups.
import server/scenarios { CommandResult, run_command }
import ../job { Job, Search, Variant, Zone, nominal }
import ../main { panel_plan, run_job, with_tool }
import ../samples { blade, glass_panel, on_root_heater, panel_job, panel_with }

test "variants apply to every zone, up to the opening time" with scenarios {
  set_time_limit(120s)
  variants: List<Variant> = [
    Variant { name: "winter", room_c: 20, speed_percent: 86.0 },
    Variant { name: "hot batch", heat_percent: 105.0, speed_percent: 106.0 },
  ]

  search = Search {
    max_minutes: 300,
    temperature_step_c: 10,
    hold_step_minutes: 45,
    ramp_speeds: 2,
  }

  var given = Job { ..blade(), zones: blade().zones[1..], search, variants }
  given.resin.heat_j_per_g = 427.7
  stdout = """
    Zone spar: 212 min (3 h 32 min)
      24 of 458 schedules pass, 289 overheat, 145 stay soft

      minute  heater
      0       ramp to 45 °C in 20 min
      20      hold 90 min
      110     ramp to 95 °C in 100 min
      210     hold 2 min
      212     cured; keep 95 °C until the mold opens

      layer    thickness  peak      cure at 229 min
      gelcoat  0.6 mm     95.00 °C  no resin
      glass    2 mm       94.48 °C  97.57%
      carbon   30 mm      93.45 °C  97.41%
      glass    2 mm       90.81 °C  97.01%

      variant    still pass  time     peak      cure at 229 min
      nominal    50          210 min  95.00 °C  97.10%
      winter     24          212 min  95.00 °C  97.01%
      hot batch  24          210 min  95.00 °C  98.65%

    Zone tip: 229 min (3 h 49 min)
      54 of 513 schedules pass, 1 overheat, 458 stay soft

      minute  heater
      0       ramp to 80 °C in 37 min
      37      hold 45 min
      82      ramp to 90 °C in 7 min
      89      hold 140 min

      layer    thickness  peak      cure at 229 min
      gelcoat  0.6 mm     95.39 °C  no resin
      glass    2 mm       95.39 °C  99.55%
      balsa    6 mm       95.15 °C  95.84%
      glass    2 mm       86.38 °C  95.01%

      variant    still pass  time     peak      cure at 229 min
      nominal    118         174 min  90.00 °C  97.44%
      winter     55          229 min  90.00 °C  95.01%
      hot batch  54          150 min  95.39 °C  98.08%

    Open the mold after 229 min (3 h 49 min).

    """
  with_tool(() => { expect run_job(given) == CommandResult { stdout } })
}

test "--all has each schedule's latest time and highest peak, after the variants" with scenarios {
  variants: List<Variant> = [
    Variant { name: "summer", room_c: 32 },
    Variant { name: "thin and slow", thickness_percent: 92.5, speed_percent: 83.0 },
  ]

  search = Search { max_minutes: 300, max_holds: 1 }
  given = Job { ..blade(), zones: [blade().zones[2]], search, variants }
  stdout = """
    Zone tip: 219 min (3 h 39 min)
      6 of 39 schedules pass, 2 overheat, 31 stay soft

      minute  heater
      0       ramp to 90 °C in 88 min
      88      hold 131 min

      layer    thickness  peak      cure at 219 min
      gelcoat  0.6 mm     90.00 °C  no resin
      glass    2 mm       89.91 °C  99.35%
      balsa    6 mm       89.49 °C  95.74%
      glass    2 mm       79.25 °C  95.02%

      variant        still pass  time     peak      cure at 219 min
      nominal        11          195 min  90.00 °C  96.36%
      summer         9           176 min  90.00 °C  97.30%
      thin and slow  6           219 min  90.00 °C  95.02%

      219 min, peak 90.00 °C: ramp to 90 °C in 88 min, hold 131 min
      248 min, peak 86.01 °C: ramp to 85 °C in 80 min, hold 168 min
      251 min, peak 90.00 °C: ramp to 90 °C in 132 min, hold 119 min
      264 min, peak 99.54 °C: ramp to 80 °C in 37 min, hold 227 min
      276 min, peak 85.00 °C: ramp to 85 °C in 120 min, hold 156 min
      288 min, peak 83.78 °C: ramp to 80 °C in 74 min, hold 214 min

    Open the mold after 219 min (3 h 39 min).

    """
  with_tool(() => { expect run_job(given, "--all") == CommandResult { stdout } })
}

test "a wait is at the job's room temperature in every variant, in both versions" with scenarios {
  variants: List<Variant> = [
    Variant { name: "winter", room_c: 17 },
    Variant { name: "summer", room_c: 27 },
  ]

  var root = on_root_heater("root", [("gelcoat", 0.6), ("glass", 39.0)])
  root.heater.max_cooling_w_per_m2 = 0.0
  search = Search {
    max_minutes: 360,
    temperature_step_c: 35,
    hold_step_minutes: 70,
    ramp_speeds: 2,
  }

  var given = Job { ..blade(), limit_c: 120, zones: [root], search, variants }
  given.resin.heat_j_per_g = 429.8
  stdout = """
    Zone root: 218 min (3 h 38 min)
      6 of 32 schedules pass, 20 overheat, 6 stay soft

      minute  heater
      0       wait 70 min at 25 °C
      70      ramp to 95 °C in 140 min
      210     hold 8 min

      layer    thickness  peak       cure at 218 min
      gelcoat  0.6 mm     116.94 °C  no resin
      glass    39 mm      118.33 °C  95.07%

      variant  still pass  time     peak       cure at 218 min
      nominal  13          210 min  116.94 °C  96.57%
      winter   6           218 min  118.33 °C  95.07%
      summer   6           210 min  115.49 °C  96.60%

      218 min, peak 118.33 °C: wait 70 min at 25 °C, ramp to 95 °C in 140 min, hold 8 min
      230 min, peak 116.62 °C: wait 70 min at 25 °C, ramp to 60 °C in 70 min, hold 90 min
      292 min, peak 112.55 °C: wait 140 min at 25 °C, ramp to 60 °C in 35 min, hold 117 min
      315 min, peak 112.55 °C: wait 140 min at 25 °C, ramp to 95 °C in 140 min, hold 35 min
      331 min, peak 112.55 °C: wait 140 min at 25 °C, ramp to 60 °C in 70 min, hold 121 min
      343 min, peak 112.55 °C: wait 210 min at 25 °C, ramp to 95 °C in 70 min, hold 63 min

    Open the mold after 218 min (3 h 38 min).

    """
  with_tool(() => {
    expect run_job(given, "--all") == CommandResult { stdout }
    expect run_job(given, "--all --plain") == CommandResult { stdout }
  })
}

test "no line of --all counts on a mold that's faster than its heater" with scenarios {
  var given = Job { ..blade(), min_cure_percent: 90.0 }
  given.resin.heat_j_per_g = 430.5
  given.zones = [Zone { ..on_root_heater("panel", [("glass", 8.0)]), top_loss_w_per_m2_k: 5.0 }]
  given.zones[0].heater.max_c = 90
  given.search = Search {
    max_minutes: 180,
    temperature_step_c: 30,
    hold_step_minutes: 45,
    ramp_speeds: 2,
  }

  given.variants = [Variant { name: "frost", room_c: 2 }, Variant { name: "summer", room_c: 33 }]
  stdout = """
    Zone panel: 116 min (1 h 56 min)
      9 of 41 schedules pass, 0 overheat, 32 stay soft

      minute  heater
      0       ramp to 90 °C in 65 min
      65      hold 51 min

      layer  thickness  peak      cure at 116 min
      glass  8 mm       92.10 °C  90.33%

      variant  still pass  time     peak      cure at 116 min
      nominal  15          87 min   91.76 °C  96.44%
      frost    9           116 min  91.06 °C  90.33%
      summer   9           85 min   92.10 °C  96.75%

      116 min, peak 92.10 °C: ramp to 90 °C in 65 min, hold 51 min
      135 min, peak 90.00 °C: ramp to 60 °C in 35 min, hold 45 min, ramp to 90 °C in 30 min, hold 25 min
      137 min, peak 91.29 °C: ramp to 30 °C in 5 min, hold 45 min, ramp to 90 °C in 60 min, hold 27 min
      137 min, peak 91.46 °C: wait 45 min at 25 °C, ramp to 90 °C in 65 min, hold 27 min
      142 min, peak 91.25 °C: ramp to 30 °C in 10 min, hold 45 min, ramp to 90 °C in 60 min, hold 27 min
      143 min, peak 90.00 °C: ramp to 90 °C in 130 min, hold 13 min
      151 min, peak 90.00 °C: ramp to 60 °C in 35 min, hold 45 min, ramp to 90 °C in 60 min, hold 11 min
      165 min, peak 90.00 °C: ramp to 60 °C in 70 min, hold 45 min, ramp to 90 °C in 30 min, hold 20 min
      173 min, peak 90.00 °C: ramp to 60 °C in 35 min, hold 90 min, ramp to 90 °C in 30 min, hold 18 min

    Open the mold after 116 min (1 h 56 min).

    """
  with_tool(() => {
    expect run_job(given, each("--all --plain", "--all")) == CommandResult { stdout }
  })
}

test "a zone with no schedule shows which variant ruled out the last one" with scenarios {
  variants: List<Variant> = [
    Variant { name: "thick", thickness_percent: 103.0 },
    Variant { name: "cold hall", room_c: 19, speed_percent: 94.0 },
    Variant { name: "summer", room_c: 28 },
  ]

  root = on_root_heater("root", [("gelcoat", 0.6), ("glass", 35.0)])
  search = Search { max_minutes: 300, max_holds: 1 }
  var given = Job { ..blade(), zones: [root, blade().zones[2]], search, variants }
  given.resin.heat_j_per_g = 429.8
  stdout = """
    Zone root: no schedule passes
      0 of 42 schedules pass, 21 overheat, 21 stay soft

      variant    still pass
      nominal    9
      thick      2
      cold hall  0
      summer     0

    Zone tip: 226 min (3 h 46 min)
      7 of 39 schedules pass, 1 overheat, 31 stay soft

      minute  heater
      0       ramp to 90 °C in 88 min
      88      hold 138 min

      layer    thickness  peak      cure at 226 min
      gelcoat  0.6 mm     90.00 °C  no resin
      glass    2 mm       89.87 °C  99.55%
      balsa    6 mm       89.37 °C  95.87%
      glass    2 mm       78.19 °C  95.04%

      variant    still pass  time     peak      cure at 226 min
      nominal    11          195 min  90.00 °C  96.65%
      thick      11          197 min  90.00 °C  96.53%
      cold hall  8           226 min  90.00 °C  95.04%
      summer     7           186 min  90.00 °C  97.05%

    The mold has no opening time, since a zone has no schedule.

    """
  with_tool(() => {
    expect run_job(given) == CommandResult { exit_code: 1, stdout }
  })
}

test "with no schedule to try, none still passes in any variant" with scenarios {
  with_tool(() => {
    input =
      panel_with("variants", `[{"name": "a"}]`).replace(`"max_minutes": 180`, `"max_minutes": 4`)
    ran = run_command(each("-", "- --all", "- --plain"), input: input)
    expect ran.exit_code == 1
    expect ran.stdout.count("_c.\n\n  variant  still pass\n  nominal  0\n  a        0\n\n") == 2
  })
}

test "a zone with nothing to try doesn't keep another's variants from being shown" with scenarios {
  var given = Job { ..panel_job(), variants: [Variant { name: "winter", room_c: 15 }] }
  given.resin.heat_j_per_g = 429.3
  given.search.max_minutes = 60
  given.zones = [glass_panel("slow", 4.0, 5.0), glass_panel("quick", 4.0, 5.0)]
  given.zones[0].heater.max_ramp_c_per_hour = 4
  given.zones[1].heater.max_ramp_c_per_hour = 300
  stdout = """
    Zone slow: no schedule passes
      The search has none to try. Raise max_minutes, or lower temperature_step_c.

      variant  still pass
      nominal  0
      winter   0

    Zone quick: 52 min
      1 of 14 schedules pass, 0 overheat, 13 stay soft

      minute  heater
      0       ramp to 90 °C in 13 min
      13      hold 39 min

      layer  thickness  peak      cure at 52 min
      glass  4 mm       91.26 °C  90.28%

      variant  still pass  time    peak      cure at 52 min
      nominal  1           49 min  91.26 °C  91.61%
      winter   1           52 min  90.93 °C  90.28%

    The mold has no opening time, since a zone has no schedule.

    """
  with_tool(() => {
    expect run_job(given) == CommandResult { exit_code: 1, stdout }
  })
}

test "an empty list of variants changes nothing" with scenarios {
  with_tool(() => {
    expect run_command("-", input: panel_with("variants", "[]"))
      == CommandResult { stdout: panel_plan }
  })
}
