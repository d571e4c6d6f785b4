// Schedules that begin with a wait at room temperature.
import server/scenarios { CommandResult }
import ../job { Heater, Job, Search, Zone }
import ../main { run_job, with_tool }
import ../samples { blade, on_root_heater }

fn thick_root(search: Search) -> Job {
  Job { ..blade(), zones: [on_root_heater("root", [("gelcoat", 0.6), ("glass", 85.0)])], search }
}

test "a thick root waits at room temperature before its first ramp" with scenarios {
  search = Search {
    max_minutes: 480,
    temperature_step_c: 35,
    hold_step_minutes: 120,
    ramp_speeds: 1,
  }

  stdout = """
    Zone root: 333 min (5 h 33 min)
      3 of 11 schedules pass, 7 overheat, 1 stay soft

      minute  heater
      0       wait 240 min at 25 °C
      240     ramp to 95 °C in 70 min
      310     hold 23 min

      layer    thickness  peak      cure at 333 min
      gelcoat  0.6 mm     95.18 °C  no resin
      glass    85 mm      95.38 °C  95.03%

      333 min, peak 95.38 °C: wait 240 min at 25 °C, ramp to 95 °C in 70 min, hold 23 min
      453 min, peak 95.00 °C: wait 360 min at 25 °C, ramp to 95 °C in 70 min, hold 23 min
      468 min, peak 93.28 °C: wait 240 min at 25 °C, ramp to 60 °C in 35 min, hold 193 min

    Open the mold after 333 min (5 h 33 min).

    """
  with_tool(() => {
    expect run_job(thick_root(search), "--all") == CommandResult { stdout }
  })
}

test "a wait counts toward max_holds and max_minutes, in both versions" with scenarios {
  spar = Zone {
    ..on_root_heater("spar", [("carbon", 18.0)]),
    heater: Heater { max_c: 90, max_ramp_c_per_hour: 60, max_heating_w_per_m2: 1500.0 },
    top_loss_w_per_m2_k: 8.0,
  }

  search = Search {
    max_minutes: 400,
    max_holds: 3,
    temperature_step_c: 40,
    hold_step_minutes: 110,
    ramp_speeds: 1,
  }

  given = Job { ..blade(), room_c: 20, limit_c: 130, min_cure_percent: 90.0, zones: [spar], search }
  stdout = """
    Zone spar: 114 min (1 h 54 min)
      9 of 14 schedules pass, 2 overheat, 3 stay soft

      minute  heater
      0       ramp to 50 °C in 30 min
      30      hold 84 min

      layer   thickness  peak       cure at 114 min
      carbon  18 mm      115.51 °C  91.10%

      114 min, peak 115.51 °C: ramp to 50 °C in 30 min, hold 84 min
      180 min, peak 115.51 °C: ramp to 50 °C in 30 min, hold 110 min, ramp to 90 °C in 40 min
      227 min, peak 100.96 °C: wait 110 min at 20 °C, ramp to 50 °C in 30 min, hold 87 min
      290 min, peak 100.96 °C: wait 110 min at 20 °C, ramp to 50 °C in 30 min, hold 110 min, ramp to 90 °C in 40 min
      290 min, peak 115.51 °C: ramp to 50 °C in 30 min, hold 220 min, ramp to 90 °C in 40 min
      297 min, peak 115.18 °C: wait 220 min at 20 °C, ramp to 90 °C in 70 min, hold 7 min
      400 min, peak 90.00 °C: wait 220 min at 20 °C, ramp to 50 °C in 30 min, hold 110 min, ramp to 90 °C in 40 min
      400 min, peak 100.96 °C: wait 110 min at 20 °C, ramp to 50 °C in 30 min, hold 220 min, ramp to 90 °C in 40 min
      400 min, peak 115.51 °C: ramp to 50 °C in 30 min, hold 330 min, ramp to 90 °C in 40 min

    Open the mold after 114 min (1 h 54 min).

    """
  with_tool(() => {
    expect run_job(given, "--all") == CommandResult { stdout }
    expect run_job(given, "--all --plain") == CommandResult { stdout }
  })
}
