// These tests run the real main on a simulated machine. So do those in command/, which has a file
// for each topic.
import json
import server/scenarios { CommandResult, run_command, start_command }
import ./samples { panel }

pub fn with_tool(scene: fn()) {
  scenarios.run(main, autostart: false, files: [("panel.json", panel())], scene)
}

pub fn run_job(given: Job, options: Str = "") -> CommandResult {
  run_command("- {options}", input: json.encode(given))
}

pub const panel_plan = """
  Zone thick: 159 min (2 h 39 min)
    2 of 30 schedules pass, 13 overheat, 15 stay soft

    minute  heater
    0       ramp to 50 °C in 25 min
    25      hold 45 min
    70      ramp to 70 °C in 20 min
    90      hold 69 min

    layer  thickness  peak      cure at 159 min
    glass  24 mm      95.63 °C  90.11%

  Zone thin: 87 min (1 h 27 min)
    11 of 30 schedules pass, 0 overheat, 19 stay soft

    minute  heater
    0       ramp to 90 °C in 65 min
    65      hold 22 min
    87      cured; keep 90 °C until the mold opens

    layer  thickness  peak      cure at 159 min
    glass  4 mm       90.00 °C  98.94%

  Open the mold after 159 min (2 h 39 min).

  """

test "the command prints each zone's shortest schedule, and one opening time" with scenarios {
  with_tool(() => {
    expect run_command("panel.json") == CommandResult { stdout: panel_plan }
    expect run_command("panel.json --plain") == CommandResult { stdout: panel_plan }
    expect run_command("-", input: panel()) == CommandResult { stdout: panel_plan }
  })
}

test "--all lists every passing schedule, shortest first" with scenarios {
  with_tool(() => {
    listed = run_command("panel.json --all").stdout
      .lines()
      .filter(line => line.contains(", peak "))
      .map(line => "{line}")
    expect run_command("panel.json --all") == run_command("panel.json --all --plain")
    expect listed.size == 2 + 11
    expect listed[..3] == [
      "  159 min, peak 95.63 °C: ramp to 50 °C in 25 min, hold 45 min, ramp to 70 °C in 20 min, hold 69 min",
      "  176 min, peak 90.00 °C: ramp to 50 °C in 25 min, hold 90 min, ramp to 90 °C in 40 min, hold 21 min",
      "  87 min, peak 90.00 °C: ramp to 90 °C in 65 min, hold 22 min",
    ]
  })
}

test "if a zone has no schedule, the others are printed, but there's no opening time"
    with scenarios {
  with_tool(() => {
    ran = run_command("-", input: panel().replace(`"max_minutes": 180`, `"max_minutes": 158`))
    expect ran.exit_code == 1
    expect ran.stdout.starts_with("Zone thick: no schedule passes\n  0 of ")
    expect ran.stdout.contains("Zone thin: 87 min")
    expect ran.stdout.ends_with("\nThe mold has no opening time, since a zone has no schedule.\n")
  })
}

test "the report says so if not even one ramp fits in the time" with scenarios {
  with_tool(() => {
    ran = run_command("-", input: panel().replace(`"max_minutes": 180`, `"max_minutes": 4`))
    expect ran.exit_code == 1
    expect ran.stdout.starts_with("Zone thick: no schedule passes\n  The search has none to try")
  })
}

test "a reader that goes away ends the tool with 141" with scenarios {
  with_tool(() => {
    process = start_command("panel.json")
    process.close_output()
    expect process.wait_for_exit(1m) == 141
  })
}
