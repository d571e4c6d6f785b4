// Jobs that the command refuses, and some that it only just accepts.
import server/scenarios { CommandResult, run_command }
import ../job { Job, Search }
import ../main { panel_plan, run_job, with_tool }
import ../samples { panel, panel_job, panel_with }

test "a job that can't be read or used ends the tool with 2" with scenarios {
  with_tool(() => {
    expect run_command("x")
      == CommandResult { exit_code: 2, stderr: "cureplan: \"x\": no such file or folder\n" }
    expect run_command("-", input: panel().replace(`"limit_c": 100`, `"limit_c": 20`))
      == CommandResult { exit_code: 2, stderr: "cureplan: limit_c must be above room_c\n" }
    expect run_command("").exit_code == 2
  })
}

test "a search with too many schedules to number is refused" with scenarios {
  with_tool(() => {
    endless = panel()
      .replace(`"max_minutes": 180`, `"max_minutes": 180, "max_holds": 1000`)
      .replace(
        `"temperature_step_c": 20, "hold_step_minutes": 45`,
        `"temperature_step_c": 2, "hold_step_minutes": 1`,
      )
    expect run_command("-", input: endless) == CommandResult {
      exit_code: 2,
      stderr: "cureplan: the search has too many schedules to ever finish\n",
    }
  })
}

test "steps of one degree and one minute for twelve hours are too many to number" with scenarios {
  search = Search { max_holds: 1000, temperature_step_c: 1, hold_step_minutes: 1, ramp_speeds: 1 }
  with_tool(() => {
    expect run_job(Job { ..panel_job(), search }) == CommandResult {
      exit_code: 2,
      stderr: "cureplan: the search has too many schedules to ever finish\n",
    }
  })
}

test "a bad variant ends the tool with 2" with scenarios {
  with_tool(() => {
    expect run_command(
      "-",
      input: panel_with("variants", `[{"name": "hot batch", "heat_percent": 5}]`),
    )
      == CommandResult {
        exit_code: 2,
        stderr: "cureplan: \"variants[0].heat_percent\": must be 50 to 200\n",
      }

    sauna =
      panel_with("variants", `[{"name": "summer", "room_c": 30}, {"name": "sauna", "room_c": 90}]`)
    expect run_command("-", input: sauna) == CommandResult {
      exit_code: 2,
      stderr: "cureplan: variant \"sauna\": zone \"thick\": heater.max_c must be above room_c\n",
    }
  })
}

test "a switch_off that isn't true or false ends the tool with 2" with scenarios {
  with_tool(() => {
    expect run_command("-", input: panel_with("switch_off", each(`"yes"`, `"true"`, "1")))
      == CommandResult { exit_code: 2, stderr: "cureplan: \"switch_off\": must be true or false\n" }
    expect run_command("-", input: panel_with("switch_off", "null"))
      == CommandResult { exit_code: 2, stderr: "cureplan: \"switch_off\": is null\n" }
  })
}

fn panel_with_shares(glass: Str, unused: Str) -> Text {
  foam =
    `"conductivity_w_per_m_k": 0.04, "density_kg_per_m3": 100, "specific_heat_j_per_kg_k": 1400`
  panel().replace(": 28 }", ": {glass} },\n\"foam\": \{ {foam}, \"resin_mass_percent\": {unused} }")
}

test "a share of resin written as a fraction ends the tool with 2, in any material" with scenarios {
  (glass, unused, line) = each(("0.28", "0", 12), ("28", "1", 13))
  problem = "must be 0, or a percentage above 1 and at most 100"
  with_tool(() => {
    expect run_command("-", input: panel_with_shares(glass, unused)) == CommandResult {
      exit_code: 2,
      stderr: "cureplan: \"materials.*.resin_mass_percent, line {line}\": {problem}\n",
    }
  })
}

test "a share of resin of 0, or of just over 1, is accepted" with scenarios {
  with_tool(() => {
    expect run_command("-", input: panel_with_shares("28", each("0", "1.01")))
      == CommandResult { stdout: panel_plan }
  })
}
