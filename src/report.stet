// The text that the command prints.
import unicode
import ./job { Job, Zone }
import ./laminate { to_celsius }
import ./plain { profile_after }
import ./search { Findings, Passing }
import ./verdict { Trial }

pub fn zone_text(job: Job, zone: Zone, findings: Findings, opening_minute: Size?) -> Text {
  counts = counts_text(findings)
  best = findings.shortest() else return "Zone {zone.name}: no schedule passes\n  {counts}\n"
  title = "Zone {zone.name}: {duration_text(best.pass.minutes)}\n  {counts}\n"

  var timetable: List<List<Text>> = [["minute", "heater"]]
  for (minute, action) in steps(best) { timetable.push(["{minute}", action]) }

  last_minute = opening_minute else best.pass.minutes
  if last_minute > best.pass.minutes {
    timetable.push([
      "{best.pass.minutes}",
      "cured; keep {best.schedule.last_hold_c()} °C until the mold opens",
    ])
  }

  "{title}\n{table_text(timetable)}\n{table_text(layer_rows(job, zone, best, last_minute))}"
}

fn counts_text(findings: Findings) -> Text {
  if findings.tried() == 0 {
    return "The search has none to try. Raise max_minutes, or lower temperature_step_c."
  }

  "{findings.passing.size.with_commas()} of {findings.tried().with_commas()} schedules pass, "
    + "{findings.overheated.with_commas()} overheat, {findings.stayed_soft.with_commas()} stay soft"
}

// Returns each ramp and hold, with the minute that it starts.
fn steps(passing: Passing) -> List<(Int, Text)> {
  var found = List<(Int, Text)>()
  ramps = passing.schedule.ramps
  for i, ramp in ramps {
    found.push(
      (ramp.start_minute, "ramp to {ramp.to_c} °C in {ramp.end_minute - ramp.start_minute} min")
    )
    hold_minutes = (ramps.get(i + 1)?.start_minute else passing.pass.minutes) - ramp.end_minute
    if hold_minutes > 0 { found.push((ramp.end_minute, "hold {hold_minutes} min")) }
  }

  found
}

// Simulates the schedule again, and gives each layer's worst values with either time step.
fn layer_rows(job: Job, zone: Zone, best: Passing, minutes: Size) -> List<List<Text>> {
  trial = Trial(job, zone)
  full = profile_after(trial.full_step, best.schedule, minutes)
  half = profile_after(trial.half_step, best.schedule, minutes)

  var rows: List<List<Text>> = [["layer", "thickness", "peak", "cure at {minutes} min"]]
  for i, layer in zone.layers {
    span = trial.full_step.layers[i]
    states = full.points[span.first..=span.last] + half.points[span.first..=span.last]
    peak_k = states.map(state => state.peak_k).max() else panic("a layer has two faces")
    cure = states.map(state => state.cure).min() else panic("a layer has two faces")
    has_resin = job.material_of(layer).resin_mass_percent > 0.0
    rows.push([
      layer.material,
      "{layer.thickness_mm} mm",
      "{to_celsius(peak_k).to_fixed(2)} °C",
      if has_resin { "{(100.0 * cure).to_fixed(2)}%" } else { "no resin" },
    ])
  }

  rows
}

pub fn passing_line(passing: Passing) -> Text {
  actions = steps(passing).map(((_, action)) => copy action).join(", ")
  "  {passing.pass.minutes} min, peak {to_celsius(passing.pass.peak_k).to_fixed(2)} °C: {actions}\n"
}

pub fn opening_line(opening_minute: Size?) -> Text {
  minute =
    opening_minute else return "The mold has no opening time, since a zone has no schedule.\n"
  "Open the mold after {duration_text(minute)}.\n"
}

fn duration_text(minutes: Size) -> Text {
  if minutes < 60 { "{minutes} min" } else { "{minutes} min ({minutes / 60} h {minutes % 60} min)" }
}

fn table_text(rows: [List<Text>]) -> Text {
  unicode.format_table(rows, []).lines().map(line => "  {line}\n").join("")
}
