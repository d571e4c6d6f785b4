// The text that the command prints.
import unicode
import ./finer_run { Warnings }
import ./job { Job, Zone }
import ./laminate { to_celsius }
import ./listing { Listing, Ranked }
import ./opening { Opening }
import ./plan { Chosen, Plan, ZonePlan }
import ./recheck { Worst }
import ./search { Passing, Summary }
import ./verdict { Pass }

const lines_per_block = 1024
const lines_per_text = 64

pub fn zone_text(planned: ZonePlan) -> Text {
  ZonePlan { job, zone, summary, .. } = planned
  counts = counts_text(summary)
  Chosen { passing: best, last_minute, figures } = planned.chosen else {
    text = "Zone {zone.name}: no schedule passes\n  {counts}\n"
    return if job.variants.is_empty() {
      text
    } else {
      "{text}\n{table_text(count_rows(job, summary))}"
    }
  }

  title = "Zone {zone.name}: {duration_text(best.pass.minutes)}\n  {counts}\n"

  var timetable: List<List<Text>> = [["minute", "heater"]]
  for (minute, action) in steps(best) + steps_once_cured(best, last_minute) {
    timetable.push(["{minute}", action])
  }

  layers = layer_rows(job, zone, figures.layers, last_minute)
  text = "{title}\n{table_text(timetable)}\n{table_text(layers)}"
  if job.variants.is_empty() { return text }

  var rows = count_rows(job, summary)
  rows[0].append(["time", "peak", "cure at {last_minute} min"])
  for i, alone in figures.variants {
    rows[i + 1].append(["{alone.minutes} min", peak_text(alone.worst), cure_text(alone.worst)])
  }

  "{text}\n{table_text(rows)}"
}

fn counts_text(summary: Summary) -> Text {
  if summary.tried() == 0 {
    return "The search has none to try. Raise max_minutes, or lower temperature_step_c."
  }

  "{summary.passed.with_commas()} of {summary.tried().with_commas()} schedules pass, "
    + "{summary.overheated.with_commas()} overheat, {summary.stayed_soft.with_commas()} stay soft"
}

// Returns any wait, and each ramp and hold, with the minute that it starts.
fn steps(passing: Passing) -> List<(Int, Text)> {
  var found = List<(Int, Text)>()
  wait_minutes = passing.schedule.wait_minutes()
  if wait_minutes > 0 {
    found.push((0, "wait {wait_minutes} min at {passing.schedule.room_c} °C"))
  }

  ramps = passing.schedule.ramps
  for i, ramp in ramps {
    found.push(
      (ramp.start_minute, "ramp to {ramp.to_c} °C in {ramp.end_minute - ramp.start_minute} min")
    )
    hold_minutes = (ramps.get(i + 1)?.start_minute else passing.pass.minutes) - ramp.end_minute
    if hold_minutes > 0 { found.push((ramp.end_minute, "hold {hold_minutes} min")) }
  }

  found
}

// Returns what the heater does while the zone waits for the mold to open.
fn steps_once_cured(passing: Passing, opening_minute: Size) -> List<(Int, Text)> {
  cured = passing.pass.minutes
  keep = "cured; keep {passing.schedule.last_hold_c()} °C"
  var found = List<(Int, Text)>()
  if passing.schedule.off_minute is some(off) {
    if off > cured { found.push((cured, "{keep} for {off - cured} min")) }
    found.push((off, "cured; switch the heater off"))
  } else if opening_minute > cured {
    found.push((cured, "{keep} until the mold opens"))
  }

  found
}

fn peak_text(worst: Worst) -> Text { "{to_celsius(worst.peak_k).to_fixed(2)} °C" }
fn cure_text(worst: Worst) -> Text { "{(100.0 * worst.cure).to_fixed(2)}%" }

fn layer_rows(job: Job, zone: Zone, worst: [Worst], minutes: Size) -> List<List<Text>> {
  var rows: List<List<Text>> = [["layer", "thickness", "peak", "cure at {minutes} min"]]
  for i, layer in zone.layers {
    has_resin = job.material_of(layer).resin_mass_percent > 0.0
    rows.push([
      layer.material,
      "{layer.thickness_mm} mm",
      peak_text(worst[i]),
      if has_resin { cure_text(worst[i]) } else { "no resin" },
    ])
  }

  rows
}

// The first two columns of the table of variants.
fn count_rows(job: Job, summary: Summary) -> List<List<Text>> {
  var rows: List<List<Text>> = [["variant", "still pass"]]
  for i, variant in job.nominal_and_variants() {
    rows.push([variant.name, summary.still_pass[i].with_commas()])
  }

  rows
}

pub fn passing_line(passing: Passing) -> Text {
  actions = steps(passing).map(((_, action)) => copy action).join(", ")
  "  {passing.pass.minutes} min, peak {to_celsius(passing.pass.peak_k).to_fixed(2)} °C: {actions}\n"
}

// Prints what `passing_line` would for each schedule, shortest first. All cores write the lines, a
// block at a time.
pub fn print_listing<E>(listing: Listing, print: fn([u8]) fails E) {
  var reader = listing.shortest_first(), block = List<Ranked>()
  var texts = List<Text>.filled(lines_per_block / lines_per_text, "")
  loop {
    block.clear()
    while block.size < lines_per_block and reader.next() is some(ranked) { block.push(ranked) }
    if block.is_empty() { return }

    texts.parallel_each((i, edit text) => {
      text.clear()
      start = min(i * lines_per_text, block.size)
      for ranked in block[start..].first_items(lines_per_text) {
        add_line(edit text, listing, ranked)
      }
    })

    for text in texts { print(text) }
  }
}

fn add_line(edit text: Text, listing: Listing, ranked: Ranked) {
  Pass { minutes, peak_k } = ranked.pass
  text.add("  {minutes} min, peak {to_celsius(peak_k).to_fixed(2)} °C: ")
  var ramp_end: Size = 0
  listing.family.each_ramp(ranked.rank, (ramp, _) => {
    if ramp_end > 0 {
      text.add(", hold {ramp.start_minute - ramp_end} min, ")
    } else if ramp.start_minute > 0 {
      text.add("wait {ramp.start_minute} min at {ramp.from_c} °C, ")
    }

    text.add("ramp to {ramp.to_c} °C in {ramp.end_minute - ramp.start_minute} min")
    ramp_end = ramp.end_minute
  })

  if minutes > ramp_end { text.add(", hold {minutes - ramp_end} min") }
  text.push('\n')
}

// The lines that follow the last zone.
pub fn ending(whole: Plan) -> Text {
  var text = opening_lines(whole.opening)
  for i, planned in whole.zones {
    text.add(warning_lines(planned.job, planned.zone, whole.warnings[i]))
  }

  if whole.has_warning() {
    text.add("Raise steps_per_minute, lower max_slice_mm, and plan again.\n")
  }

  text
}

fn opening_lines(found: Opening?) -> Text {
  opening = found else return "The mold has no opening time, since a zone has no schedule.\n"
  reason = if opening.is_late { "Opening any sooner would let a zone scorch.\n" } else { "" }
  "Open the mold after {duration_text(opening.minute)}.\n{reason}"
}

// `found` has the zone's warnings for nominal, and then for each variant.
fn warning_lines(job: Job, zone: Zone, found: [Warnings]) -> Text {
  var text = ""
  for i, warnings in found {
    row = if i == 0 { "" } else { ", in variant {job.variants[i - 1].name}" }
    (start, end) = ("Warning: zone {zone.name}", "with finer steps and slices{row}.\n")
    if warnings.peak_k is some(peak_k) {
      text.add("{start} peaks at {to_celsius(peak_k).to_fixed(1)} °C {end}")
    }

    if warnings.cure_percent is some(percent) {
      text.add("{start} is only {percent.to_fixed(1)}% cured {end}")
    }
  }

  text
}

fn duration_text(minutes: Size) -> Text {
  if minutes < 60 { "{minutes} min" } else { "{minutes} min ({minutes / 60} h {minutes % 60} min)" }
}

fn table_text(rows: [List<Text>]) -> Text {
  unicode.format_table(rows, []).lines().map(line => "  {line}\n").join("")
}
