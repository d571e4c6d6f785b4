// These tests read the report back, as the person who programs the heaters would.
import ./fast_search
import ./job { Search, Setup, Variant }
import ./plain { judge, profile_after }
import ./samples { any_brief_job, any_root_job, blade, coarse_search, with_any_variants }
import ./schedule { Ramp }
import ./search { plain_search }
import ./verdict { Trial, trials_of }

fn number(word: Str) -> Int { word.to_int() else panic("\"{word}\" should be a number") }

// Follows a line of --all from the room's temperature, and expects a heater to be able to. Returns
// its ramps, and the time that it takes.
fn follow_line(job: Job, zone: Zone, line: Str) -> (List<Ramp>, Int) {
  (title, some(actions)) = line.cut(':') else panic("a line should have a colon")
  var ramps = List<Ramp>(), celsius = job.room_c, minute = 0
  for action in actions.split(',') {
    match action.words().list() {
      ["wait", minutes, "min", "at", at, "°C"] => {
        expect minute == 0 and number(at) == job.room_c
        minute += number(minutes)
      }
      ["hold", minutes, "min"] => {
        expect not ramps.is_empty()
        minute += number(minutes)
      }
      ["ramp", "to", to, "°C", "in", minutes, "min"] => {
        to_c = number(to)
        expect celsius < to_c <= zone.heater.max_c
        expect 60 * (to_c - celsius) <= zone.heater.max_ramp_c_per_hour * number(minutes)
        end_minute = minute + number(minutes)
        ramps.push(Ramp { from_c: celsius, to_c, start_minute: minute, end_minute })
        (celsius, minute) = (to_c, end_minute)
      }
      else => panic("\"{action}\" should be a wait, a ramp or a hold")
    }
  }

  expect title.starts_with("  {minute} min, ")
  (ramps, minute)
}

fn expect_lines(job: Job, zone: Zone) {
  (_, listing) = fast_search.list(job, zone)
  var printed = List<u8>()
  print_listing(listing, bytes => printed.extend(bytes))

  expected = plain_search(job, zone).shortest_first()
  text = printed.utf8_lossy()
  expect text == expected.map(passing_line).join("")
  for i, line in text.lines() {
    expect follow_line(job, zone, line) == (expected[i].schedule.ramps, expected[i].pass.minutes)
  }
}

test "each line of --all spells out its schedule, down to holds of a minute" (_: u8) {
  job = any_brief_job()
  expect_lines(job, job.zones[0])
}

test "each line of --all spells out its schedule in the example's tip" {
  job = Job { ..blade(), search: coarse_search }
  expect_lines(job, job.zones[2])
}

// Returns the cells of the table whose heading starts with this word, or nothing if there's none.
fn read_table(text: Str, word: Str) -> List<List<Text>> {
  var rows = List<List<Text>>()
  for line in text.lines() {
    if rows.is_empty() and not line.starts_with("  {word} ") { continue }
    if line.is_empty() { break }
    rows.push(
      line.split_text("  ").filter(cell => not cell.is_empty()).map(cell => "{cell.trim()}")
    )
  }

  rows
}

// Each layer is one slice here, so its points are the faces with its own number and the next.
fn expect_layer_rows(job: Job, zone: Zone, wait: Size) {
  summary = fast_search.summarize(job, zone)
  best = summary.shortest else return
  minutes = min(best.pass.minutes + wait, job.search.max_minutes)
  profiles = trials_of(job, zone)
    .flat_map(trial => [trial.full_step, trial.half_step])
    .map(laminate => profile_after(laminate, best.schedule, minutes))

  rows = read_table(zone_text(ZonePlan(job, zone, summary, minutes)), "layer")
  expect rows.size == 1 + zone.layers.size
  for i, layer in zone.layers {
    var peak_k = F32(0), cure = F32(1)
    for state in profiles.flat_map(profile => [profile.points[i], profile.points[i + 1]]) {
      (peak_k, cure) = (max(peak_k, state.peak_k), min(cure, state.cure))
    }

    expect rows[i + 1][1] == "{layer.thickness_mm} mm"
    expect rows[i + 1][2] == "{(peak_k - 273.15).to_fixed(2)} °C"
    expect rows[i + 1][3]
      == if layer.material == "mold" { "no resin" } else { "{(100.0 * cure).to_fixed(2)}%" }
  }
}

test "the table has each layer's own worst values, with either time step" (plies: u8, wait: u8) {
  var job = any_root_job(2 + plies % 3)
  job.search = Search { ..job.search, max_slice_mm: 1000.0 }
  expect_layer_rows(job, job.zones[0], wait)
}

test "each layer's row has its worst in any variant, and the job's thickness" (
  plies: u8,
  wait: u8,
) {
  var job = with_any_variants(any_root_job(2), 1 + plies % 2)
  job.search = Search { ..job.search, max_slice_mm: 1000.0 }

  // These are easy to meet, so that there's usually a plan to print.
  (job.limit_c, job.min_cure_percent) = (500, 20.0)
  expect_layer_rows(job, job.zones[0], wait)
}

test "each variant's row has its own values, and counts what passes down to it" (wait: u8) {
  job = with_any_variants(if wait % 2 == 0 { any_brief_job() } else { any_root_job(1) }, 2)
  zone = job.zones[0]
  summary = fast_search.summarize(job, zone)
  opening = summary.shortest.map(best => min(best.pass.minutes + wait, job.search.max_minutes))
  rows = read_table(zone_text(ZonePlan(job, zone, summary, opening)), "variant")
  expect rows.size == 4
  for i, variant in job.nominal_and_variants() {
    passed = plain_search(Job { ..job, variants: job.variants[..i] }, zone).passing.size
    var expected: List<Text> = [variant.name, passed.with_commas()]
    if summary.shortest is some(best) and opening is some(minutes) {
      trial = Trial(Setup(job, zone, variant))
      :passes(pass) = judge(trial, best.schedule) else panic("it should pass")
      var peak_k = F32(0), cure = F32(1)
      for laminate in [trial.full_step, trial.half_step] {
        for state in profile_after(laminate, best.schedule, minutes).points {
          (peak_k, cure) = (max(peak_k, state.peak_k), min(cure, state.cure))
        }
      }

      expected.push("{pass.minutes} min")
      expected.push("{(peak_k - 273.15).to_fixed(2)} °C")
      expected.push("{(100.0 * cure).to_fixed(2)}%")
    }

    expect rows[i + 1] == expected
  }
}

test "what still passes has commas for thousands" {
  job = Job { ..blade(), variants: [Variant { name: "winter" }] }
  summary = Summary { stayed_soft: 1_234_567, still_pass: [1_234_567, 0] }
  expect read_table(zone_text(ZonePlan(job, job.zones[0], summary, none)), "variant")[1..]
    == [["nominal", "1,234,567"], ["winter", "0"]]
}
