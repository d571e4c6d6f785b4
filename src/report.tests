// These tests read the report back, as the person who programs the heaters would.
import ./fast_search
import ./job { Search }
import ./plain { profile_after }
import ./samples { any_brief_job, any_root_job, blade, coarse_search }
import ./schedule { Ramp }
import ./search { plain_search }

fn number(word: Str) -> Int { word.to_int() else panic("\"{word}\" should be a number") }

// Follows a line of --all from the room's temperature, and expects a heater to be able to. Returns
// its ramps, and the time that it takes.
fn follow_line(job: Job, zone: Zone, line: Str) -> (List<Ramp>, Int) {
  (title, some(actions)) = line.cut(':') else panic("a line should have a colon")
  var ramps = List<Ramp>(), celsius = job.room_c, minute = 0
  for action in actions.split(',') {
    match action.words().list() {
      ["wait", minutes, "min", "at", at, "°C"] => {
        expect minute == 0 and number(at) == job.room_c
        minute += number(minutes)
      }
      ["hold", minutes, "min"] => {
        expect not ramps.is_empty()
        minute += number(minutes)
      }
      ["ramp", "to", to, "°C", "in", minutes, "min"] => {
        to_c = number(to)
        expect celsius < to_c <= zone.heater.max_c
        expect 60 * (to_c - celsius) <= zone.heater.max_ramp_c_per_hour * number(minutes)
        end_minute = minute + number(minutes)
        ramps.push(Ramp { from_c: celsius, to_c, start_minute: minute, end_minute })
        (celsius, minute) = (to_c, end_minute)
      }
      else => panic("\"{action}\" should be a wait, a ramp or a hold")
    }
  }

  expect title.starts_with("  {minute} min, ")
  (ramps, minute)
}

fn expect_lines(job: Job, zone: Zone) {
  (_, listing) = fast_search.list(job, zone)
  var printed = List<u8>()
  print_listing(listing, bytes => printed.extend(bytes))

  expected = plain_search(job, zone).shortest_first()
  text = printed.utf8_lossy()
  expect text == expected.map(passing_line).join("")
  for i, line in text.lines() {
    expect follow_line(job, zone, line) == (expected[i].schedule.ramps, expected[i].pass.minutes)
  }
}

test "each line of --all spells out its schedule, down to holds of a minute" (_: u8) {
  job = any_brief_job()
  expect_lines(job, job.zones[0])
}

test "so it does in the example" {
  job = Job { ..blade(), search: coarse_search }
  expect_lines(job, job.zones[2])
}

// Each layer is one slice here, so its points are the faces with its own number and the next.
fn expect_layer_rows(job: Job, zone: Zone, wait: Size) {
  best = fast_search.summarize(job, zone).shortest else return
  minutes = min(best.pass.minutes + wait, job.search.max_minutes)
  trial = Trial(job, zone)
  full = profile_after(trial.full_step, best.schedule, minutes).points
  half = profile_after(trial.half_step, best.schedule, minutes).points

  rows = layer_rows(job, zone, best, minutes)
  expect rows.size == 1 + zone.layers.size
  for i, layer in zone.layers {
    var peak_k = F32(0), cure = F32(1)
    for state in [full[i], full[i + 1], half[i], half[i + 1]] {
      (peak_k, cure) = (max(peak_k, state.peak_k), min(cure, state.cure))
    }

    expect rows[i + 1][2] == "{(peak_k - 273.15).to_fixed(2)} °C"
    expect rows[i + 1][3]
      == if layer.material == "mold" { "no resin" } else { "{(100.0 * cure).to_fixed(2)}%" }
  }
}

test "the table has each layer's own worst values, with either time step" (plies: u8, wait: u8) {
  var job = any_root_job(2 + plies % 3)
  job.search = Search { ..job.search, max_slice_mm: 1000.0 }
  expect_layer_rows(job, job.zones[0], wait)
}
