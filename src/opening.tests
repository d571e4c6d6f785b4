import ./job { Search }
import ./plain { judge_in_all }
import ./samples { blade, on_root_heater }
import ./schedule { Schedule }
import ./search { Passing }

fn panel(thickness_mm: F64, top_loss: F64, heating_w_per_m2: F64) -> Zone {
  var zone = on_root_heater("panel", [("glass", thickness_mm)])
  zone.top_loss_w_per_m2_k = top_loss
  zone.heater.max_ramp_c_per_hour = 600
  zone.heater.max_heating_w_per_m2 = heating_w_per_m2
  zone
}

// Holds each zone at 60 °C until it's 5% cured. Returns the slowest one's time, and the opening
// time.
fn open(zones: List<Zone>, limit_c: Int = 95, max_minutes: Size = 150) -> (Size?, Size?) {
  search = Search { max_minutes, steps_per_minute: 1, max_slice_mm: 6.0 }
  job = Job { ..blade(), min_cure_percent: 5.0, limit_c, zones, search }
  summaries = zones.map(zone => {
    schedule = Schedule(zone.heater, job.room_c).then(0, 60, 1)
    :passes(pass) = judge_in_all(trials_of(job, zone), schedule).0 else panic("it should pass")
    Summary { shortest: Passing { schedule, pass } }
  })

  (slowest_minutes(summaries), find(job, summaries)?.minute)
}

test "a later minute can be less safe, so each zone is asked again when another puts it off" {
  (weak, strong) = (panel(6.0, 4.0, 200.0), panel(6.0, 3.0, 1500.0))
  expect open([weak]) == (29, 29)
  expect open([strong]) == (13, 39)
  expect open(each([weak, strong], [strong, weak])) == (29, 42)
}

test "if no sooner minute is safe, the mold opens at max_minutes" {
  expect open([panel(1.0, 0.0, 1500.0)], limit_c: 61, max_minutes: 30) == (11, 30)
}

test "a scorch that would come after max_minutes doesn't keep the mold shut" {
  expect open([panel(1.0, 0.0, 1500.0)], limit_c: 61, max_minutes: 13) == (11, 12)
}
