import sim
import ./job { Search }
import ./samples { blade, strong_heater }

const heater = Heater { ..strong_heater, max_c: 65, max_ramp_c_per_hour: 60 }

// The schedules that the plain search tries on a heater, in its order.
pub fn all_candidates(job: Job, tried: Heater) -> List<Schedule> {
  var candidates = Candidates(job, tried), found = List<Schedule>()
  while candidates.next() is some(schedule) { found.push(schedule) }

  found
}

// Writes each candidate as the start, end and temperature of its ramps.
fn candidate_texts(job: Job) -> List<Text> {
  all_candidates(job, heater).map(schedule => {
    schedule.ramps.map(r => "{r.start_minute}-{r.end_minute}:{r.to_c}").join(" ")
  })
}

test "the setpoint climbs along each ramp, and holds after it" {
  schedule = Schedule(heater, 25).then(0, 45, 1).then(10, 65, 2)
  expect [0, 5, 20, 25, 30, 32, 70, 9999].map(minute => schedule.setpoint_c(minute))
    == [25.0, 30.0, 45.0, 45.0, 45.0, 46.0, 65.0, 65.0]
}

test "a ramp's time is rounded up to whole minutes" {
  expect Schedule(Heater { ..heater, max_ramp_c_per_hour: 90 }, 25).then(0, 65, 1).last_hold_start()
    == 27
}

test "every mix of temperatures, speeds and holds that fits in the time is tried" {
  search = Search { max_minutes: 80, temperature_step_c: 20, hold_step_minutes: 20, ramp_speeds: 2 }
  expect candidate_texts(Job { ..blade(), search }) == [
    "0-40:65",
    "0-80:65",
    "0-20:45",
    "0-20:45 40-60:65",
    "0-20:45 40-80:65",
    "0-20:45 60-80:65",
    "0-40:45",
    "0-40:45 60-80:65",
    "20-60:65",
    "20-40:45",
    "20-60:45",
    "40-80:65",
    "40-60:45",
    "40-80:45",
    "60-80:45",
  ]
}

test "max_holds limits the number of ramps" {
  search = Search { max_minutes: 60, temperature_step_c: 15, hold_step_minutes: 10, ramp_speeds: 1 }
  three_ramps = "0-10:35 20-35:50 45-60:65"
  expect not candidate_texts(Job { ..blade(), search }).has(three_ramps)
  expect candidate_texts(Job { ..blade(), search: Search { ..search, max_holds: 3 } })
    .has(three_ramps)
}

// The ramps of each candidate that begins with a wait of this long, timed from the wait's end.
fn after_wait(search: Search, tried: Heater, wait: Size) -> List<List<Ramp>> {
  var found = List<List<Ramp>>()
  for schedule in all_candidates(Job { ..blade(), search }, tried) {
    if schedule.ramps[0].start_minute != wait { continue }
    found.push(schedule.ramps.map(ramp => {
      Ramp { ..ramp, start_minute: ramp.start_minute - wait, end_minute: ramp.end_minute - wait }
    }))
  }

  found
}

test "a wait of whole hold steps leads to every schedule that fits in the holds and time left" (
  _: u8,
) {
  tried = Heater { ..heater, max_ramp_c_per_hour: sim.one_of([600, 170, 100_000]) }
  search = Search {
    max_minutes: 24 - Sim.below(24),
    max_holds: sim.one_of([2, 1, 3, 4]),
    temperature_step_c: 15 + Sim.below(30),
    hold_step_minutes: sim.one_of([5, 2, 8]),
    ramp_speeds: 1 + Sim.below(2),
  }

  for wait in 1..=search.max_minutes {
    found = after_wait(search, tried, wait)
    if wait % search.hold_step_minutes == 0 and wait < search.max_minutes and search.max_holds > 1 {
      left = Search {
        ..search,
        max_minutes: search.max_minutes - wait,
        max_holds: search.max_holds - 1,
      }

      expect found == after_wait(left, tried, 0)
    } else {
      expect found.is_empty()
    }
  }
}

test "the mold is never set to the temperature limit or above it" {
  search = Search { max_holds: 1, temperature_step_c: 10, ramp_speeds: 1 }
  expect candidate_texts(Job { ..blade(), limit_c: 55, search }) == ["0-20:45", "0-10:35"]
}

test "minute by minute, no setpoint is beyond its heater" (rate: u8, extra_c: u8) {
  tried = Heater { ..heater, max_c: 26 + Int(extra_c), max_ramp_c_per_hour: 1 + Int(rate) }
  search = Search { max_minutes: 60, temperature_step_c: 17, hold_step_minutes: 19, ramp_speeds: 2 }
  for schedule in all_candidates(Job { ..blade(), search }, tried) {
    for minute in 1..=60 {
      climb = schedule.setpoint_c(minute) - schedule.setpoint_c(minute - 1)
      expect 0.0 <= climb <= F32(tried.max_ramp_c_per_hour) / 60.0 + 0.0001
      expect schedule.setpoint_c(minute) <= F32(tried.max_c)
    }
  }
}
