import ./job { Search }
import ./samples { blade, strong_heater }

const small_search = Search {
  max_minutes: 400,
  temperature_step_c: 15,
  hold_step_minutes: 90,
  ramp_speeds: 1,
  steps_per_minute: 1,
  max_slice_mm: 10.0,
}

fn passing(minutes: Size, peak_k: F32 = 350.0) -> Passing {
  Passing { schedule: Schedule(strong_heater, 25).then(0, 60, 1), pass: Pass { minutes, peak_k } }
}

test "the findings are those of judging each candidate alone, whatever the batch size" {
  job = Job { ..blade(), search: small_search }
  zone = job.zones[1]
  var expected = Findings {}
  each_candidate(job, zone.heater, schedule => {
    outcome = plain.judge(Trial(job, zone), schedule)
    if outcome is :passes(pass) { expected.passing.push(Passing { schedule, pass }) }
    expected.overheated += Int(outcome == :overheats)
    expected.stayed_soft += Int(outcome == :stays_soft)
  })

  expect expected.passing.size > 0 and expected.overheated > 0 and expected.stayed_soft > 0
  expect search_zone(job, zone, each(Simulator.all), batch_size: each(1, 4, 1000)) == expected
}

test "a schedule isn't over until its last ramp is, even if it cured before that" {
  job = Job { ..blade(), search: small_search }
  found = search_zone(job, job.zones[2], :vector).passing
  expect found.all(one => one.schedule.last_hold_start() <= one.pass.minutes <= 400)
  expect found.any(one => one.schedule.last_hold_start() == one.pass.minutes)
}

test "the coolest of the shortest schedules wins" {
  findings = Findings { passing: [passing(91, 300.0), passing(90, 360.0), passing(90, 350.0)] }
  expect findings.shortest()?.pass == Pass { minutes: 90, peak_k: 350.0 }
  expect findings.shortest_first().map(one => one.pass.peak_k) == [350.0, 360.0, 300.0]
}

test "the mold opens when the slowest zone has finished" {
  slow = Findings { passing: [passing(400), passing(300)] }
  quick = Findings { passing: [passing(60), passing(500)] }
  expect opening_minute([quick, slow, quick]) == 300
  expect opening_minute([slow, Findings { overheated: 3 }]) is none
}
