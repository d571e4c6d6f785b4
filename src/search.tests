import ./samples { strong_heater }

fn passing(minutes: Size, peak_k: F32 = 350.0) -> Passing {
  Passing { schedule: Schedule(strong_heater, 25).then(0, 60, 1), pass: Pass { minutes, peak_k } }
}

test "the coolest of the shortest schedules wins" {
  findings = Findings { passing: [passing(91, 300.0), passing(90, 360.0), passing(90, 350.0)] }
  expect findings.shortest()?.pass == Pass { minutes: 90, peak_k: 350.0 }
  expect findings.shortest_first().map(one => one.pass.peak_k) == [350.0, 360.0, 300.0]
}

test "the slowest zone's time is that of its shortest schedule" {
  slow = Findings { passing: [passing(400), passing(300)] }.summary()
  quick = Findings { passing: [passing(60), passing(500)] }.summary()
  expect slowest_minutes([quick, slow, quick]) == 300
  expect slowest_minutes([slow, Summary { overheated: 3 }]) is none
}
