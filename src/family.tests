import sim
import ./job { Search }
import ./samples { blade, strong_heater }
import ./schedule { all_candidates }

fn expect_candidates(job: Job, heater: Heater) {
  expected = all_candidates(job, heater)
  family = Family(job, heater)
  expect family.size == expected.size
  for rank, schedule in expected { expect family.schedule(rank) == schedule }
}

test "the example's zones have as many schedules as the plain search visits" {
  job = blade()
  expect job.zones.map(zone => Family(job, zone.heater).size) == [35_435, 35_435, 32_168]
}

test "a rank is a position in the plain search's order" (max_holds: u8) {
  heater = Heater {
    ..strong_heater,
    max_c: 26 + Sim.below(90),
    max_ramp_c_per_hour: sim.one_of([45, 90, 200, 100_000]),
  }

  search = Search {
    max_minutes: 1 + Sim.below(90),
    max_holds: 1 + Int(max_holds) % 6,
    temperature_step_c: 14 + Sim.below(20),
    hold_step_minutes: 15 + Sim.below(30),
    ramp_speeds: 1 + Sim.below(2),
  }

  expect_candidates(Job { ..blade(), search }, heater)
}

test "a heater whose temperatures are all at the limit or over it has no schedules" {
  expect_candidates(Job { ..blade(), limit_c: 26 }, strong_heater)
}

fn chains_from_room(max_ramp_c_per_hour: Int) -> List<(Int, Int, Int)> {
  heater = Heater { ..strong_heater, max_c: 55, max_ramp_c_per_hour }
  search = Search { temperature_step_c: 10, ramp_speeds: 2 }
  family = Family(Job { ..blade(), search }, heater)
  var found = List<(Int, Int, Int)>()
  family.each_node(family.root(), (node, chain) => {
    found.push((node.to_c, node.end_minute, chain))
  })

  found
}

test "ramps of one slope share a chain" {
  expect chains_from_room(60)
    == [(55, 30, 1), (55, 60, 0), (45, 20, 1), (45, 40, 0), (35, 10, 1), (35, 20, 0)]
}

test "a ramp that's rounded up to another slope has a chain of its own" {
  expect chains_from_room(90)
    == [(55, 20, 3), (55, 40, 2), (45, 14, 1), (45, 28, 0), (35, 7, 1), (35, 14, 0)]
}
