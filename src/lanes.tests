import ./job { Celsius, Heater, RampRate, Setup }
import ./samples { blade, strong_heater }
import ./schedule { Schedule }

test "a lane's setpoints are its schedule's, to the last bit" (
  a: Celsius,
  b: Celsius,
  rate: RampRate,
  start: u16,
  lane: Lane,
) {
  if a == b { return }

  heater = Heater { ..strong_heater, max_c: 1000, max_ramp_c_per_hour: rate }
  schedule = Schedule(heater, min(a, b)).then(start, max(a, b), 1)
  job = blade()
  laminate = Laminate(Setup(job, job.zones[2]), 1)
  var lanes = Lanes(laminate)
  minutes = schedule.last_hold_start() - start
  for elapsed in [0, 1, minutes / 3, minutes / 2, minutes - 1, minutes, minutes + 1, 100_000] {
    lanes.follow(lane, schedule.ramps[0], start + elapsed)
    expect lanes.setpoints_k(laminate)[lane] == to_kelvin(schedule.setpoint_c(start + elapsed))
  }
}
