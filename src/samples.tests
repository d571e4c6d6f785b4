// Jobs for the tests of several modules.
import ./job { Heater, Job, parse }

const blade_bytes: [u8] = embed "../examples/blade.json"

pub fn blade() -> Job {
  parse(blade_bytes) catch e { panic("{e.message}") }
}

pub const strong_heater = Heater {
  max_c: 90,
  max_ramp_c_per_hour: 600,
  max_heating_w_per_m2: 1e9,
  max_cooling_w_per_m2: 1e9,
}
