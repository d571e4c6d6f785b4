import ./job { Search }
import ./laminate { to_kelvin }
import ./samples { blade, glass_panel, strong_heater }

test "a temperature that only reaches the limit counts as overheating in the finer run too" {
  var job = Job { ..blade(), limit_c: each(90, 91), search: Search { max_minutes: 20 } }
  job.resin.heat_j_per_g = 0.0
  setup = Setup(job, Zone { ..glass_panel("slab", 1.0, 0.0), heater: strong_heater })
  laminate = each(Laminate(setup, 6), finer_laminate(setup))
  schedule = Schedule(strong_heater, 25).then(0, 90, 1)
  expect extremes(laminate, Limits(job), schedule, 20).overheated_peak_k
    == if job.limit_c == 90 { to_kelvin(90.0) } else { none }
}
