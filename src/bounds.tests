import ./job { Heater, Job, Search, Variant, Zone, nominal }
import ./lanes { Lanes }
import ./samples { any_job, any_root_job, any_variant, blade, start_ramps, strong_heater }
import ./verdict { Trial }

// Finds bounds at every minute, and checks each against all that comes after it. Returns the lowest
// ceiling of each lane, less its last setpoint.
fn check_bounds(job: Job, zone: Zone, variant: Variant = nominal) -> Row {
  setup = Setup(job, zone, variant)
  laminate = Trial(setup).full_step
  balance = Balance(setup, job.search.steps_per_minute)
  var lanes = Lanes(laminate), bounds = Bounds(balance)
  last_k = start_ramps(job, zone, edit lanes)

  var ceiling_k = [F32.infinity(); lane_count]
  var floors_k = List.filled(laminate.points.size, [F32(0); lane_count])
  for _ in 0..job.search.max_minutes {
    found_k = bounds.find_ceiling(laminate, lanes.points, last_k)
    ceiling_k = row(k => min(ceiling_k[k], found_k[k]))
    has_floor = bounds.find_floor(laminate, lanes.points, lanes.setpoints_k(laminate))
    for i, edit floor_k in floors_k {
      for k in 0..lane_count {
        if (has_floor >> k) & 1 == 1 and found_k[k].is_finite() {
          floor_k[k] = max(floor_k[k], bounds.at(i)[k])
        }
      }
    }

    peak_k = copy lanes.peak_k
    lanes.advance_minute(laminate, u32.max_value())
    for k in 0..lane_count {
      // The bounds and the doses both take it as given that nothing gets colder than this.
      expect lowest_exact_k(laminate) <= lanes.setpoints_k(laminate)[k]
      for i, point in lanes.points {
        expect lowest_exact_k(laminate) <= point.kelvin[k]
        expect floors_k[i][k] <= F32(point.kelvin[k]) <= ceiling_k[k]
      }

      expect lanes.peak_k[k] <= max(peak_k[k], ceiling_k[k])
    }
  }

  row(k => ceiling_k[k] - last_k[k])
}

test "in the example, no bound is passed, and each hot lane's comes down to its setpoint" {
  search = Search { max_minutes: 400, steps_per_minute: 1, max_slice_mm: 15.0 }
  job = Job { ..blade(), search }
  expect check_bounds(job, job.zones[each(0..3)])[..8].all(above_k => above_k == 0.0)
}

test "in generated jobs, no bound is passed" (extra_layers: u8) {
  job = any_job(1 + extra_layers % 3)
  _ = check_bounds(job, job.zones[0])
}

test "in generated roots, no bound is passed" (extra_plies: u8) {
  job = any_root_job(1 + extra_plies % 5)
  _ = check_bounds(job, job.zones[0])
}

test "a lane that's too hot to subtract exactly gets no ceiling" {
  job = Job { ..blade(), search: Search { max_minutes: 5 } }
  var zone = copy job.zones[2]
  zone.heater.max_c = 400
  expect check_bounds(job, zone)[0] == F32.infinity()
}

test "in generated variants, no bound is passed" (extra_layers: u8) {
  job = if extra_layers % 2 == 0 { any_job(1 + extra_layers % 3) } else { any_root_job(2) }
  _ = check_bounds(job, job.zones[0], any_variant(job))
}

test "a lane that the heater keeps cooler than a warm room still gets a ceiling" {
  search = Search { max_minutes: 400, steps_per_minute: 1, max_slice_mm: 15.0 }
  job = Job { ..blade(), search }
  above_k = check_bounds(job, job.zones[1], Variant { name: "summer", room_c: 40 })
  expect above_k.all(kelvin => kelvin.is_finite())
}

test "no lane gets a ceiling in a room that's too hot to subtract exactly" {
  job = Job { ..blade(), limit_c: 500, search: Search { max_minutes: 60 } }
  var zone = copy job.zones[2]
  zone.heater = Heater { ..strong_heater, max_c: 400 }
  above_k = check_bounds(job, zone, Variant { name: "oven", room_c: 330 })
  expect above_k.all(kelvin => kelvin == F32.infinity())
}

// The resin warms the mold at once, and it then cools again, though the timetable is hotter still.
test "a cold mold's floor doesn't count on a setpoint that it has yet to reach" {
  var job = Job { ..blade(), search: Search { max_minutes: 60, steps_per_minute: 1 } }
  (job.resin.a1_per_s, job.resin.heat_j_per_g) = (1e9, 100.0)
  job.zones[2].heater.max_ramp_c_per_hour = 6
  _ = check_bounds(job, job.zones[2], Variant { name: "frost", room_c: -10 })
}
