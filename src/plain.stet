// The plain simulation, which follows one schedule at a time.
import ./laminate { Laminate, blend, to_kelvin }
import ./schedule { Schedule }

pub data PointState { kelvin: F32, peak_k: F32, cure: F32 }

// The state of each of a laminate's points.
pub type Profile { pub readonly points: List<PointState> }

pub fn Profile.new(laminate: Laminate) -> Profile {
  room_k = laminate.room_k
  Profile {
    points: laminate.points.map(point => {
      PointState { kelvin: room_k, peak_k: room_k, cure: point.start_cure() }
    }),
  }
}

fn Profile.step(edit self, laminate: Laminate, setpoint_k: F32) {
  var above_k = laminate.room_k
  for i, point in reverse laminate.points {
    edit state = @points[i]
    cure = laminate.reaction.harden(state.cure, state.kelvin)
    warmed_k = (cure - state.cure).mul_add(point.full_cure_rise_k, state.kelvin)
    above_k = blend(warmed_k, above_k, point.share_from_above)
    state.cure = cure
    state.kelvin = above_k
  }

  var below_k = laminate.thermostat(above_k, setpoint_k)
  for i, point in laminate.points {
    edit state = @points[i]
    if i > 0 {
      below_k = blend(state.kelvin, below_k, point.share_from_below)
    }

    state.kelvin = below_k
    state.peak_k = max(state.peak_k, below_k)
  }
}

// Simulates the minute that ends at `minute`.
fn Profile.advance(edit self, laminate: Laminate, schedule: Schedule, minute: Int) {
  from_k = to_kelvin(schedule.setpoint_c(minute - 1))
  to_k = to_kelvin(schedule.setpoint_c(minute))
  for step in 1..=laminate.steps_per_minute {
    @step(laminate, blend(from_k, to_k, F32(step) / F32(laminate.steps_per_minute)))
  }
}

pub fn profile_after(laminate: Laminate, schedule: Schedule, minutes: Int) -> Profile {
  var profile = Profile(laminate)
  for done in 0..minutes { profile.advance(laminate, schedule, done + 1) }
  profile
}
