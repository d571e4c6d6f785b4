// The fast simulation, in which each SIMD lane follows a schedule of its own.
//
// A lane does the same float operations in the same order as plain.stet, so the two agree to the
// last bit. Each lane keeps its own time, and takes the next schedule as soon as its own is
// decided.
import parallel
import ./laminate { Laminate, Point, blend, to_kelvin }
import ./plain
import ./schedule { Schedule }
import ./verdict { Limits, Outcome, Pass, Trial, verdict }

// Two AVX-512 vectors or four of AVX2, which hides the wait for one point's result in the next.
const lane_count = 32

// A core takes this many at a time. Fewer would leave more lanes idle at the end of each part.
const schedules_per_part = 8 * lane_count

type Row = [F32; lane_count]
type PointRows { kelvin: Row, cure: Row }

// The schedule that a lane is following, by its position in the list.
type Run { index: Size, minutes: Size = 0, cured_after: Size? = none }

type Lanes {
  runs: [Run?; lane_count],
  points: List<PointRows>,
  from_k: Row,  // The setpoint at the start of the coming minute, and at its end.
  to_k: Row,
  peak_k: Row,
  least_cure: Row,
}

fn Lanes.new(laminate: Laminate) -> Lanes {
  room = [laminate.room_k; lane_count]
  Lanes {
    runs: [none; lane_count],
    points: laminate.points.map(_ => PointRows { kelvin: room, cure: [0.0; lane_count] }),
    from_k: room,
    to_k: room,
    peak_k: room,
    least_cure: [0.0; lane_count],
  }
}

fn Lanes.start(edit self, lane: Size, laminate: Laminate, schedule: Schedule, index: Size) {
  for i, point in laminate.points {
    @points[i].kelvin[lane] = laminate.room_k
    @points[i].cure[lane] = point.start_cure()
  }

  @runs[lane] = Run { index }
  @to_k[lane] = to_kelvin(schedule.setpoint_c(0))
  @peak_k[lane] = laminate.room_k
}

spec fn only_hardened(before: [PointRows], after: [PointRows]) -> Bool {
  after.size == before.size and every i in 0..before.size {
    every k in 0..lane_count {
      if before[i].cure[k] <= 1.0 { before[i].cure[k] <= after[i].cure[k] <= 1.0 }
    }
  }
}

// Idle lanes are stepped too, and their results are ignored.
simd fn Lanes.advance_minute(edit self, laminate: Laminate) {
  require @points.size == laminate.points.size
  claim only_hardened(old @points, @points)

  reaction = laminate.reaction
  var peak_k = @peak_k
  for step in 1..=laminate.steps_per_minute {
    var swept_k = [laminate.room_k; lane_count]
    for i, point in reverse laminate.points {
      // The loop over the lanes is only vectorized if it reads locals, and not the records' fields.
      PointRows { kelvin, cure } = copy @points[i]
      Point { full_cure_rise_k, share_from_above, .. } = point
      var hardened = [F32(0); lane_count]
      for k in 0..lane_count {
        hardened[k] = reaction.harden(cure[k], kelvin[k])
        warmed_k = (hardened[k] - cure[k]).mul_add(full_cure_rise_k, kelvin[k])
        swept_k[k] = blend(warmed_k, swept_k[k], share_from_above)
      }

      @points[i] = PointRows { kelvin: swept_k, cure: hardened }
    }

    elapsed = F32(step) / F32(laminate.steps_per_minute)
    for k in 0..lane_count {
      swept_k[k] = laminate.thermostat(swept_k[k], blend(@from_k[k], @to_k[k], elapsed))
      peak_k[k] = max(peak_k[k], swept_k[k])
    }

    @points[0].kelvin = swept_k
    for i in 1..@points.size {
      edit rows = @points[i]
      share = laminate.points[i].share_from_below
      for k in 0..lane_count {
        swept_k[k] = blend(rows.kelvin[k], swept_k[k], share)
        rows.kelvin[k] = swept_k[k]
        peak_k[k] = max(peak_k[k], swept_k[k])
      }
    }
  }

  var least = [F32(1); lane_count]
  for rows in @points {
    for k in 0..lane_count {
      least[k] = if rows.cure[k] < least[k] { rows.cure[k] } else { least[k] }
    }
  }

  @peak_k = peak_k
  @least_cure = least
}

// Records the minute that has just passed in a lane, and returns its outcome if that decides it.
fn Run.record_minute(edit self, limits: Limits, peak_k: F32, least_cure: F32) -> Outcome? {
  @minutes += 1
  if not peak_k < limits.limit_k { return :overheats }
  if @cured_after is none and least_cure >= limits.min_cure { @cured_after = @minutes }
  if @minutes < limits.max_minutes { return none }

  minutes = @cured_after else return :stays_soft
  :passes(Pass { minutes, peak_k })
}

fn outcomes(laminate: Laminate, limits: Limits, schedules: [Schedule]) -> List<Outcome> {
  var found = List<Outcome?>.filled(schedules.size, none)
  var lanes = Lanes(laminate), started: Size = 0, decided: Size = 0
  while decided < schedules.size {
    for lane in 0..lane_count {
      if lanes.runs[lane] is none and started < schedules.size {
        lanes.start(lane, laminate, schedules[started], started)
        started += 1
      }

      run = lanes.runs[lane] else continue
      lanes.from_k[lane] = lanes.to_k[lane]
      lanes.to_k[lane] = to_kelvin(schedules[run.index].setpoint_c(run.minutes + 1))
    }

    lanes.advance_minute(laminate)
    for lane in 0..lane_count {
      edit run = lanes.runs[lane] else continue
      outcome = run.record_minute(limits, lanes.peak_k[lane], lanes.least_cure[lane]) else continue
      found[run.index] = outcome
      lanes.runs[lane] = none
      decided += 1
    }
  }

  found.map(outcome => outcome else panic("every schedule is started once, and then decided"))
}

fn outcomes_on_all_cores(
  laminate: Laminate,
  limits: Limits,
  schedules: [Schedule],
) -> List<Outcome> {
  parts = schedules.chunks(schedules_per_part).list()
  parallel.map(parts, part => outcomes(laminate, limits, part)).flatten()
}

pub fn judge_all(trial: Trial, schedules: [Schedule]) -> List<Outcome> {
  tested claim same as plain.judge_all

  var found = outcomes_on_all_cores(trial.full_step, trial.limits, schedules)

  // Only the schedules that have passed so far need the halved step.
  var survivors = List<Size>()
  for i, outcome in found {
    if outcome is :passes(_) { survivors.push(i) }
  }

  halved =
    outcomes_on_all_cores(trial.half_step, trial.limits, survivors.map(i => copy schedules[i]))
  for at, i in survivors { found[i] = verdict(schedules[i], found[i], halved[at]) }
  found
}
