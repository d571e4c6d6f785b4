// The fast simulation, in which each SIMD lane follows a schedule of its own.
//
// Each lane keeps its own time, and takes the next schedule as soon as its own is decided.
import parallel
import ./laminate { Laminate }
import ./lanes { Lanes, lane_count }
import ./plain
import ./schedule { Schedule }
import ./verdict { Limits, Outcome, Pass, Trial, verdict }

// A core takes this many at a time. Fewer would leave more lanes idle at the end of each part.
const schedules_per_part = 8 * lane_count

// The schedule that a lane is following, by its position in the list.
type Run { index: Size, minutes: Size = 0, cured_after: Size? = none }

// Records the minute that has just passed in a lane, and returns its outcome if that decides it.
fn Run.record_minute(edit self, limits: Limits, peak_k: F32, least_cure: F32) -> Outcome? {
  @minutes += 1
  if not peak_k < limits.limit_k { return :overheats }
  if @cured_after is none and least_cure >= limits.min_cure { @cured_after = @minutes }
  if @minutes < limits.max_minutes { return none }

  minutes = @cured_after else return :stays_soft
  :passes(Pass { minutes, peak_k })
}

fn outcomes(laminate: Laminate, limits: Limits, schedules: [Schedule]) -> List<Outcome> {
  var found = List<Outcome?>.filled(schedules.size, none)
  var lanes = Lanes(laminate), runs: [Run?; lane_count] = [none; lane_count]
  var started: Size = 0, decided: Size = 0, at_start = List<u32>()
  lanes.save(0, edit at_start)
  while decided < schedules.size {
    for lane in 0..lane_count {
      if runs[lane] is none and started < schedules.size {
        lanes.restore(lane, at_start)
        runs[lane] = Run { index: started }
        started += 1
      }

      run = runs[lane] else continue
      for ramp in schedules[run.index].ramps {
        if ramp.start_minute == run.minutes { lanes.follow(lane, ramp, run.minutes) }
      }
    }

    lanes.advance_minute(laminate)
    for lane in 0..lane_count {
      edit run = runs[lane] else continue
      outcome = run.record_minute(limits, lanes.peak_k[lane], lanes.least_cure[lane]) else continue
      found[run.index] = outcome
      runs[lane] = none
      decided += 1
    }
  }

  found.map(outcome => outcome else panic("every schedule is started once, and then decided"))
}

fn outcomes_on_all_cores(
  laminate: Laminate,
  limits: Limits,
  schedules: [Schedule],
) -> List<Outcome> {
  parts = schedules.chunks(schedules_per_part).list()
  parallel.map(parts, part => outcomes(laminate, limits, part)).flatten()
}

pub fn judge_all(trial: Trial, schedules: [Schedule]) -> List<Outcome> {
  tested claim same as plain.judge_all

  var found = outcomes_on_all_cores(trial.full_step, trial.limits, schedules)

  // Only the schedules that have passed so far need the halved step.
  var survivors = List<Size>()
  for i, outcome in found {
    if outcome is :passes(_) { survivors.push(i) }
  }

  halved =
    outcomes_on_all_cores(trial.half_step, trial.limits, survivors.map(i => copy schedules[i]))
  for at, i in survivors { found[i] = verdict(schedules[i], found[i], halved[at]) }
  found
}
