// The check that's made before a plan is printed. Whichever search chose a schedule, it's run again
// in the plain simulation, which also gives the figures for the report's tables.
import parallel
import ./job { Job, Zone }
import ./plain { can_open_with_both_steps, judge, profile_at_opening }
import ./schedule { Schedule }
import ./verdict { Trial, trials_of }

// The highest peak and the least cure among some points.
pub data Worst { peak_k: F32, cure: F32 }

// A schedule's time and its worst values, in nominal alone or in one variant.
pub data Alone { minutes: Size, worst: Worst }

pub data Figures {
  layers: List<Worst>,    // With either time step, in nominal or any variant.
  variants: List<Alone>,  // Nominal's and then each variant's, if the job has variants.
}

// Runs the schedule as far as `last_minute`, and panics if a point is then soft or has overheated.
pub fn figures(job: Job, zone: Zone, schedule: Schedule, last_minute: Size) -> Figures {
  claim every trial in trials_of(job, zone) {
    can_open_with_both_steps(trial, schedule, last_minute)
  }

  trials = trials_of(job, zone)
  opened = parallel.map(trials, trial => layers_at_opening(trial, schedule, last_minute))
  layers = List.filled_by(zone.layers.size, i => worst_of(opened.map(in_trial => in_trial[i])))
  if job.variants.is_empty() { return Figures { layers, variants: [] } }

  variants = parallel.filled_by(trials.size, i => {
    Alone { minutes: minutes_alone(trials[i], schedule), worst: worst_of(opened[i]) }
  })

  Figures { layers, variants }
}

// Returns each layer's worst values with either time step.
fn layers_at_opening(trial: Trial, schedule: Schedule, minutes: Size) -> List<Worst> {
  claim can_open_with_both_steps(trial, schedule, minutes)

  full = profile_at_opening(trial.full_step, trial.limits, schedule, minutes)
    else panic("a chosen schedule passes with the full time step")
  half = profile_at_opening(trial.half_step, trial.limits, schedule, minutes)
    else panic("a chosen schedule passes with the halved time step")

  trial.full_step.layers.map(span => {
    states = full.points[span.first..=span.last] + half.points[span.first..=span.last]
    worst_of(states.map(state => Worst { peak_k: state.peak_k, cure: state.cure }))
  })
}

fn minutes_alone(trial: Trial, schedule: Schedule) -> Size {
  :passes(pass) = judge(trial, schedule) else panic("a chosen schedule passes in every variant")
  pass.minutes
}

fn worst_of(parts: [Worst]) -> Worst {
  Worst {
    peak_k: parts.map(part => part.peak_k).max() else panic("there's always a point"),
    cure: parts.map(part => part.cure).min() else panic("there's always a point"),
  }
}
