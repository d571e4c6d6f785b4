// When a zone that has cured switches its heater off, if the job has `switch_off`. A heater that's
// off can't cool, so it stays on until the zone's first safe minute.
import ./job { Job, Zone }
import ./plain { stays_cool }
import ./safe_minute { first_safe_in_all, is_safe_in_all }
import ./search { Passing, Summary }
import ./verdict { trials_of }

// Returns a zone's summary with the minute, if any, at which its chosen schedule switches off.
pub fn plan(job: Job, zone: Zone, summary: Summary, opening_minute: Size?) -> Summary {
  require summary.shortest?.schedule.off_minute is none

  // Nothing changes but that minute.
  claim identical(result, Summary { ..summary, shortest: result.shortest })
  claim if not job.switch_off or opening_minute is none or summary.shortest is none {
    identical(result, summary)
  }

  claim if summary.shortest is some(chosen) {
    result.shortest is some(planned)
      and identical(planned.pass, chosen.pass)
      and identical(
        planned.schedule,
        if planned.schedule.off_minute is some(off) {
          chosen.schedule.switched_off(off)
        } else {
          chosen.schedule
        },
      )
  }

  // A heater only goes off while its zone waits, and never if that would scorch it.
  claim if result.shortest is some(planned) and planned.schedule.off_minute is some(off) {
    opening_minute is some(opening)
      and planned.pass.minutes <= off < opening
      and every trial in trials_of(job, zone) {
        stays_cool(trial.full_step, trial.limits, planned.schedule, job.search.max_minutes)
          and stays_cool(trial.half_step, trial.limits, planned.schedule, job.search.max_minutes)
      }
  }

  // No waiting zone keeps its heater on without need.
  claim if job.switch_off
      and opening_minute is some(opening)
      and summary.shortest is some(chosen)
      and result.shortest is some(planned) {
    every minute in chosen.pass.minutes..(planned.schedule.off_minute else opening) {
      not is_safe_in_all(trials_of(job, zone), chosen.schedule, minute)
    }
  }

  if not job.switch_off { return summary }
  (some(chosen), some(opening)) = (summary.shortest, opening_minute) else return summary
  minute = first_safe_in_all(trials_of(job, zone), chosen.schedule, chosen.pass.minutes, opening)
  if minute == opening { return summary }
  Summary {
    ..summary,
    shortest: Passing { ..chosen, schedule: chosen.schedule.switched_off(minute) },
  }
}
