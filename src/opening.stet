// When the mold opens, which is as soon as every zone has cured and is safe without it.
import parallel
import ./job { Job, Zone }
import ./safe_minute { first_safe_in_all, is_safe_in_all }
import ./search { Summary, slowest_minutes }
import ./verdict { trials_of }

// Every zone's schedule is over by this minute, and none would scorch if the mold opened then.
spec fn may_open(job: Job, summaries: [Summary], minute: Size) -> Bool {
  every i, zone in job.zones {
    summaries.get(i) is some(summary)
      and summary.shortest is some(chosen)
      and chosen.pass.minutes <= minute
      and (minute >= job.search.max_minutes or is_zone_safe(job, zone, summary, minute))
  }
}

spec fn is_zone_safe(job: Job, zone: Zone, summary: Summary, minute: Size) -> Bool {
  summary.shortest is some(chosen) and is_safe_in_all(trials_of(job, zone), chosen.schedule, minute)
}

// It's late if it's after the slowest zone's time, since a zone wasn't safe then.
pub data Opening { minute: Size, is_late: Bool }

// Given each zone's summary, finds the first minute at which the mold may open. Returns none if a
// zone has no passing schedule.
pub fn find(job: Job, summaries: [Summary]) -> Opening? {
  require summaries.size == job.zones.size
  claim (result is none) == summaries.any(summary => summary.shortest is none)
  claim if result is some(opening) { may_open(job, summaries, opening.minute) }
  claim if result is some(opening) {
    every sooner in 0..opening.minute { not may_open(job, summaries, sooner) }
  }

  slowest = try slowest_minutes(summaries)

  // A later minute isn't always safer, so every zone is asked again whenever one puts it off.
  var minute = slowest
  while minute < job.search.max_minutes {
    proposed = minute
    firsts = parallel.filled_by(
      summaries.size,
      i => first_safe_for_zone(job, job.zones[i], summaries[i], proposed),
    )
    minute = firsts.max() else panic("a job has a zone")
    if minute == proposed { break }
  }

  Opening { minute, is_late: minute > slowest }
}

// Returns the first minute from `start` on at which this zone is safe, or else max_minutes.
fn first_safe_for_zone(job: Job, zone: Zone, summary: Summary, start: Size) -> Size {
  claim start <= result <= job.search.max_minutes
  claim if result < job.search.max_minutes { is_zone_safe(job, zone, summary, result) }
  claim every minute in start..result { not is_zone_safe(job, zone, summary, minute) }

  chosen = summary.shortest else panic("every zone has a schedule")
  first_safe_in_all(trials_of(job, zone), chosen.schedule, start, job.search.max_minutes)
}
