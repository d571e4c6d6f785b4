// All that's decided once the zones have been searched: when the mold opens, when each heater goes
// off, and what's warned of. report.stet only puts it into words.
import parallel
import ./finer_run { Warnings }
import ./job { Job, Zone }
import ./opening { Opening }
import ./plain { can_open_with_both_steps }
import ./recheck { Figures }
import ./search { Passing, Summary }
import ./switch_off
import ./verdict { trials_of }

pub data Plan {
  zones: List<ZonePlan>,
  opening: Opening?,
  warnings: List<List<Warnings>>,  // Each zone's, in the same order.
}

// `summaries` has what the search found in each of the job's zones.
pub fn Plan.new(job: Job, summaries: [Summary]) -> Plan {
  found = opening.find(job, summaries)
  zones = parallel.filled_by(summaries.size, i => {
    switched = switch_off.plan(job, job.zones[i], summaries[i], found?.minute)
    ZonePlan(job, job.zones[i], switched, found?.minute)
  })

  warnings = parallel.map(zones, zone => zone.warnings())
  Plan { zones, opening: found, warnings }
}

pub fn Plan.has_warning(self) -> Bool {
  @warnings.any(in_zone => in_zone.any(found => not found.is_empty()))
}

// A zone's chosen schedule, as it's printed.
pub data Chosen {
  passing: Passing,
  last_minute: Size,  // The opening time, or the zone's own if there's none.
  figures: Figures,
}

pub type ZonePlan {
  pub readonly job: read Job,
  pub readonly zone: read Zone,
  pub readonly summary: Summary,
  pub readonly chosen: Chosen?,
}
  // Whatever the search did, no plan is printed that leaves a zone soft or scorched as the mold
  // opens, in nominal or any variant. That's checked whenever one is made.
  claim if @chosen is some(chosen) {
    every trial in trials_of(@job, @zone) {
      can_open_with_both_steps(trial, chosen.passing.schedule, chosen.last_minute)
    }
  }

pub fn ZonePlan.new(job: Job, zone: Zone, summary: Summary, opening_minute: Size?) -> ZonePlan {
  from job, zone
  claim identical(result.job, job) and identical(result.zone, zone)
  claim identical(result.chosen?.passing, summary.shortest)
  claim if result.chosen is some(chosen) {
    chosen.last_minute == (opening_minute else chosen.passing.pass.minutes)
  }

  passing = summary.shortest else return ZonePlan { job, zone, summary, chosen: none }
  last_minute = opening_minute else passing.pass.minutes
  figures = recheck.figures(job, zone, passing.schedule, last_minute)
  ZonePlan { job, zone, summary, chosen: Chosen { passing, last_minute, figures } }
}

// Returns what the finer run finds in nominal and in each variant, or nothing with no schedule.
fn ZonePlan.warnings(self) -> List<Warnings> {
  claim if @chosen is some(chosen) {
    identical(result, finer_run.warnings(@job, @zone, chosen.passing.schedule, chosen.last_minute))
  } else {
    result.is_empty()
  }

  chosen = @chosen else return []
  finer_run.warnings(@job, @zone, chosen.passing.schedule, chosen.last_minute)
}
