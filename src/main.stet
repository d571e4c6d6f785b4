// cureplan JOB [--all] [--plain]
import cli
import io
import parallel
import system
import ./family { TooManySchedules }
import ./fast_search
import ./finer_run
import ./job { InvalidJob, Job, Zone }
import ./listing { Listing }
import ./opening
import ./report
import ./search { Passing, Summary }
import ./switch_off

// Finds the shortest heating schedule that cures each zone of a blade's mold without overheating
// it.
data Options {
  // a JSON file with the resin, layers and heaters, or - for standard input
  job_file: cli.FileOrDash,
  all: Bool,    // also list every passing schedule, shortest first
  plain: Bool,  // use the slow, plain simulation, to check the fast one against
}

Options is cli.Cli { job_file as "JOB" }

const no_schedule_code: u8 = 1
const bad_input_code: u8 = 2
const lost_output_code: u8 = 3
const warning_code: u8 = 4

fn read_job(file: cli.FileOrDash) -> Job {
  source = io.reader_or_stdin(file.path()).read_all() catch e { fail InvalidJob { message: "{e}" } }
  job.parse(source)
}

// A zone's passing schedules, if they're to be printed.
type Passes = unlisted | plain(List<Passing>) | packed(Listing)

fn search_zone(given: Job, zone: Zone, options: Options) -> (Summary, Passes) {
  if options.plain {
    findings = search.plain_search(given, zone)
    return (
      findings.summary(),
      if options.all { :plain(findings.shortest_first()) } else { :unlisted },
    )
  }

  if not options.all { return (fast_search.summarize(given, zone), :unlisted) }
  (summary, listing) = fast_search.list(given, zone)
  (summary, :packed(listing))
}

// Prints the plan, and returns the exit code.
fn plan(given: Job, options: Options) -> u8 {
  found = parallel.map(given.zones, zone => search_zone(given, zone, options))
  summaries = found.map(((summary, _)) => copy summary)
  mold_opening = opening.find(given, summaries)
  opening_minute = mold_opening?.minute
  planned = parallel.filled_by(found.size, i => {
    switch_off.plan(given, given.zones[i], summaries[i], opening_minute)
  })

  texts = parallel.filled_by(found.size, i => {
    report.zone_text(given, given.zones[i], planned[i], opening_minute)
  })

  warnings = parallel
    .filled_by(found.size, i => {
      best = planned[i].shortest else return ""
      zone = given.zones[i]
      finer = finer_run.warnings(given, zone, best.schedule, opening_minute else best.pass.minutes)
      report.warning_lines(given, zone, finer)
    })
    .join("")

  io.with_stdout(print => {
    for i, (summary, passes) in found {
      print(texts[i])
      if options.all and summary.passed > 0 { print("\n") }
      match passes {
        :unlisted => {}
        :plain(list) => for passing in list { print(report.passing_line(passing)) }
        :packed(listing) => report.print_listing(listing, print)
      }

      print("\n")
    }

    print(report.opening_lines(mold_opening))
    print(warnings)
    if not warnings.is_empty() { print(report.advice_line) }
  })

  if opening_minute is none {
    no_schedule_code
  } else if warnings.is_empty() {
    0
  } else {
    warning_code
  }
}

fn main() -> u8 {
  options = cli.read<Options>("cureplan") catch e { return cli.report(e) }
  given = read_job(options.job_file) catch e {
    return io.report(bad_input_code, "cureplan: {system.unquoted_line(e.message)}")
  }

  plan(given, options) catch e {
    match e {
      TooManySchedules(_) =>
        io.report(bad_input_code, "cureplan: the search has too many schedules to ever finish")
      io.Error(reason) =>
        io.report(lost_output_code, "cureplan: the output is incomplete: {reason}")
    }
  }
}
