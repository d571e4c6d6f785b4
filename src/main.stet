// cureplan JOB [--all] [--plain]
import cli
import io
import parallel
import system
import ./family { TooManySchedules }
import ./fast_search
import ./job { InvalidJob, Job, Zone }
import ./listing { Listing }
import ./plan { Plan }
import ./report
import ./search { Passing, Summary }

// Finds the shortest heating schedule that cures each zone of a blade's mold without overheating
// it.
data Options {
  // a JSON file with the resin, layers and heaters, or - for standard input
  job_file: cli.FileOrDash,
  all: Bool,    // also list every passing schedule, shortest first
  plain: Bool,  // use the slow, plain simulation, to check the fast one against
}

Options is cli.Cli { job_file as "JOB" }

const no_schedule_code: u8 = 1
const bad_input_code: u8 = 2
const lost_output_code: u8 = 3
const warning_code: u8 = 4

fn read_job(file: cli.FileOrDash) -> Job {
  source = io.reader_or_stdin(file.path()).read_all() catch e { fail InvalidJob { message: "{e}" } }
  job.parse(source)
}

// A zone's passing schedules, if they're to be printed.
type Passes = unlisted | plain(List<Passing>) | packed(Listing)

fn search_zone(given: Job, zone: Zone, options: Options) -> (Summary, Passes) {
  if options.plain {
    findings = search.plain_search(given, zone)
    return (
      findings.summary(),
      if options.all { :plain(findings.shortest_first()) } else { :unlisted },
    )
  }

  if not options.all { return (fast_search.summarize(given, zone), :unlisted) }
  (summary, listing) = fast_search.list(given, zone)
  (summary, :packed(listing))
}

// Searches every zone, prints the plan, and returns the exit code.
fn plan_and_print(given: Job, options: Options) -> u8 {
  found = parallel.map(given.zones, zone => search_zone(given, zone, options))
  planned = Plan(given, found.map(((summary, _)) => copy summary))
  texts = parallel.map(planned.zones, zone => report.zone_text(zone))
  io.with_stdout(print => {
    for i, (summary, passes) in found {
      print(texts[i])
      if options.all and summary.passed > 0 { print("\n") }
      match passes {
        :unlisted => {}
        :plain(list) => for passing in list { print(report.passing_line(passing)) }
        :packed(listing) => report.print_listing(listing, print)
      }

      print("\n")
    }

    print(report.ending(planned))
  })

  if planned.opening is none {
    no_schedule_code
  } else if planned.has_warning() {
    warning_code
  } else {
    0
  }
}

fn main() -> u8 {
  options = cli.read<Options>("cureplan") catch e { return cli.report(e) }
  given = read_job(options.job_file) catch e {
    return io.report(bad_input_code, "cureplan: {system.unquoted_line(e.message)}")
  }

  plan_and_print(given, options) catch e {
    match e {
      TooManySchedules(_) =>
        io.report(bad_input_code, "cureplan: the search has too many schedules to ever finish")
      io.Error(reason) =>
        io.report(lost_output_code, "cureplan: the output is incomplete: {reason}")
    }
  }
}
