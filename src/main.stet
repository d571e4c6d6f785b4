// cureplan JOB [--all] [--plain]
import cli
import io
import parallel
import system
import ./job { InvalidJob, Job }
import ./report
import ./search

// Finds the shortest heating schedule that cures each zone of a blade's mold without overheating
// it.
data Options {
  // a JSON file with the resin, layers and heaters, or - for standard input
  job_file: cli.FileOrDash,
  all: Bool,    // also list every passing schedule, shortest first
  plain: Bool,  // use the slow, plain simulation, to check the fast one against
}

Options is cli.Cli { job_file as "JOB" }

const no_schedule_code: u8 = 1
const bad_input_code: u8 = 2
const lost_output_code: u8 = 3

fn read_job(file: cli.FileOrDash) -> Job {
  source = io.reader_or_stdin(file.path()).read_all() catch e { fail InvalidJob { message: "{e}" } }
  job.parse(source)
}

// Prints the plan, and returns the exit code.
fn plan(given: Job, options: Options) -> u8 {
  simulator: search.Simulator = if options.plain { :plain } else { :vector }
  findings = parallel.map(given.zones, zone => search.search_zone(given, zone, simulator))
  opening_minute = search.opening_minute(findings)
  io.with_stdout(print => {
    for i, zone in given.zones {
      print(report.zone_text(given, zone, findings[i], opening_minute))
      if options.all and not findings[i].passing.is_empty() {
        print("\n")
        for passing in findings[i].shortest_first() { print(report.passing_line(passing)) }
      }

      print("\n")
    }

    print(report.opening_line(opening_minute))
  })

  if opening_minute is none { no_schedule_code } else { 0 }
}

fn main() -> u8 {
  options = cli.read<Options>("cureplan") catch e { return cli.report(e) }
  given = read_job(options.job_file) catch e {
    return io.report(bad_input_code, "cureplan: {system.unquoted_line(e.message)}")
  }

  plan(given, options) catch e {
    io.report(lost_output_code, "cureplan: the output is incomplete: {e}")
  }
}
