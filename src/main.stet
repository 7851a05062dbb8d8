// The command. Only it, reading.stet and samples.stet use files.
part output_checks

import cli
import file_details
import io
import system
import ./batch { Job }
import ./inspection { Results }
import ./picture
import ./reading
import ./report
import ./samples
import ./scan
import ./setup { Setup }
import ./sketch
import ./tally { Plan }

// Locates ultrasonic echoes in a pipe weld, and lists the suspect stretches around the pipe.
// Exits with 0 if the whole weld is clear, 1 if it isn't, 2 for bad input and 3 for lost output.
data Options {
  setup: cli.File,       // the wall, weld and probe, as JSON
  scan: cli.FileOrDash,  // the echo samples, or - for standard input
  svg: cli.File?,        // draw the cross-section and the stretches here
  samples: cli.File?,    // list each sample above the reporting level here, as CSV
}

Options is cli.Cli { setup as "SETUP", scan as "SCAN" }

// Each case holds the message for the user.
type Failure = bad_input(Text) | lost_output(Text)

fn read_setup(file: cli.File) -> Setup {
  source = io.read(file.path()) catch e { fail Failure.bad_input(e.unquoted()) }
  setup.parse(source) catch e { fail Failure.bad_input("{file.text()}: {e}") }
}

fn plan_job(options: Options, weld: Setup) -> Job {
  plan = Plan {
    sketch: sketch.layout(weld),
    picture: options.svg.map(_ => picture.layout(weld)),
    lists_hits: options.samples is not none,
  }

  Job(weld, plan)
}

fn read_scan(job: Job, file: cli.FileOrDash) -> Results {
  claim if succeeds { result.keep_the_rules(job) }

  reading.inspect(job, file.path()) catch e {
    fail Failure.bad_input(match e {
      reading.BadScan(bad) => {
        place = bad.shot.map(number => "shot {number}: ") else ""
        "{file.text()}: {place}{bad.problem.message}"
      }
      io.Error(reason) => reason.unquoted()
    })
  }
}

// The report comes last, so that a verdict is only printed once the files are saved.
fn write_results(options: Options, job: Job, results: Results) {
  proved require results.keep_the_rules(job)

  if options.samples is some(file) { samples.save(file.path(), job.locator, results) }

  if options.svg is some(file) {
    check_after_samples(options)
    io.save_or_print(file.path(), add => add(picture.svg(job.setup, results)))
  }

  io.write_stdout(report.text(job.setup, results))
}

// Returns whether the whole weld is clear.
fn run(options: Options) -> Bool {
  claim if succeeds {
    any read_scan(_, _) returned results { result == results.is_clear() }
  }

  // A run that's refused has changed no file.
  claim if fails Failure.bad_input(_) {
    samples.save never called and io.save_or_print never called
  }

  // A scan may be the only record of a weld, so nothing is saved over one.
  claim before samples.save(path, _, _) { last is_scan(path) returned false }
  claim before io.save_or_print(out, _) { out is some(path) and last is_scan(path) returned false }
  claim never uses files except [files.read, samples.save, io.save_or_print]

  check_before_reading(options)
  job = plan_job(options, read_setup(options.setup))
  results = read_scan(job, options.scan)

  check_before_saving(options)
  write_results(options, job, results) catch io.Error(e) { fail Failure.lost_output(e.unquoted()) }
  results.is_clear()
}

fn report_error(exit_code: u8, message: Str) -> u8 {
  io.report(exit_code, "weld-echoes: {system.unquoted_line(message)}")
}

fn main() -> u8 {
  claim if run returned _ { (result == 0) == (run returned true) }
  claim if run failed _ { result >= 2 }

  options = cli.read<Options>("weld-echoes") catch e { return cli.report(e) }
  is_clear = run(options) catch failure {
    return match failure {
      :bad_input(message) => report_error(2, message)
      :lost_output(message) => report_error(3, "output was lost: {message}")
    }
  }

  if is_clear { 0 } else { 1 }
}
