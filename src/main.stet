// The command. Only it, reading.stet and samples.stet use files.
import cli
import file_details
import io
import system
import ./batch { Job }
import ./inspection { Results }
import ./picture
import ./reading
import ./report
import ./samples
import ./scan
import ./setup { Setup }
import ./sketch
import ./tally { Plan }

// Locates ultrasonic echoes in a pipe weld, and lists the suspect stretches around the pipe.
// Exits with 0 if the whole weld is clear, 1 if it isn't, 2 for bad input and 3 for lost output.
data Options {
  setup: cli.File,       // the wall, weld and probe, as JSON
  scan: cli.FileOrDash,  // the echo samples, or - for standard input
  svg: cli.File?,        // draw the cross-section and the stretches here
  samples: cli.File?,    // list each sample above the reporting level here, as CSV
}

Options is cli.Cli { setup as "SETUP", scan as "SCAN" }

// Each case holds the message for the user.
type Failure = bad_input(Text) | lost_output(Text)

fn read_setup(file: cli.File) -> Setup {
  source = io.read(file.path()) catch e { fail Failure.bad_input(e.unquoted()) }
  setup.parse(source) catch e { fail Failure.bad_input("{file.text()}: {e}") }
}

fn plan_job(options: Options, weld: Setup) -> Job {
  plan = Plan {
    sketch: sketch.layout(weld),
    picture: options.svg.map(_ => picture.layout(weld)),
    lists_hits: options.samples is not none,
  }

  Job(weld, plan)
}

fn read_scan(job: Job, file: cli.FileOrDash) -> Results {
  claim if succeeds { result.keep_the_rules(job) }

  reading.inspect(job, file.path()) catch e {
    fail Failure.bad_input(match e {
      reading.BadScan(bad) => {
        place = bad.shot.map(number => "shot {number}: ") else ""
        "{file.text()}: {place}{bad.problem.message}"
      }
      io.Error(reason) => reason.unquoted()
    })
  }
}

// Returns whether the path leads to a regular file that can be read, and begins as a scan does.
fn is_scan(path: Path) -> Bool {
  {
    // Opening a pipe or a device could disturb whatever is at its other end.
    io.stat(path) is some(found)
      and found.kind is :file
      and io.open(path).read_exact(0, scan.magic.size) is some(start)
      and start == scan.magic.bytes
  } catch _ {
    false
  }
}

fn check_not_scan(output: cli.File) {
  if is_scan(output.path()) {
    fail Failure.bad_input("{output.text()}: this file is a scan, so an output can't replace it")
  }
}

fn check_output(options: Options, output: cli.File) {
  check_not_scan(output)
  for input in [options.setup.path(), options.scan.path() else "/dev/stdin"] {
    is_input = io.is_same_file(output.path(), input) catch e {
      fail Failure.bad_input(e.unquoted())
    }

    if is_input {
      fail Failure.bad_input("{output.text()}: an output can't be one of the inputs")
    }
  }
}

// Returns whether saving to each path would write one file, which needn't exist yet. It's false for
// a path that can't be followed, since saving to that reports why.
fn is_same_output(first: Path, second: Path) -> Bool {
  {
    if io.is_same_file(first, second) { return true }

    // `is_within` doesn't follow a link to a missing file, but a save does.
    (a, b) = (file_details.resolve_link(first), file_details.resolve_link(second))
    io.is_within(a, b) and io.is_within(b, a)
  } catch _ {
    false
  }
}

// The report comes last, so that a verdict is only printed once the files are saved.
fn write_results(options: Options, job: Job, results: Results) {
  proved require results.keep_the_rules(job)

  if options.samples is some(file) { samples.save(file.path(), job.locator, results) }

  if options.svg is some(file) {
    // On a disk that ignores case, two new names can turn out to be one file.
    if options.samples is some(saved) and io.is_same_file(file.path(), saved.path()) {
      fail Failure.lost_output("the picture would have replaced the list of samples")
    }

    io.save_or_print(file.path(), add => add(picture.svg(job.setup, results)))
  }

  io.write_stdout(report.text(job.setup, results))
}

// Returns whether the whole weld is clear.
fn run(options: Options) -> Bool {
  claim if succeeds {
    any read_scan(_, _) returned results { result == results.is_clear() }
  }

  // A run that's refused has changed no file.
  claim if fails Failure.bad_input(_) {
    samples.save never called and io.save_or_print never called
  }

  // A scan may be the only record of a weld, so nothing is saved over one.
  claim before samples.save(path, _, _) { last is_scan(path) returned false }
  claim before io.save_or_print(out, _) { out is some(path) and last is_scan(path) returned false }
  claim never uses files except [files.read, samples.save, io.save_or_print]

  if options.samples is some(file) { check_output(options, file) }
  if options.svg is some(file) { check_output(options, file) }
  if options.svg is some(svg)
      and options.samples is some(csv)
      and is_same_output(svg.path(), csv.path()) {
    fail Failure.bad_input("--svg and --samples name the same file")
  }

  job = plan_job(options, read_setup(options.setup))
  results = read_scan(job, options.scan)

  // A scan may have been saved there while this one was read, as by `tee`.
  if options.samples is some(file) { check_not_scan(file) }
  if options.svg is some(file) { check_not_scan(file) }

  write_results(options, job, results) catch io.Error(e) { fail Failure.lost_output(e.unquoted()) }
  results.is_clear()
}

fn report_error(exit_code: u8, message: Str) -> u8 {
  io.report(exit_code, "weld-echoes: {system.unquoted_line(message)}")
}

fn main() -> u8 {
  claim if run returned _ { (result == 0) == (run returned true) }
  claim if run failed _ { result >= 2 }

  options = cli.read<Options>("weld-echoes") catch e { return cli.report(e) }
  is_clear = run(options) catch failure {
    return match failure {
      :bad_input(message) => report_error(2, message)
      :lost_output(message) => report_error(3, "output was lost: {message}")
    }
  }

  if is_clear { 0 } else { 1 }
}
