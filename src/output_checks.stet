// Keeps the outputs from replacing a scan, an input or each other. A run makes these checks in the
// order that they're written, and reports the first that fails.
part of main

fn check_before_reading(options: Options) {
  options.each_output(output => {
    check_not_scan(output)
    check_not_input(options, output)
  })

  if options.svg is some(svg)
      and options.samples is some(csv)
      and is_same_output(svg.path(), csv.path()) {
    fail Failure.bad_input("--svg and --samples name the same file")
  }
}

// A scan may have been saved to an output while this one was read, as by `tee`.
fn check_before_saving(options: Options) { options.each_output(output => check_not_scan(output)) }

// On a disk that ignores case, two new names can turn out to be one file once the first is saved.
fn check_after_samples(options: Options) {
  if options.svg is some(svg)
      and options.samples is some(csv)
      and io.is_same_file(svg.path(), csv.path()) {
    fail Failure.lost_output("the picture would have replaced the list of samples")
  }
}

fn Options.each_output(self, check: fn(cli.File) fails Failure) {
  if @samples is some(file) { check(file) }
  if @svg is some(file) { check(file) }
}

fn check_not_scan(output: cli.File) {
  if is_scan(output.path()) {
    fail Failure.bad_input("{output.text()}: this file is a scan, so an output can't replace it")
  }
}

fn check_not_input(options: Options, output: cli.File) {
  for input in [options.setup.path(), options.scan.path() else "/dev/stdin"] {
    is_input = io.is_same_file(output.path(), input) catch e {
      fail Failure.bad_input(e.unquoted())
    }

    if is_input {
      fail Failure.bad_input("{output.text()}: an output can't be one of the inputs")
    }
  }
}

// Returns whether the path leads to a regular file that can be read, and begins as a scan does.
fn is_scan(path: Path) -> Bool {
  {
    // Opening a pipe or a device could disturb whatever is at its other end.
    io.stat(path) is some(found)
      and found.kind is :file
      and io.open(path).read_exact(0, scan.magic.size) is some(start)
      and start == scan.magic.bytes
  } catch _ {
    false
  }
}

// Returns whether saving to each path would write one file, which needn't exist yet. It's false for
// a path that can't be followed, since saving to that reports why.
fn is_same_output(first: Path, second: Path) -> Bool {
  {
    if io.is_same_file(first, second) { return true }

    // `is_within` doesn't follow a link to a missing file, but a save does.
    (a, b) = (file_details.resolve_link(first), file_details.resolve_link(second))
    io.is_within(a, b) and io.is_within(b, a)
  } catch _ {
    false
  }
}
