// Reads a scan, in pieces of a few megabytes. A file's pieces are read on all cores at once.
//
// Shots vary in length, so nothing says where a piece's first shot begins until the pieces before
// it have been read. Each core guesses that, and the guesses are checked in order. A wrong one only
// costs time, since its piece is then read again from the right place.
import cores
import io
import ./batch { Job }
import ./inspection { Results }
import ./passes { FirstPass, Portion, PortionBuilder }
import ./scan { Problem, Trace, has_shots, size_of }

const usual_piece_size = 8 << 20

// A guess has to begin this many well-formed shots in a row.
const shots_to_guess_by = 4

// `shot` is the number of the shot that has the problem, unless it's the whole file's.
pub data BadScan { problem: Problem, shot: Size? = none }

// The shots from offset `start` up to `end`, and any problem with the one that begins there.
type Piece { start: Int, end: Int, portion: Portion, problem: Problem? }
  claim @end == @start + size_of(@portion.traces)

// `position` is where the next shot begins, and `expected` is the file header's count of shots.
type Progress { pass: FirstPass, position: Int, expected: u32 }
  claim @position == scan.file_header_size + size_of(@pass.traces)
  claim @pass.shot_count <= @expected

spec fn Piece.is_in(self, contents: [u8], job: Job) -> Bool {
  has_shots(contents, @start, @portion.traces, job.setup.circumference_mm)
}

// Its shots are the first ones in the file.
spec fn Progress.is_in(self, contents: [u8], job: Job) -> Bool {
  has_shots(contents, scan.file_header_size, @pass.traces, job.setup.circumference_mm)
}

spec fn Progress.is_of(self, job: Job) -> Bool {
  identical(@pass.job, job) and @pass.is_all_one_job
}

// These are all the shots that the file's header counts, each once and in order.
pub spec fn is_whole_scan(contents: [u8], job: Job, traces: [Trace]) -> Bool {
  scan.is_file_header(contents, traces.size)
    and has_shots(contents, scan.file_header_size, traces, job.setup.circumference_mm)
}

// Reads standard input if there's no path.
pub fn inspect(job: Job, path: Path?, piece_size: Size = usual_piece_size) -> Results {
  require piece_size > 0

  claim never uses files except [files.read]
  claim if succeeds { result.keep_the_rules(job) }
  claim every contents: List<u8> {
    if succeeds and path is some(named) and io.holds(named.display(), contents) {
      is_whole_scan(contents, job, result.traces)
    }
  }

  // Standard input has no path to name it by.
  claim every contents: List<u8> {
    if succeeds and path is none {
      (any io.stdin() returned input {
        if io.holds(input.name, contents) { is_whole_scan(contents, job, result.traces) }
      })
        or any io.open_stdin() returned some(opened) {
          if io.holds(opened.name, contents) { is_whole_scan(contents, job, result.traces) }
        }
    }
  }

  file = if path is some(named) { io.open(named) } else { io.open_stdin() }
  var input = if file is some(opened) { opened.reader() } else { io.stdin() }
  inspect_input(job, file, edit input, piece_size)
}

// `file` is what `input` reads, unless that's a stream.
fn inspect_input(job: Job, file: io.File?, edit input: io.Reader, piece_size: Size) -> Results {
  require piece_size > 0
  proved require input.position() == 0 and if file is some(opened) { opened.name == input.name }

  claim if succeeds { result.keep_the_rules(job) }
  claim every contents: List<u8> {
    if succeeds and io.holds(old input.name, contents) {
      is_whole_scan(contents, job, result.traces)
    }
  }

  _ = input.fill(scan.file_header_size)
  expected = scan.parse_file_header(input.buffered()) catch problem { fail BadScan { problem } }

  input.skip(scan.file_header_size)

  var progress = Progress { pass: FirstPass(job), position: input.position(), expected }
  if file is some(opened) and input.size() is some(size) and size > piece_size {
    progress = read_on_all_cores(job, opened, size, piece_size, progress)
  } else {
    while input.fill(1) > 0 {
      invariant progress.position == input.position() and progress.is_of(job)
      invariant every contents: List<u8> {
        if io.holds(input.name, contents) { progress.is_in(contents, job) }
      }

      progress.add(proof_only(job), read_piece(job, edit input, input.position() + piece_size))
    }
  }

  shot_count = progress.pass.shot_count
  if shot_count < expected { fail BadScan { problem: :cut_short, shot: shot_count } }
  passes.results_after(job, take progress.pass)
}

// If the file has grown, only its first `size` bytes are read.
fn read_on_all_cores(
  job: Job,
  file: io.File,
  size: Size,
  piece_size: Size,
  take start: Progress,
) -> Progress {
  proved require start.is_of(job) and start.pass.traces == []

  claim if succeeds { result.is_of(job) and result.expected == old start.expected }
  claim every contents: List<u8> {
    if succeeds and io.holds(file.name, contents) { result.is_in(contents, job) }
  }

  first = start.position
  cores.fold(
    List.filled_by((size - first).ceil_div(piece_size), i => first + i * piece_size),
    :in_order,
    start,
    from => (guess_piece(job, file, size, from, from + piece_size), from + piece_size),
    (edit progress, take result) => {
      (piece, until) = take result
      progress.add_guess(job, file, size, piece, until)
    },
  )
}

// Reads the piece that seems to begin at or just after `from`.
fn guess_piece(job: Job, file: io.File, size: Size, from: Size, until: Int) -> Piece {
  claim if succeeds { identical(result.portion.job, job) }
  claim every contents: List<u8> {
    if succeeds and io.holds(file.name, contents) { result.is_in(contents, job) }
  }

  var input = file.reader(at: from, max_bytes: size - from)
  skip_to_likely_shot(job, edit input)
  read_piece(job, edit input, until)
}

// If the guess was wrong, this reads the piece again from the right place.
fn Progress.add_guess(
  edit self,
  job: Job,
  file: io.File,
  size: Size,
  take guess: Piece,
  until: Int,
) {
  claim @expected == old @expected
  claim if (old self).is_of(job) and identical(old guess.portion.job, job) { @is_of(job) }
  claim every contents: List<u8> {
    if succeeds
        and io.holds(file.name, contents)
        and (old self).is_in(contents, job)
        and (old guess).is_in(contents, job) {
      @is_in(contents, job)
    }
  }

  if guess.start == @position { return @add(proof_only(job), guess) }

  var input = file.reader(at: @position, max_bytes: size - @position)
  @add(proof_only(job), read_piece(job, edit input, until))
}

// Stays where it is if it finds none.
fn skip_to_likely_shot(job: Job, edit input: io.Reader) {
  claim input.name == old input.name

  // Every shot has an even length.
  for at in input.position() % 2..scan.max_shot_size by 2 {
    if input.fill(at + 1) <= at { return }
    if begins_shots(job, edit input, at) { return input.skip(at) }
  }
}

fn begins_shots(job: Job, edit input: io.Reader, first: Size) -> Bool {
  claim input.name == old input.name

  var at = first
  for _ in 0..shots_to_guess_by {
    available = input.fill(at + scan.shot_header_size)
    if available <= at { return available == at }

    shot = scan.parse_shot(input.buffered()[at..], job.setup.circumference_mm) catch _ {
      return false
    }

    at += shot.size_in_file()
  }

  true
}

// Reads the shots that begin before offset `until`.
fn read_piece(job: Job, edit input: io.Reader, until: Int) -> Piece {
  claim input.name == old input.name and input.end == old input.end
  claim if succeeds {
    identical(result.portion.job, job)
      and result.start == (old input).position()
      and result.end == input.position()
  }

  claim every contents: List<u8> {
    if succeeds and io.holds(input.name, contents) { result.is_in(contents, job) }
  }

  start = input.position()
  var builder = PortionBuilder(job), problem: Problem? = none
  while problem is none and input.position() < until and input.fill(1) > 0 {
    invariant identical(builder.portion.job, job)
      and input.position() == start + size_of(builder.portion.traces)

    read_shot(job, edit input, edit builder) catch Problem(found) { problem = found }
  }

  Piece { start, end: input.position(), portion: builder.finish(), problem }
}

fn read_shot(job: Job, edit input: io.Reader, edit builder: PortionBuilder) {
  proved require identical(job, builder.portion.job)

  claim identical(job, builder.portion.job)
    and input.name == old input.name
    and input.end == old input.end
  claim if fails {
    builder.portion.traces == old builder.portion.traces
      and input.position() == (old input).position()
  }

  claim if succeeds {
    builder.portion.traces.last() is some(trace)
      and builder.portion.traces == old builder.portion.traces + [trace]
      and input.position() == (old input).position() + size_of([trace])
      and every contents: List<u8> {
        if io.holds(input.name, contents) {
          scan.has_shot(contents, (old input).position(), trace, job.setup.circumference_mm)
        }
      }
  }

  _ = input.fill(scan.shot_header_size)
  shot = scan.parse_shot(input.buffered(), job.setup.circumference_mm)
  size = shot.size_in_file()
  if input.fill(size) < size { fail Problem.cut_short }
  builder.add(job, shot, input.buffered()[scan.shot_header_size..size])
  input.skip(size)
}

fn Progress.add(edit self, job: ProofOnly<Job>, take piece: Piece) {
  proved require piece.start == @position

  claim @expected == old @expected
  claim if (old self).is_of(job) and identical(old piece.portion.job, job) { @is_of(job) }
  claim if succeeds { @position == old piece.end }
  claim every contents: List<u8> {
    if succeeds and (old self).is_in(contents, job) and (old piece).is_in(contents, job) {
      @is_in(contents, job)
    }
  }

  shot_count = @pass.shot_count + piece.portion.shot_count()
  if shot_count + Int(piece.problem is not none) > @expected {
    fail BadScan { problem: :extra_bytes }
  }

  if piece.problem is some(problem) { fail BadScan { problem, shot: shot_count } }

  prove every contents: List<u8> {
    if @is_in(contents, job) and piece.is_in(contents, job) {
      has_shots(
        contents,
        scan.file_header_size,
        @pass.traces + piece.portion.traces,
        job.setup.circumference_mm,
      )
    }
  } by {
    scan.has_both(
      contents, scan.file_header_size, @pass.traces, piece.portion.traces,
      job.setup.circumference_mm,
    )
  }

  @position = piece.end
  @pass.add(take piece.portion)
}
