// Reads a scan, in pieces of a few megabytes. A file's pieces are read on all cores at once.
//
// Shots vary in length, so nothing says where a piece's first shot begins until the pieces before
// it have been read. Each core guesses that, and the guesses are checked in order. A wrong one only
// costs time, since its piece is then read again from the right place.
import cores
import io
import ./batch { Batch, BatchBuilder, Job }
import ./inspection { Inspection, Results }
import ./scan { Problem }

const usual_piece_size = 8 << 20

// A guess has to begin this many well-formed shots in a row.
const shots_to_guess_by = 4

// `shot` is the number of the shot that has the problem, unless it's the whole file's.
pub data BadScan { problem: Problem, shot: Size? = none }

// The shots from offset `start` up to `end`, and any problem with the one that begins there.
data Piece { start: Int, end: Int, batch: Batch, problem: Problem? }

// `position` is where the next shot begins, and `expected` is the file header's count of shots.
data Progress { inspection: Inspection, position: Int, expected: u32 }

// Reads standard input if there's no path.
pub fn inspect(job: Job, path: Path?, piece_size: Size = usual_piece_size) -> Results {
  require piece_size > 0

  file = if path is some(named) { io.open(named) } else { io.open_stdin() }
  var input = if file is some(opened) { opened.reader() } else { io.stdin() }
  _ = input.fill(scan.file_header_size)
  expected = scan.parse_file_header(input.buffered()) catch problem { fail BadScan { problem } }
  input.skip(scan.file_header_size)

  var progress = Progress { inspection: Inspection(job), position: input.position(), expected }
  if file is some(opened) and input.size() is some(size) and size > piece_size {
    progress = read_on_all_cores(job, opened, size, piece_size, progress)
  } else {
    while input.fill(1) > 0 {
      progress.add(read_piece(job, edit input, input.position() + piece_size))
    }
  }

  shot_count = progress.inspection.shot_count
  if shot_count < expected { fail BadScan { problem: :cut_short, shot: shot_count } }
  (take progress.inspection).finish()
}

// If the file has grown, only its first `size` bytes are read.
fn read_on_all_cores(
  job: Job,
  file: io.File,
  size: Size,
  piece_size: Size,
  take start: Progress,
) -> Progress {
  first = start.position
  cores.fold(
    List.filled_by((size - first).ceil_div(piece_size), i => first + i * piece_size),
    :in_order,
    start,
    from => {
      var input = file.reader(at: from, max_bytes: size - from)
      skip_to_likely_shot(job, edit input)
      (read_piece(job, edit input, from + piece_size), from + piece_size)
    },
    (edit progress, take result) => {
      var (piece, until) = take result
      if piece.start != progress.position {
        var input = file.reader(at: progress.position, max_bytes: size - progress.position)
        piece = read_piece(job, edit input, until)
      }

      progress.add(piece)
    },
  )
}

// Stays where it is if it finds none.
fn skip_to_likely_shot(job: Job, edit input: io.Reader) {
  // Every shot has an even length.
  for at in input.position() % 2..scan.max_shot_size by 2 {
    if input.fill(at + 1) <= at { return }
    if begins_shots(job, edit input, at) { return input.skip(at) }
  }
}

fn begins_shots(job: Job, edit input: io.Reader, first: Size) -> Bool {
  var at = first
  for _ in 0..shots_to_guess_by {
    available = input.fill(at + scan.shot_header_size)
    if available <= at { return available == at }

    shot = scan.parse_shot(input.buffered()[at..], job.setup.circumference_mm) catch _ {
      return false
    }

    at += shot.size_in_file()
  }

  true
}

// Reads the shots that begin before offset `until`.
fn read_piece(job: Job, edit input: io.Reader, until: Int) -> Piece {
  start = input.position()
  var builder = BatchBuilder(job), problem: Problem? = none
  while problem is none and input.position() < until and input.fill(1) > 0 {
    read_shot(job, edit input, edit builder) catch Problem(found) { problem = found }
  }

  Piece { start, end: input.position(), batch: builder.finish(), problem }
}

fn read_shot(job: Job, edit input: io.Reader, edit builder: BatchBuilder) {
  proved require identical(job, builder.batch.job)

  claim identical(job, builder.batch.job)

  _ = input.fill(scan.shot_header_size)
  shot = scan.parse_shot(input.buffered(), job.setup.circumference_mm)
  size = shot.size_in_file()
  if input.fill(size) < size { fail Problem.cut_short }
  builder.add(job, shot, input.buffered()[scan.shot_header_size..size])
  input.skip(size)
}

fn Progress.add(edit self, take piece: Piece) {
  shot_count = @inspection.shot_count + piece.batch.visits.size
  if shot_count + Int(piece.problem is not none) > @expected {
    fail BadScan { problem: :extra_bytes }
  }

  if piece.problem is some(problem) { fail BadScan { problem, shot: shot_count } }

  @position = piece.end
  @inspection.add(take piece.batch)
}
