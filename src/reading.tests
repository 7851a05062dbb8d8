import sim
import system { FakeDisk }
import ./coverage { Coverage, Outcome, Reached, Visit }
import ./fixtures {
  Pulse, any_between, example_shot, full_plan, scan_file, shot_header, small_setup,
}
import ./locate { Hit, Locator }
import ./model
import ./samples
import ./scan { Facing, Shot }
import ./setup { Setup }

with Fs, Disk, FileInfo, FileControl = FakeDisk.new()

fn inspect_file(bytes: [u8], piece_size: Size, setup: Setup = small_setup()) -> Results {
  Fs.files["scan"] = copy bytes
  inspect(Job(setup, full_plan(setup)), "scan", piece_size)
}

// Amplitudes that look like a series of shots, to mislead a guess.
fn decoy() -> List<u16> {
  header = shot_header(Shot { ..example_shot(), sample_count: 0 })
  header.repeat(shots_to_guess_by).load_le16s(it => it)
}

fn any_shots() -> List<Pulse> {
  List.filled_by(Sim.below(12), _ => {
    facing = sim.one_of(Facing.all)
    amplitudes = if Sim.below(4) == 0 {
      decoy()
    } else {
      List.filled_by(any_between(0, 40), _ => sim.one_of([u16(0), 0, 0, 0, 0, 0, 9000, 20_000]))
    }

    shot = Shot {
      ..example_shot(),
      around_um: 1000 * Sim.below(20),
      probe_um: -sim.one_of([20_000, 32_000]) * facing.sign,
      facing,
      contact_percent: sim.one_of([20, 90, 90, 90]),
      start_ps: 4_000_000,
      interval_ps: 1_000_000,
      sample_count: u16(amplitudes.size),
    }

    (shot, amplitudes)
  })
}

fn expect_models_results(results: Results, shots: [Pulse], setup: Setup = small_setup()) {
  var hits = List<Hit>(), coverage = Coverage(setup), reached = Reached {}
  for number, located in model.scan_hits(setup, shots) {
    (shot, amplitudes) = shots[number]
    saw_flaw = located.any(hit => hit.kind is :flaw)
    visit = Visit(shot, Outcome { points: model.points_swept(setup, shot, amplitudes), saw_flaw })
    coverage.record(setup, visit)
    reached.add(setup, visit)
    hits.append(located)
  }

  found = model.gather(hits, setup)
  expect results.shot_count == shots.size and results.sample_count == shots.sum(it => it.1.size)
  expect results.findings == found.map(it => it.0)
  expect results.stretches == coverage.stretches(false) and results.reached == reached
  expect results.section.sketch_spots() == model.sketch_spots(results.section.sketch, found)
  expect results.section.picture is some(grid)
    and results.section.picture_kinds() == model.picture_kinds(grid, found)

  samples.save("csv", Locator(setup), results)
  csv = io.read_text("csv")
  if setup.spread_deg() is none {
    expect csv == model.csv(found)
    return
  }

  // Any bead sample that explains a hit may be named for it.
  (lines, expected) = (csv.lines(), model.csv(found))
  expect lines.size == 1 + hits.size and lines[0] == "{expected.lines()[0]},bead_shot,bead_sample"
  var row = 1
  for finding, (_, members) in found {
    for hit in members {
      endings: List<Text> = if hit.kind is :spread {
        hits
          .filter(bead => bead.kind is :shape and model.explains(setup, shots, bead, hit))
          .map(bead => ",{bead.shot},{bead.sample}")
      } else {
        [",,"]
      }

      expect endings.any(ending => model.csv_line(finding, hit, ending) == "{lines[row]}\n")
      row += 1
    }
  }
}

type PieceSize = Int where 30 <= it <= 1500

test "the results are the model's, however the file divides into pieces" (piece_size: PieceSize) {
  shots = any_shots()
  expect_models_results(inspect_file(scan_file(shots), piece_size), shots)
}

// Each shot samples the paths from 34 to 49 mm, and so passes the root, or comes close.
fn any_shots_at_the_root() -> List<Pulse> {
  List.filled_by(sim.one_of([0, 3, 20, 20, 20, 70]), _ => {
    facing = sim.one_of(Facing.all)
    shot = Shot {
      ..example_shot(),
      around_um: 1000 * sim.one_of([0, 1, 2, 3, 10, 18, 19]),
      probe_um: -any_between(27_000, 38_000) * facing.sign,
      facing,
      contact_percent: sim.one_of([59, 60, 90, 90, 90]),
      start_ps: 26_000_000,
      interval_ps: 600_000,
      sample_count: 16,
    }

    (shot, List.filled_by(16, _ => sim.one_of([u16(0), 0, 0, 0, 0, 4500, 7000, 12_000])))
  })
}

test "beam spread is the model's, however the file divides into pieces" (piece_size: PieceSize) {
  setup = Setup { ..small_setup(), beam_spread_deg: F64(any_between(1, 10)) }
  shots = any_shots_at_the_root()
  expect_models_results(inspect_file(scan_file(shots), piece_size, setup), shots, setup)
}

fn list_of(shots: [Pulse], piece_size: Size, setup: Setup) -> Text {
  samples.save("csv", Locator(setup), inspect_file(scan_file(shots), piece_size, setup))
  io.read_text("csv")
}

test "the same bead samples are named, however the file divides" (piece_size: PieceSize) {
  setup = Setup { ..small_setup(), beam_spread_deg: 10.0 }
  shots = any_shots_at_the_root()
  expect list_of(shots, piece_size, setup) == list_of(shots, 1 << 20, setup)
}

test "hits of one finding are listed however many samples apart they are" {
  var amplitudes = List.filled(1400, u16(0))
  for sample in [3, 258, 514, 515, 1399] { amplitudes[sample] = 20_000 }
  shots = [(Shot { ..example_shot(), interval_ps: 1000 }, amplitudes)]
  results = inspect_file(scan_file(shots), piece_size: 10_000)
  expect results.findings.map(it => it.hit_count) == [5]
  expect_models_results(results, shots)
}

// Each shot fills a page, so there are more pages than are made at once.
test "a long list of samples is the model's, and replaces an old one" {
  set_time_limit(120s)
  shots = List.filled_by(14, i => {
    shot = Shot {
      ..example_shot(),
      around_um: 10_000 * (i % 2),
      interval_ps: 1000,
      sample_count: 4100,
    }

    (shot, List.filled(4100, u16(20_000)))
  })

  Fs.files["csv"] = copy "old".bytes
  expect_models_results(inspect_file(scan_file(shots), piece_size: 20_000), shots)
}

test "the results are the same whichever core finishes first" {
  shots = List.filled_by(4, i => {
    (Shot { ..example_shot(), around_um: 5000 * i, sample_count: 40 }, decoy())
  })

  Fs.files["scan"] = scan_file(shots)
  job = Job(small_setup(), full_plan(small_setup()))
  simulate(() => {
    expect_models_results(inspect(job, "scan", piece_size: 110), shots) catch io.Error(_) {}
  })
}

// Returns the first problem that reading one shot after another comes to.
fn first_problem(bytes: [u8]) -> BadScan? {
  expected = scan.parse_file_header(bytes) catch problem { return BadScan { problem } }
  var at = scan.file_header_size
  for shot in 0..Int(expected) {
    header = scan.parse_shot(bytes[at..], 20) catch problem { return BadScan { problem, shot } }
    at += header.size_in_file()
    if at > bytes.size { return BadScan { problem: :cut_short, shot } }
  }

  if at < bytes.size { BadScan { problem: :extra_bytes } } else { none }
}

type Damage = cut | extra_bytes | wrong_count | changed_bytes

test "the first problem is reported, whichever piece it's in" (
  piece_size: PieceSize,
  damage: Damage,
) {
  var bytes = scan_file(any_shots())
  match damage {
    :cut => bytes.truncate(Sim.below(bytes.size))
    :extra_bytes => bytes.extend(shot_header(example_shot())[..any_between(1, 20)])
    :wrong_count => bytes.store_le32(8, u32(Sim.below(14)))
    :changed_bytes => for _ in 0..10 { bytes[Sim.below(bytes.size)] = u8(Sim.below(256)) }
  }

  var found: BadScan? = none
  _ = inspect_file(bytes, piece_size) catch BadScan(bad) { found = bad }
  expect found == first_problem(bytes)
}
