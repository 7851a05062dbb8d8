// Lists every hit as CSV, with the number of its finding, so that a finding can be traced back to
// the scan. No cell needs quotes.
import file_changes
import io
import parallel
import ./beads { Beads }
import ./csv_lines { Lines }
import ./hit_log { HitLog }
import ./inspection { Results }
import ./locate { Hits, Locator }
import ./scan { Shot }
import ./screen { Picks }

// The hits are written in pages of about this many lines.
const page_lines = 4096

// This many pages are made at once, on all cores.
const pages_at_once = 12

// Neighboring runs of one log and one finding.
data Stripe { finding: u32, log: Size, from: Size, to: Size, hit_count: Size }

// The results' logs have to be in the order of the scan, and each sorted by finding.
pub fn save(path: Path, locator: Locator, results: Results) {
  header = csv_lines.header(names_beads: results.beads is not none)
  all = stripes(results.logs)
  listed = pages(all)
  var making = List<Lines>(), made = List<Lines>()
  if not is_plain_file(path) {
    return io.save_or_print(path, add => {
      add(header)
      for next in listed.chunks(pages_at_once) {
        make_pages(locator, results, next, edit made)
        for lines in made { add(lines.bytes()) }
      }
    })
  }

  // Unlike `add`, a Writer can be written to while the next pages are made. A fold would overlap
  // them too, but then the disk sits idle until the final sync, and the save takes half as long
  // again.
  file_changes.save_by_writer(path, out => {
    out.add(header)
    for next in listed.chunks(pages_at_once) {
      _ = parallel.both_complete(
        () => {
          for lines in made { out.add(lines.bytes()) }
        },
        () => make_pages(locator, results, next, edit making),
      )
      swap(edit making, edit made)
    }

    for lines in made { out.add(lines.bytes()) }
  })
}

// Returns true for a new file too. `save_or_print` deals with any other path, and reports why it
// can't be looked at.
fn is_plain_file(path: Path) -> Bool {
  found = io.stat_no_follow(path) catch _ { return false }
  found is not some(it) or it.kind is :file
}

// Returns all the runs, in the order that they're listed. A stripe ends once it would fill a page.
fn stripes(logs: [HitLog]) -> List<Stripe> {
  // Each run is in exactly one stripe, and that has the run's finding.
  claim every stripe in result { stripe.is_of(logs) }
  claim every log, it in logs {
    every i in 0..it.runs.size { result.count(stripe => stripe.has(log, i)) == 1 }
  }

  var found = List<Stripe>()
  for log, it in logs {
    var from: Size = 0, hit_count: Size = 0
    for i, run in it.runs {
      invariant lists_up_to(found, logs, log, from)
        and from <= i
        and (i < it.runs.size or from == i)
      invariant i == it.runs.size
        or every done in from..i { it.runs[done].cluster == it.runs[i].cluster }

      hit_count += run.count
      if hit_count >= page_lines or it.runs.get(i + 1)?.cluster != run.cluster {
        found.push(Stripe { finding: run.cluster, log, from, to: i + 1, hit_count })
        (from, hit_count) = (i + 1, 0)
      }
    }
  }

  found.sort_by_int(stripe => stripe.finding)
  found
}

spec fn Stripe.has(self, log: Int, run: Int) -> Bool { @log == log and @from <= run < @to }

spec fn Stripe.is_of(self, logs: [HitLog]) -> Bool {
  @log < logs.size
    and @from < @to <= logs[@log].runs.size
    and every i in @from..@to { logs[@log].runs[i].cluster == @finding }
}

// The stripes have each run before this one, once, and no others.
spec fn lists_up_to(found: [Stripe], logs: [HitLog], next_log: Int, next_run: Int) -> Bool {
  (every stripe in found { stripe.is_of(logs) }) and every log, it in logs {
    every i in 0..it.runs.size {
      found.count(stripe => stripe.has(log, i))
        == Int(log < next_log or (log == next_log and i < next_run))
    }
  }
}

fn pages(all: [Stripe]) -> List<[Stripe]> {
  claim result.flat_map(page => page) == all

  var found = List<[Stripe]>(), from: Size = 0, hit_count: Size = 0
  for i, stripe in all {
    invariant from <= i
      and (i < all.size or from == i)
      and found.flat_map(page => page) == all[..from]

    hit_count += stripe.hit_count
    if hit_count >= page_lines or i == all.size - 1 {
      found.push(all[from..i + 1])
      (from, hit_count) = (i + 1, 0)
    }
  }

  found
}

// Replaces `made` with the lines of each page, and reuses its buffers.
fn make_pages(locator: Locator, results: Results, next: [[Stripe]], edit made: List<Lines>) {
  made.truncate(next.size)
  made.grow_to(next.size, Lines(names_beads: results.beads is not none))
  made.parallel_each((i, edit lines) => {
    lines.clear()
    var picks = Picks {}, hits = Hits {}
    for stripe in next[i] {
      (log, number) = (results.logs[stripe.log], Int(stripe.finding) + 1)
      is_spread = results.findings[stripe.finding].kind() is :spread
      for run in log.runs[stripe.from..stripe.to] {
        log.locate(locator, run, edit picks, edit hits)
        if is_spread and results.beads is some(beads) {
          add_spread(locator, beads, number, log.shot_of(run), hits, edit lines)
        } else {
          lines.add(number, hits)
        }
      }
    }
  })
}

// The logs don't keep which bead sample explained a hit, so it's found again.
fn add_spread(
  locator: Locator,
  beads: Beads,
  finding: Size,
  shot: Shot,
  hits: Hits,
  edit lines: Lines,
) {
  sound = locator.probe.beam(shot)
  for i in 0..hits.count {
    source = beads.source_of(shot, sound, hits, i) else panic("it was found once")
    lines.add_spread(finding, hits.at(i), source)
  }
}
