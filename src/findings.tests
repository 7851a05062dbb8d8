import ./fixtures { any_hits, as_columns, example_setup, hit_at, small_setup }
import ./model
import ./setup { Mm }
import ./zones { Zone }

// Returns the findings, with the hits of each. Neighbors from one shot are passed in together.
fn gather_hits(hits: [Hit], setup: Setup) -> List<(Finding, List<Hit>)> {
  max_gap_um = i32(setup.beam_width_mm.units)
  var clusters = List<Cluster>(), owners = List<Size>()
  for shot in hits.chunks_by(hit => (hit.shot, hit.around_um)) {
    var first = 0
    while first < shot.size {
      run = run_from(as_columns(shot), first, max_gap_um)
      owners.grow_by(run.hit_count, add_run(edit clusters, run, max_gap_um))
      first += run.hit_count
    }
  }

  gathered = gather(clusters, Ring(setup))
  var found = gathered.findings.map(it => (it, List<Hit>()))
  for i, hit in hits { found[gathered.places[owners[i]]].1.push(hit) }
  found
}

fn findings_of(hits: [Hit]) -> List<Finding> { gather_hits(hits, example_setup()).map(it => it.0) }

// The example's beam is 4 mm wide, and its pipe 1,000 mm around.
fn stretches(take hits: List<Hit>) -> List<(Int, Int)> {
  findings_of(hits).map(it => (Int(it.around.from) / 1000, Int(it.around.to) / 1000))
}

expect stretches([]) == []

test "hits are joined across a beam's width, and no more" {
  expect stretches([hit_at(19), hit_at(10), hit_at(14)]) == [(10, 14), (19, 19)]
  expect stretches([hit_at(10, depth: 2), hit_at(11, depth: 6)]) == [(10, 11)]
  expect stretches([hit_at(10, depth: 2), hit_at(11, depth: 7)]) == [(10, 10), (11, 11)]
  expect stretches([hit_at(10, offset: -2), hit_at(11, offset: 2)]) == [(10, 11)]
  expect stretches([hit_at(10, offset: -2), hit_at(11, offset: 3)]) == [(10, 10), (11, 11)]
}

test "a flaw at another depth doesn't join two others" {
  hits = [hit_at(10), hit_at(14, depth: 1), hit_at(18)]
  expect stretches(hits) == [(10, 10), (14, 14), (18, 18)]
}

test "a finding can run across the datum, or right around the pipe" {
  expect stretches([hit_at(1), hit_at(500), hit_at(997), hit_at(994)]) == [(500, 500), (994, 1)]
  expect stretches([hit_at(1), hit_at(996)]) == [(1, 1), (996, 996)]
  expect stretches(List.filled_by(250, i => hit_at(4 * i + 1))) == [(1, 997)]
}

test "a bead's echo doesn't swallow a flaw at the same place, however loud it is" {
  bead = Hit { ..hit_at(10, zone: :root_bead), strength: 900.0 }
  expect findings_of([bead, hit_at(11)]).map(it => it.kind()) == [:flaw, :shape]
}

test "a finding has its extent and its strongest hit" {
  peak = Hit { ..hit_at(11, 9, -3, :fusion_face), sample: 1, strength: 80.0 }
  [finding] =
    findings_of([hit_at(12, 8, -1), peak, hit_at(10, 11, -5)]) else panic("expected one finding")
  expect finding.peak == peak
  expect finding.depth == Span { from: 8000, to: 11_000 }
  expect finding.offset == Span { from: -5000, to: -1000 }
}

type Place = Int where 0 <= it < 20

fn is_close(a: Hit, b: Hit) -> Bool {
  apart = (Int(a.around_um) - b.around_um).abs()
  min(apart, 20_000 - apart) <= 4000
    and (Int(a.depth_um) - b.depth_um).abs() <= 4000
    and (Int(a.offset_um) - b.offset_um).abs() <= 4000
}

fn Span.holds(self, value: Int) -> Bool {
  if @from <= @to { @from <= value <= @to } else { value >= @from or value <= @to }
}

test "each hit is in one finding, with its neighbors" (places: List<(Place, Place, Place, Zone)>) {
  var hits = List<Hit>()
  for i, (around, depth, offset, zone) in places {
    hits.push(Hit { ..hit_at(around, depth, offset - 10, zone), shot: u32(i) })
  }

  findings = gather_hits(hits, small_setup())
  expect findings.flat_map(it => it.1).sorted_by(hit => hit.shot) == hits
  for (finding, members) in findings {
    expect finding.hit_count == members.size
    for hit in members {
      expect hit.kind == finding.kind()
      expect finding.around.holds(hit.around_um)
      expect finding.depth.holds(hit.depth_um) and finding.offset.holds(hit.offset_um)
      neighbors = hits.filter(other => other.kind == hit.kind and is_close(hit, other))
      expect neighbors.all(other => members.has(other))
    }
  }
}

test "the findings are exactly those that cutting up all the hits gives" (width: Place) {
  setup = Setup {
    ..example_setup(),
    circumference_mm: 20,
    beam_width_mm: Mm.units(1000 + 250 * width),
  }

  hits = any_hits()
  expect gather_hits(hits, setup) == model.gather(hits, setup)
}
