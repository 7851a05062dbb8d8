// The slow and obvious way to do each job that the program has a fast way for. The program has to
// give exactly these answers. The arithmetic for a row of samples is the program's own, and is
// tested against plain.tests.
import ./beam { Probe, lanes }
import ./coverage { Status, Stretch }
import ./findings { Finding, Span }
import ./fixtures { Pulse }
import ./locate { Hit }
import ./plain
import ./reach { PointSet, Targets }
import ./scan { Shot }
import ./section { Layout, Spot }
import ./setup { Mm, Setup }
import ./spread { Cone, Ray }
import ./strength { Calibration }
import ./zones { Kind, Zone, ZoneMap }

// Locates every sample, however quiet, and gives its path too.
fn locate_all(setup: Setup, number: u32, shot: Shot, amplitudes: [u16]) -> List<(Hit, F32)> {
  sound = Probe(setup).beam(shot)
  calibration = Calibration(setup)
  zone_map = ZoneMap(setup, shot.facing)
  var located = List<(Hit, F32)>()
  for first in 0..amplitudes.size by lanes {
    count = min(lanes, amplitudes.size - first)
    var samples = [u16(0); lanes], row = [u16(0); lanes]
    for k in 0..count {
      (samples[k], row[k]) = (u16(first + k), amplitudes[first + k])
    }

    at = sound.fold(samples)
    strengths = calibration.strengths(row, at.path_um)
    labels = zone_map.label(at)
    for k in 0..count {
      zone = Zone.from_code(labels[k])
      hit = Hit {
        shot: number,
        sample: samples[k],
        zone,
        kind: zone.kind,
        around_um: u32(shot.around_um),
        depth_um: at.depth_um[k],
        offset_um: i32(at.offset_um[k].round()),
        strength: strengths[k],
      }

      located.push((hit, at.path_um[k]))
    }
  }

  located
}

pub fn shot_hits(setup: Setup, number: u32, shot: Shot, amplitudes: [u16]) -> List<Hit> {
  locate_all(setup, number, shot, amplitudes)
    .map(it => it.0)
    .filter(hit => plain.is_above_level(setup, shot, hit.sample, amplitudes[hit.sample]))
}

// Returns each shot's hits, with beam spread told from likely flaws.
pub fn scan_hits(setup: Setup, shots: [Pulse]) -> List<List<Hit>> {
  located = List.filled_by(shots.size, i => shot_hits(setup, u32(i), shots[i].0, shots[i].1))
  beads = located.flat_map(hits => hits.filter(hit => hit.kind is :shape))
  located.map(hits => hits.map(hit => {
    is_spread = hit.kind is :flaw and beads.any(bead => explains(setup, shots, bead, hit))
    if is_spread { Hit { ..hit, kind: :spread } } else { hit }
  }))
}

// spread.tests compares the cone with the plain version.
pub fn explains(setup: Setup, shots: [Pulse], bead: Hit, echo: Hit) -> Bool {
  spread_deg = setup.spread_deg() else return false
  (a, b) = (shots[bead.shot].0, shots[echo.shot].0)
  min(a.contact_percent, b.contact_percent) >= setup.min_contact_percent
    and a.facing == b.facing
    and Cone(setup, spread_deg).explains(ray_of(setup, a, bead), ray_of(setup, b, echo))
}

fn ray_of(setup: Setup, shot: Shot, hit: Hit) -> Ray {
  Ray(shot, Probe(setup).beam(shot).path_um(hit.sample), hit.strength)
}

pub fn sees_weld(setup: Setup, shot: Shot) -> Bool {
  is_on_its_side = if shot.facing is :left { shot.probe_um > 0 } else { shot.probe_um < 0 }
  if not is_on_its_side { return false }

  last_path_um = F32(setup.reference_curve[setup.reference_curve.size - 1].path_mm.units)
  locate_all(setup, 0, shot, List.filled(shot.sample_count, u16(0)))
    .any(((hit, path_um)) => hit.zone is :weld_body | :fusion_face and path_um <= last_path_um)
}

// reach.tests compares `near` with trying every sample.
pub fn points_swept(setup: Setup, shot: Shot, amplitudes: [u16]) -> PointSet {
  if amplitudes.all(it => it == 0) or not sees_weld(setup, shot) { return 0 }
  Targets(setup).near(Probe(setup).beam(shot), shot.sample_count)
}

type Axis = kind | around | depth | offset

// Returns each finding with its hits, which are in the order of the scan.
pub fn gather(hits: [Hit], setup: Setup) -> List<(Finding, List<Hit>)> {
  var found = List<(Finding, List<Hit>)>(), pending = List<List<Hit>>()
  if not hits.is_empty() { pending.push(copy hits) }
  while pending.pop() is some(group) {
    parts = cut_at_any_gaps(group, setup)
    if parts.size == 1 {
      in_order = parts[0].sorted_by(hit => (hit.shot, hit.sample))
      found.push((summarize(in_order, setup), in_order))
    } else {
      pending.append(parts)
    }
  }

  found.sorted_by(((it, _)) => (Int(it.kind()), it.around.from, it.depth.from, it.offset.from))
}

// Cuts along the first axis that has a gap. If none has, there's only one part.
fn cut_at_any_gaps(take hits: List<Hit>, setup: Setup) -> List<List<Hit>> {
  for axis in Axis.all {
    origin = if axis is :around { start_around(hits, setup) } else { 0 }
    max_gap = if axis is :kind { 0 } else { setup.beam_width_mm.units }
    hits.sort_by_int(hit => coordinate(hit, axis, origin, setup))

    var parts = List<List<Hit>>(), start = 0
    for i in 1..hits.size {
      gap = coordinate(hits[i], axis, origin, setup) - coordinate(hits[i - 1], axis, origin, setup)
      if gap > max_gap {
        parts.push(copy hits[start..i])
        start = i
      }
    }

    if not parts.is_empty() {
      parts.push(copy hits[start..])
      return parts
    }
  }

  [hits]
}

// The way around the pipe is measured from `origin`.
fn coordinate(hit: Hit, axis: Axis, origin: Int, setup: Setup) -> Int {
  match axis {
    :kind => Int(hit.kind)
    :around => hit.around_um - origin + if hit.around_um < origin { setup.lap_um() } else { 0 }
    :depth => hit.depth_um
    :offset => hit.offset_um
  }
}

// Returns a hit's position that comes just after a gap, so that measuring from it doesn't cut
// through hits that run across the datum. If they ring the pipe, it's the first after the datum.
fn start_around(hits: [Hit], setup: Setup) -> Int {
  var positions = hits.map(hit => Int(hit.around_um))
  positions.sort_by_int(position => position)
  var previous = positions[positions.size - 1] - setup.lap_um()
  for position in positions {
    if position - previous > setup.beam_width_mm.units { return position }
    previous = position
  }

  positions[0]
}

fn summarize(hits: [Hit], setup: Setup) -> Finding {
  origin = start_around(hits, setup)
  last = hits.max_by(hit => coordinate(hit, :around, origin, setup)) else panic("a group has hits")
  Finding {
    hit_count: hits.size,
    peak: hits.min_by(hit => -hit.strength) else panic("a group has hits"),
    around: Span { from: i32(origin), to: i32(last.around_um) },
    depth: span_of(hits.map(hit => i32(hit.depth_um)).sorted()),
    offset: span_of(hits.map(hit => hit.offset_um).sorted()),
  }
}

fn span_of(sorted: [i32]) -> Span { Span { from: sorted[0], to: sorted[sorted.size - 1] } }

// Returns the hit that stands for each cell that has any, and the position of its finding.
fn cells(layout: Layout, found: [(Finding, List<Hit>)]) -> Map<Int, (Hit, Size)> {
  view = layout.view
  var best = Map<Int, (Hit, Size)>()
  for i, (_, hits) in found {
    for hit in hits.filter(it => view.left_um <= it.offset_um < view.right_um) {
      row = Int(hit.depth_um) * layout.rows / (view.wall_um + 1)
      column = (hit.offset_um - view.left_um) * layout.columns / view.width_um()
      edit cell = best.get_or_insert(row * layout.columns + column, (hit, i))
      if outranks(hit, cell.0) { cell = (hit, i) }
    }
  }

  best
}

fn outranks(a: Hit, b: Hit) -> Bool {
  if a.kind == b.kind { a.strength > b.strength } else { Int(a.kind) < Int(b.kind) }
}

pub fn sketch_spots(layout: Layout, found: [(Finding, List<Hit>)]) -> List<Spot?> {
  var spots = List<Spot?>.filled(layout.columns * layout.rows, none)
  for cell, (hit, finding) in cells(layout, found) {
    spots[cell] = Spot { kind: hit.kind, finding: if hit.kind is :flaw { finding } else { none } }
  }

  spots
}

pub fn picture_kinds(layout: Layout, found: [(Finding, List<Hit>)]) -> List<Kind?> {
  var kinds = List<Kind?>.filled(layout.columns * layout.rows, none)
  for cell, (hit, _) in cells(layout, found) { kinds[cell] = hit.kind }
  kinds
}

pub fn csv_line(finding: Size, hit: Hit, ending: Str = "") -> Text {
  place = "{Mm.units(hit.around_um)},{Mm.units(hit.depth_um)},{Mm.units(hit.offset_um)}"
  start = "{finding + 1},{hit.shot},{hit.sample}"
  "{start},{place},{hit.strength.to_fixed(1)},{hit.zone.name}{ending}\n"
}

pub fn csv(found: [(Finding, List<Hit>)]) -> Text {
  var text = "finding,shot,sample,around_mm,depth_mm,offset_mm,strength_percent,zone\n"
  for finding, (_, hits) in found {
    for hit in hits { text.add(csv_line(finding, hit)) }
  }

  text
}

// Takes each millimeter's status.
pub fn rows_of(statuses: [Status]) -> List<Stretch> {
  var rows = List<Stretch>()
  for run in statuses.chunks_by(status => status) {
    from_mm = rows.last()?.to_mm else 0
    rows.push(Stretch { from_mm, to_mm: from_mm + run.size, status: run[0] })
  }

  rows
}

// Takes and returns each millimeter's status. After each join, it looks at the whole ring afresh.
pub fn join_slivers(found: [Status], limit_mm: Int) -> List<Status> {
  var statuses = copy found
  loop {
    var ring = rows_of(statuses)
    if ring.size == 1 { return statuses }
    if ring[0].status == ring[ring.size - 1].status {
      first = ring.remove(0)
      ring[ring.size - 1].to_mm += first.to_mm
    }

    var joins = List<Stretch>()
    for i, it in ring {
      (before, after) = (ring[(i - 1).floor_mod(ring.size)], ring[(i + 1) % ring.size])
      is_sliver =
        it.to_mm - it.from_mm < limit_mm and it.status is not :suspect | :suspect_and_poor_contact
      if is_sliver and before.status == after.status and after.status is not :clear {
        joins.push(Stretch { ..it, status: after.status })
      }
    }

    next = joins.min_by(it => (it.to_mm - it.from_mm, it.from_mm)) else return statuses
    for mm in next.from_mm..next.to_mm { statuses[mm % found.size] = next.status }
  }
}
