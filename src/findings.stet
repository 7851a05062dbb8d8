// Gathers hits into findings. The probe can't tell apart reflectors that are within a beam's width
// of each other, so hits stay together unless a wider gap separates them, around the pipe, in depth
// or in offset. Hits of different kinds are always apart, so that a bead can't swallow a flaw.
import ./locate { Hit }
import ./setup { Setup }
import ./zones { Kind }

// The ends of a range, in micrometers. Around the pipe, `to` is less than `from` across the datum.
pub data Span { from: Int, to: Int }

pub data Finding { hits: List<Hit>, peak: Hit, around: Span, depth: Span, offset: Span }

pub fn Finding.kind(self) -> Kind { @peak.zone.kind }

type Axis = kind | around | depth | offset

pub spec fn times_in(hits: [Hit], wanted: Hit) -> Int { hits.count(hit => identical(hit, wanted)) }

// Returns likely flaws first, and each kind in order around the pipe.
pub fn gather(take hits: List<Hit>, setup: Setup) -> List<Finding> {
  // No hit is lost, repeated or changed.
  claim every hit: Hit {
    result.sum(finding => times_in(finding.hits, hit)) == times_in(old hits, hit)
  }

  var findings = List<Finding>(), pending = List<List<Hit>>()
  if not hits.is_empty() { pending.push(hits) }

  // A cut along one axis can open up a gap along another, so each part is tried again.
  while pending.pop() is some(group) {
    invariant every hit: Hit {
      findings.sum(finding => times_in(finding.hits, hit))
          + pending.sum(part => times_in(part, hit))
        == times_in(old hits, hit)
    }

    var parts = cut_at_any_gaps(group, setup)
    if parts.size == 1 {
      findings.push(summarize(parts.remove(0), setup))
    } else {
      pending.append(parts)
    }
  }

  findings.sort_by(it => (Int(it.kind()), it.around.from, it.depth.from, it.offset.from))
  findings
}

// Cuts along the first axis that has a gap. If none has, there's only one part.
fn cut_at_any_gaps(take hits: List<Hit>, setup: Setup) -> List<List<Hit>> {
  claim every hit: Hit {
    result.sum(part => times_in(part, hit)) == times_in(old hits, hit)
  }

  for axis in Axis.all {
    invariant every hit: Hit { times_in(hits, hit) == times_in(old hits, hit) }

    origin = if axis is :around { start_around(hits, setup) } else { 0 }
    max_gap = if axis is :kind { 0 } else { setup.beam_width_mm.units }
    hits.sort_by_int(hit => coordinate(hit, axis, origin, setup))

    var parts = List<List<Hit>>(), start = 0
    for i in 1..hits.size {
      invariant every hit: Hit {
        parts.sum(part => times_in(part, hit)) == times_in(hits[..start], hit)
      }

      gap = coordinate(hits[i], axis, origin, setup) - coordinate(hits[i - 1], axis, origin, setup)
      if gap > max_gap {
        parts.push(copy hits[start..i])
        start = i
      }
    }

    if not parts.is_empty() {
      parts.push(copy hits[start..])
      return parts
    }
  }

  [hits]
}

// The way around the pipe is measured from `origin`.
fn coordinate(hit: Hit, axis: Axis, origin: Int, setup: Setup) -> Int {
  match axis {
    :kind => Int(hit.zone.kind)
    :around => hit.around_um - origin + if hit.around_um < origin { setup.lap_um() } else { 0 }
    :depth => hit.depth_um
    :offset => hit.offset_um
  }
}

// Returns a hit's position that comes just after a gap, so that measuring from it doesn't cut
// through hits that run across the datum. If they ring the pipe, it's the first after the datum.
fn start_around(hits: [Hit], setup: Setup) -> Int {
  var positions = hits.map(hit => Int(hit.around_um))
  positions.sort_by_int(position => position)
  var previous = positions[positions.size - 1] - setup.lap_um()
  for position in positions {
    if position - previous > setup.beam_width_mm.units { return position }
    previous = position
  }

  positions[0]
}

fn summarize(take hits: List<Hit>, setup: Setup) -> Finding {
  claim every hit: Hit { times_in(result.hits, hit) == times_in(old hits, hit) }

  hits.sort_by_int(hit => (Int(hit.shot) << 16) + hit.sample)
  origin = start_around(hits, setup)
  last = hits.max_by(hit => coordinate(hit, :around, origin, setup)) else panic("a group has hits")
  peak = hits.min_by(hit => -hit.strength) else panic("a group has hits")
  around = Span { from: origin, to: last.around_um }
  depth = span_of(hits, hit => hit.depth_um)
  offset = span_of(hits, hit => hit.offset_um)
  Finding { hits, peak, around, depth, offset }
}

fn span_of(hits: [Hit], value: fn(Hit) -> Int) -> Span {
  var from = Int.max_value(), to = Int.min_value()
  for hit in hits { (from, to) = (min(from, value(hit)), max(to, value(hit))) }
  Span { from, to }
}
