// Gathers hits into findings. The probe can't tell apart reflectors that are within a beam's width
// of each other, so hits stay together unless a wider gap separates them, around the pipe, in depth
// or in offset. Hits of different kinds are always apart, so that a bead can't swallow a flaw.
//
// Hits that have no such gap among themselves are a cluster. No other hits can open a gap in it, so
// it's sure to end up in one finding, and only its extent has to be kept. Two clusters with no gap
// between their extents make a larger one. So the findings don't depend on which are joined first.
import masks
import ./beam { lanes }
import ./locate { Echo, Hit, Hits }
import ./setup { Setup }
import ./zones { Kind }

// A run is only compared with this many of the newest clusters. `gather` makes any other joins.
const recent_clusters = 8

// The ends of a range, in micrometers. Around the pipe, `to` is less than `from` across the datum.
pub data Span { from: i32, to: i32 }

// The peak is the strongest hit, or the first of those in the scan.
pub data Finding { hit_count: Size, peak: Hit, around: Span, depth: Span, offset: Span }

pub fn Finding.kind(self) -> Kind { @peak.zone.kind }

pub spec fn Span.covers(self, um: Int) -> Bool { @from <= um <= @to }

pub spec fn Span.covers_around(self, um: Int) -> Bool {
  if @from <= @to { @covers(um) } else { um >= @from or um <= @to }
}

// The echo is of the finding's kind, and within all three of its extents.
pub spec fn Finding.covers(self, echo: Echo) -> Bool {
  echo.kind == @peak.zone.kind
    and @around.covers_around(echo.around_um)
    and @depth.covers(echo.depth_um)
    and @offset.covers(echo.offset_um)
}

// Unlike a finding, a cluster never runs across the datum.
pub type Cluster = Finding

// `places` says which finding each cluster went into, counting from 0.
pub data Gathered { findings: List<Finding>, places: List<Size> }

// The way around the pipe, and the widest gap that doesn't separate hits.
pub data Ring { lap_um: Size, max_gap_um: i32 }

pub fn Ring.new(setup: Setup) -> Ring {
  Ring { lap_um: setup.lap_um(), max_gap_um: i32(setup.beam_width_mm.units) }
}

type Axis = kind | around | depth | offset

// Returns the cluster of a shot's hits that begins at `first`, and goes on until there's a gap.
pub inline fn run_from(hits: Hits, first: Size, max_gap_um: i32) -> Cluster {
  require first < hits.count
  proved require hits.count <= 65_535 and hits.has_kinds_of_zones() and hits.goes_one_way()

  claim 0 < result.hit_count <= hits.count - first
  claim every i in first..first + result.hit_count { result.covers(hits.echo(i)) }
  claim any i in first..first + result.hit_count { result.peak.echo() == hits.echo(i) }
  claim result.around.from == hits.around_um and result.around.to == hits.around_um
  claim every wall_um: Int {
    if hits.is_in_wall(wall_um) { 0 <= result.depth.from and result.depth.to <= wall_um }
  }

  // Each lane keeps the extremes of the hits that pass through it.
  var shallowest = [i32.max_value(); lanes], deepest = [i32(0); lanes]
  var strongest = [F32(0); lanes], peaks = [i32(first); lanes], end = first
  loop {
    invariant first <= end < hits.count
    invariant every i in first..end + 1 { hits.kinds[i] == hits.kinds[first] }
    invariant every i in first..end {
      shallowest[(i - first) % lanes] <= hits.depths_um[i] <= deepest[(i - first) % lanes]
    }

    invariant (end - first) % lanes == 0
    invariant every wall_um: Int {
      if hits.is_in_wall(wall_um) {
        every k in 0..lanes { shallowest[k] >= 0 and deepest[k] <= wall_um }
      }
    }

    invariant every k in 0..lanes { first <= peaks[k] < max(end, first + 1) }

    // These have one more than a row, so that each hit can be compared with the next.
    kinds = hits.kinds[end..end + lanes + 1]
    depths = hits.depths_um[end..end + lanes + 1]
    offsets = hits.offsets_um[end..end + lanes + 1]
    strengths = hits.strengths[end..end + lanes]
    gaps = masks.bitmask_x16(k => {
      (kinds[k] != kinds[k + 1])
        | is_gap(depths[k], depths[k + 1], max_gap_um)
        | is_gap(offsets[k], offsets[k + 1], max_gap_um)
    })

    left = min(masks.first_set_bit(u64(gaps)) + 1, hits.count - end)
    (start, size) = (i32(end), i32(min(left, lanes)))
    for k in 0..lanes {
      is_in_run = i32(k) < size
      is_peak = is_in_run & (strengths[k] > strongest[k])
      shallowest[k] = if is_in_run { min(shallowest[k], depths[k]) } else { shallowest[k] }
      deepest[k] = if is_in_run { max(deepest[k], depths[k]) } else { deepest[k] }
      strongest[k] = if is_peak { strengths[k] } else { strongest[k] }
      peaks[k] = if is_peak { start +% i32(k) } else { peaks[k] }
    }

    prove every i in first..end + size { hits.kinds[i] == hits.kinds[first] }
    prove every i in first..end + size {
      shallowest[(i - first) % lanes] <= hits.depths_um[i] <= deepest[(i - first) % lanes]
    }

    end += size
    if left <= lanes { break }
  }

  var depth_from = i32.max_value(), depth_to = i32(0), top = u32(0), peak = i32(end - 1)
  for k in 0..lanes {
    invariant every done in 0..k { depth_from <= shallowest[done] and deepest[done] <= depth_to }
    invariant every wall_um: Int {
      if hits.is_in_wall(wall_um) { depth_from >= 0 and depth_to <= wall_um }
    }

    depth_from = min(depth_from, shallowest[k])
    depth_to = max(depth_to, deepest[k])

    // Positive floats are in the same order as their bits.
    top = max(top, strongest[k].bits())
  }

  for k in 0..lanes {
    peak = min(peak, if strongest[k] == F32.from_bits(top) { peaks[k] } else { i32.max_value() })
  }

  // A shot's offsets only go one way.
  (near, far) = (hits.offsets_um[first], hits.offsets_um[end - 1])
  prove first <= peak < end
  prove every i in first..end { hits.kinds[i] == hits.kinds[peak] }
  prove every i in first..end { hits.echo(i).kind == hits.echo(peak).kind }
  prove every i in first..end { min(near, far) <= hits.offsets_um[i] <= max(near, far) }
  prove every i in first..end { depth_from <= hits.depths_um[i] <= depth_to }
  Cluster {
    hit_count: end - first,
    peak: hits.at(peak),
    around: Span { from: i32(hits.around_um), to: i32(hits.around_um) },
    depth: Span { from: depth_from, to: depth_to },
    offset: Span { from: min(near, far), to: max(near, far) },
  }
}

// No position is near the limits of an i32, so this doesn't wrap.
inline fn is_gap(a_um: i32, b_um: i32, max_gap_um: i32) -> Bool {
  max(a_um, b_um) -% min(a_um, b_um) > max_gap_um
}

// Joins a run to one of the clusters, or adds it to them. Returns which one has it.
pub inline fn add_run(edit clusters: List<Cluster>, run: Cluster, max_gap_um: i32) -> Size {
  for i in reverse max(clusters.size - recent_clusters, 0)..clusters.size {
    if clusters[i].touches(run, max_gap_um) {
      clusters[i].join(run)
      return i
    }
  }

  clusters.push(run)
  clusters.size - 1
}

inline fn Finding.touches(self, other: Cluster, max_gap_um: i32) -> Bool {
  (@kind() == other.kind())
    & (@around.gap_to(other.around) <= max_gap_um)
    & (@depth.gap_to(other.depth) <= max_gap_um)
    & (@offset.gap_to(other.offset) <= max_gap_um)
}

inline fn Finding.join(edit self, other: Cluster) {
  @hit_count += other.hit_count
  if is_stronger(other.peak, @peak) { @peak = other.peak }
  @around = @around.joined(other.around)
  @depth = @depth.joined(other.depth)
  @offset = @offset.joined(other.offset)
}

inline fn is_stronger(a: Hit, b: Hit) -> Bool {
  a.strength > b.strength or (a.strength == b.strength and (a.shot, a.sample) < (b.shot, b.sample))
}

// This is negative if they overlap.
inline fn Span.gap_to(self, other: Span) -> Int {
  max(Int(other.from) - @to, Int(@from) - other.to)
}

inline fn Span.joined(self, other: Span) -> Span {
  Span { from: min(@from, other.from), to: max(@to, other.to) }
}

// Joins all the clusters that it can, except across the datum, so that the results are clusters
// too.
pub fn condense(clusters: [Cluster], max_gap_um: i32) -> Gathered {
  // No gap across the datum of so large a pipe is narrow.
  gather(clusters, Ring { lap_um: 1 << 40, max_gap_um })
}

// Returns likely flaws first, and each kind in order around the pipe.
pub fn gather(clusters: [Cluster], ring: Ring) -> Gathered {
  // No hit is lost or counted twice.
  tested claim result.findings.sum(it => it.hit_count) == clusters.sum(it => it.hit_count)

  // A group is a range of `order`, which has the clusters' positions.
  var order = List.filled_by(clusters.size, i => i)
  var pending = List<(Size, Size)>(), done = List<(Finding, Size, Size)>()
  if not clusters.is_empty() { pending.push((0, clusters.size)) }

  // A cut along one axis can open up a gap along another, so each part is tried again.
  while pending.pop() is some((from, to)) {
    if not ring.cut_at_any_gaps(clusters, edit order[from..to], from, edit pending) {
      done.push((ring.summarize(clusters, edit order[from..to]), from, to))
    }
  }

  done.sort_by(((it, _, _)) => (Int(it.kind()), it.around.from, it.depth.from, it.offset.from))
  var places = List<Size>.filled(clusters.size, 0)
  for place, (_, from, to) in done {
    for i in order[from..to] { places[i] = place }
  }

  Gathered { findings: done.map(it => it.0), places }
}

// Cuts a group along the first axis that has a gap, and adds the parts' ranges to `parts`, counting
// from `start`. Returns false if there's no gap.
fn Ring.cut_at_any_gaps(
  self,
  clusters: [Cluster],
  edit group: [Int],
  start: Size,
  edit parts: List<(Size, Size)>,
) -> Bool {
  if group.size == 1 { return false }

  for axis in Axis.all {
    origin = if axis is :around { @start_around(clusters, edit group) } else { 0 }
    max_gap = if axis is :kind { 0 } else { @max_gap_um }
    group.sort_by_int(i => @extent(clusters[i], axis, origin).0)

    var cut = 0, reach = @extent(clusters[group[0]], axis, origin).1
    for at in 1..group.size {
      (from, to) = @extent(clusters[group[at]], axis, origin)
      if from - reach > max_gap {
        parts.push((start + cut, start + at))
        cut = at
      }

      reach = max(reach, to)
    }

    if cut > 0 {
      parts.push((start + cut, start + group.size))
      return true
    }
  }

  false
}

// The way around the pipe is measured from `origin`, which mustn't be inside the cluster.
inline fn Ring.extent(self, cluster: Cluster, axis: Axis, origin: Int) -> (Int, Int) {
  match axis {
    :kind => (Int(cluster.kind()), Int(cluster.kind()))
    :around => {
      shift = if cluster.around.from < origin { @lap_um - origin } else { -origin }
      (cluster.around.from + shift, cluster.around.to + shift)
    }
    :depth => (cluster.depth.from, cluster.depth.to)
    :offset => (cluster.offset.from, cluster.offset.to)
  }
}

// Returns a hit's position that comes just after a gap, so that measuring from it doesn't cut
// through hits that run across the datum. If they ring the pipe, it's the first after the datum.
fn Ring.start_around(self, clusters: [Cluster], edit group: [Int]) -> i32 {
  group.sort_by_int(i => clusters[i].around.from)
  var reach = Int.min_value()
  for i in group { reach = max(reach, clusters[i].around.to - @lap_um) }
  for i in group {
    if clusters[i].around.from - reach > @max_gap_um { return clusters[i].around.from }
    reach = max(reach, clusters[i].around.to)
  }

  clusters[group[0]].around.from
}

fn Ring.summarize(self, clusters: [Cluster], edit group: [Int]) -> Finding {
  origin = @start_around(clusters, edit group)
  last = group.max_by(i => @extent(clusters[i], :around, origin).1) else panic("a group has hits")
  var finding = clusters[group[0]]
  for i in group[1..] { finding.join(clusters[i]) }
  Finding { ..finding, around: Span { from: origin, to: clusters[last].around.to } }
}
