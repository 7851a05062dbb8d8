// Gathers hits into findings. The probe can't tell apart reflectors that are within a beam's width
// of each other, so hits stay together unless a wider gap separates them, around the pipe, in depth
// or in offset. Hits of different kinds are always apart, so that a bead can't swallow a flaw.
//
// Hits that have no such gap among themselves are a cluster. No other hits can open a gap in it, so
// it's sure to end up in one finding, and only its extent has to be kept. Two clusters with no gap
// between their extents make a larger one. So the findings don't depend on which are joined first.
part proofs/findings

import masks
import ./beam { lanes }
import ./locate { Echo, Hit, Hits }
import ./setup { Setup }
import ./zones { Kind }

// A run is only compared with this many of the newest clusters. `gather` makes any other joins.
const recent_clusters = 8

// The ends of a range, in micrometers. Around the pipe, `to` is less than `from` across the datum.
pub data Span { from: i32, to: i32 }

// The peak is the strongest hit, or the first of those in the scan.
pub data Finding { hit_count: Size, peak: Hit, around: Span, depth: Span, offset: Span }

pub fn Finding.kind(self) -> Kind { @peak.kind }

// Unlike a finding, a cluster never runs across the datum.
pub type Cluster = Finding

// `places` says which finding each cluster went into, counting from 0.
pub data Gathered { findings: List<Finding>, places: List<Size> }

// A range of the clusters, once they're rearranged, and the finding that they make.
data Group { finding: Finding, from: Size, to: Size }

// The way around the pipe, and the widest gap that doesn't separate hits.
pub data Ring { lap_um: Size, max_gap_um: i32 } where max_gap_um >= 0

pub fn Ring.new(setup: Setup) -> Ring {
  Ring { lap_um: setup.lap_um(), max_gap_um: i32(setup.beam_width_mm.units) }
}

type Axis = kind | around | depth | offset

// Returns the cluster of a shot's hits that begins at `first`, and goes on until there's a gap.
pub inline fn run_from(hits: Hits, first: Size, max_gap_um: i32) -> Cluster {
  require first < hits.count
  proved require hits.count <= min(65_535, hits.kinds.size) and hits.goes_one_way()

  claim 0 < result.hit_count <= hits.count - first
  claim every i in first..first + result.hit_count { result.covers(hits.echo(i)) }
  claim any i in first..first + result.hit_count { result.peak.echo() == hits.echo(i) }
  claim result.around.from == hits.around_um and result.around.to == hits.around_um
  claim every wall_um: Int {
    if hits.is_in_wall(wall_um) { 0 <= result.depth.from and result.depth.to <= wall_um }
  }

  // Each lane keeps the extremes of the hits that pass through it.
  var shallowest = [i32.max_value(); lanes], deepest = [i32(0); lanes]
  var strongest = [F32(0); lanes], peaks = [i32(first); lanes], end = first
  loop {
    invariant first <= end < hits.count
    invariant every i in first..end + 1 { hits.kinds[i] == hits.kinds[first] }
    invariant every i in first..end {
      shallowest[(i - first) % lanes] <= hits.depths_um[i] <= deepest[(i - first) % lanes]
    }

    invariant (end - first) % lanes == 0
    invariant every wall_um: Int {
      if hits.is_in_wall(wall_um) {
        every k in 0..lanes { shallowest[k] >= 0 and deepest[k] <= wall_um }
      }
    }

    invariant every k in 0..lanes { first <= peaks[k] < max(end, first + 1) }

    // These have one more than a row, so that each hit can be compared with the next.
    kinds = hits.kinds[end..end + lanes + 1]
    depths = hits.depths_um[end..end + lanes + 1]
    offsets = hits.offsets_um[end..end + lanes + 1]
    strengths = hits.strengths[end..end + lanes]
    gaps = masks.bitmask_x16(k => {
      (kinds[k] != kinds[k + 1])
        | is_gap(depths[k], depths[k + 1], max_gap_um)
        | is_gap(offsets[k], offsets[k + 1], max_gap_um)
    })

    left = min(masks.first_set_bit(u64(gaps)) + 1, hits.count - end)
    (start, size) = (i32(end), i32(min(left, lanes)))
    for k in 0..lanes {
      is_in_run = i32(k) < size
      is_peak = is_in_run & (strengths[k] > strongest[k])
      shallowest[k] = if is_in_run { min(shallowest[k], depths[k]) } else { shallowest[k] }
      deepest[k] = if is_in_run { max(deepest[k], depths[k]) } else { deepest[k] }
      strongest[k] = if is_peak { strengths[k] } else { strongest[k] }
      peaks[k] = if is_peak { start +% i32(k) } else { peaks[k] }
    }

    prove every i in first..end + size { hits.kinds[i] == hits.kinds[first] }
    prove every i in first..end + size {
      shallowest[(i - first) % lanes] <= hits.depths_um[i] <= deepest[(i - first) % lanes]
    }

    end += size
    if left <= lanes { break }
  }

  var depth_from = i32.max_value(), depth_to = i32(0), top = u32(0), peak = i32(end - 1)
  for k in 0..lanes {
    invariant every done in 0..k { depth_from <= shallowest[done] and deepest[done] <= depth_to }

    depth_from = min(depth_from, shallowest[k])
    depth_to = max(depth_to, deepest[k])

    // Positive floats are in the same order as their bits.
    top = max(top, strongest[k].bits())
  }

  for k in 0..lanes {
    peak = min(peak, if strongest[k] == F32.from_bits(top) { peaks[k] } else { i32.max_value() })
  }

  // A shot's offsets only go one way.
  (near, far) = (hits.offsets_um[first], hits.offsets_um[end - 1])
  prove first <= peak < end
  Cluster {
    hit_count: end - first,
    peak: hits.at(peak),
    around: Span { from: i32(hits.around_um), to: i32(hits.around_um) },
    depth: Span { from: depth_from, to: depth_to },
    offset: Span { from: min(near, far), to: max(near, far) },
  }
}

// No position is near the limits of an i32, so this doesn't wrap.
inline fn is_gap(a_um: i32, b_um: i32, max_gap_um: i32) -> Bool {
  max(a_um, b_um) -% min(a_um, b_um) > max_gap_um
}

// Joins a run to one of the clusters, or adds it to them. Returns which one has it.
pub inline fn add_run(edit clusters: List<Cluster>, run: Cluster, max_gap_um: i32) -> Size {
  claim has_added(old clusters, run, clusters, result)
  claim clusters.sum(it => it.hit_count) == (old clusters).sum(it => it.hit_count) + run.hit_count

  for i in reverse max(clusters.size - recent_clusters, 0)..clusters.size {
    if clusters[i].touches(run, max_gap_um) {
      clusters[i].join(run)
      return i
    }
  }

  clusters.push(run)
  clusters.size - 1
}

inline fn Finding.touches(self, other: Cluster, max_gap_um: i32) -> Bool {
  (@kind() == other.kind())
    & (@around.gap_to(other.around) <= max_gap_um)
    & (@depth.gap_to(other.depth) <= max_gap_um)
    & (@offset.gap_to(other.offset) <= max_gap_um)
}

inline fn Finding.join(edit self, other: Cluster) {
  @hit_count += other.hit_count
  if is_stronger(other.peak, @peak) { @peak = other.peak }
  @around = @around.joined(other.around)
  @depth = @depth.joined(other.depth)
  @offset = @offset.joined(other.offset)
}

inline fn is_stronger(a: Hit, b: Hit) -> Bool {
  a.strength > b.strength or (a.strength == b.strength and (a.shot, a.sample) < (b.shot, b.sample))
}

// This is negative if they overlap.
inline fn Span.gap_to(self, other: Span) -> Int {
  max(Int(other.from) - @to, Int(@from) - other.to)
}

inline fn Span.joined(self, other: Span) -> Span {
  Span { from: min(@from, other.from), to: max(@to, other.to) }
}

// Joins all the clusters that it can, except across the datum, so that the results are clusters
// too.
pub fn condense(clusters: [Cluster], max_gap_um: i32) -> Gathered {
  require max_gap_um >= 0
  proved require are_clusters(clusters, 1 << 31)

  claim result.is_of(clusters)
  claim every lap_um: Size {
    if lap_um <= 1 << 31 and are_clusters(clusters, lap_um) {
      are_clusters(result.findings, lap_um)
    }
  }

  // No gap across the datum of so large a pipe is narrow.
  gather(clusters, Ring { lap_um: 1 << 40, max_gap_um })
}

// Returns likely flaws first, and each kind in order around the pipe.
pub fn gather(clusters: [Cluster], ring: Ring) -> Gathered {
  proved require are_clusters(clusters, ring.lap_um)

  // No hit is lost or counted twice.
  claim result.findings.sum(it => it.hit_count) == clusters.sum(it => it.hit_count)
  claim result.is_of(clusters)
  claim every end_um: Size {
    if end_um + ring.max_gap_um <= ring.lap_um and are_clusters(clusters, end_um) {
      are_clusters(result.findings, end_um)
    }
  }

  var order = List.filled_by(clusters.size, i => i)
  var groups = ring.divide(clusters, edit order)
  groups.sort_by(group => {
    it = group.finding
    (Int(it.kind()), it.around.from, it.depth.from, it.offset.from)
  })

  gathered = Gathered { findings: groups.map(it => it.finding), places: places_of(groups, order) }
  proof gathers_every_cluster(ring, clusters, order, groups, gathered)
  gathered
}

// Rearranges `order`, which has the clusters' positions, into a group for each finding.
fn Ring.divide(self, clusters: [Cluster], edit order: [Int]) -> List<Group> {
  proved require are_clusters(clusters, @lap_um) and is_order(order, clusters.size)

  claim is_order(order, clusters.size)
  claim are_groups(result, 0, order.size)
  claim result.sum(it => it.finding.hit_count) == order.sum(i => size_of(clusters, i))
  claim every group in result {
    @sums_up(group.finding, clusters, order[group.from..group.to])
  }

  // The parts that are left each run from their start to the next, and the last ends at `to`.
  var starts = List<Size>(), to = order.size, done = List<Group>()
  if to > 0 { starts.push(0) }

  // A cut along one axis can open up a gap along another, so each part is tried again.
  while starts.last() is some(last) {
    invariant is_order(order, clusters.size) and to <= order.size
    invariant are_starts(starts, to) and if starts.is_empty() { to == 0 } else { starts[0] == 0 }
    invariant are_groups(done, to, order.size)

    // A group that's done isn't rearranged again, so its finding stays right.
    invariant every group in done {
      @sums_up(group.finding, clusters, order[group.from..group.to])
    }

    invariant done.sum(it => it.finding.hit_count) == order[to..].sum(i => size_of(clusters, i))

    from = last
    spec (before, end) = (order, to)
    if not @cut_at_any_gaps(clusters, edit order[from..to], from, edit starts) {
      done.push(Group { finding: @summarize(clusters, edit order[from..to]), from, to })
      _ = starts.pop()
      to = from
    }

    prove order[end..] == before[end..] and order[..from] == before[..from]
    proof stays_an_order(before, order, from, end, clusters.size)
    prove order[from..] == order[from..end] + order[end..]
  }

  done
}

// Returns the number of each cluster's group.
fn places_of(groups: [Group], order: [Int]) -> List<Size> {
  proved require is_order(order, order.size) and are_groups(groups, 0, order.size)

  claim result.size == order.size
  claim every place, group in groups {
    every at in group.from..group.to { result[order[at]] == place }
  }

  var places = List<Size>.filled(order.size, 0)
  for place, group in groups {
    for next in group.from..group.to { places[order[next]] = place }
  }

  places
}

// Cuts a group along the first axis that has a gap, and adds where each part after the first begins
// to `starts`, counting from `start`. Returns false if there's no gap.
fn Ring.cut_at_any_gaps(
  self,
  clusters: [Cluster],
  edit group: [Int],
  start: Size,
  edit starts: List<Size>,
) -> Bool {
  proved require are_starts(starts, start + 1) and every i in group { 0 <= i < clusters.size }

  claim is_permutation(group, old group) and group.size == old group.size
  claim (old starts).is_prefix_of(starts) and (result or starts == old starts)
  claim are_starts(starts, start + max(group.size, 1))
  claim result or is_of_one_kind(clusters, group)

  if group.size == 1 { return false }

  for tried, axis in Axis.all {
    invariant tried == 0 or is_of_one_kind(clusters, group)
    invariant is_permutation(group, old group) and starts == old starts

    origin = if axis is :around { @start_around(clusters, edit group) } else { 0 }
    max_gap = if axis is :kind { 0 } else { @max_gap_um }
    group.sort_by_int(i => @extent(clusters[i], axis, origin).0)

    prove if axis is :kind {
      every at in 0..group.size { kind_of(clusters, group[0]) <= kind_of(clusters, group[at]) }
    }

    var is_cut = false, reach = @extent(clusters[group[0]], axis, origin).1
    for at in 1..group.size {
      invariant (old starts).is_prefix_of(starts) and (is_cut or starts == old starts)
      invariant are_starts(starts, start + at)
      invariant if axis is :kind and not is_cut {
        reach == kind_of(clusters, group[0])
          and every done in 0..at { kind_of(clusters, group[done]) == reach }
      }

      (from, to) = @extent(clusters[group[at]], axis, origin)
      if from - reach > max_gap {
        starts.push(start + at)
        is_cut = true
      }

      reach = max(reach, to)
    }

    if is_cut { return true }
  }

  false
}

// The way around the pipe is measured from `origin`, which mustn't be inside the cluster.
inline fn Ring.extent(self, cluster: Cluster, axis: Axis, origin: Int) -> (Int, Int) {
  match axis {
    :kind => (Int(cluster.kind()), Int(cluster.kind()))
    :around => {
      shift = if cluster.around.from < origin { @lap_um - origin } else { -origin }
      (cluster.around.from + shift, cluster.around.to + shift)
    }
    :depth => (cluster.depth.from, cluster.depth.to)
    :offset => (cluster.offset.from, cluster.offset.to)
  }
}

// Returns a hit's position that comes just after a gap, so that measuring from it doesn't cut
// through hits that run across the datum. If they ring the pipe, it's the first after the datum.
fn Ring.start_around(self, clusters: [Cluster], edit group: [Int]) -> i32 {
  claim is_permutation(group, old group) and group.size == old group.size
  claim any i in group { result == around_of(clusters, i).from }
  claim every i in group {
    result <= around_of(clusters, i).from or result > around_of(clusters, i).to
  }

  claim if every i in group {
    around_of(clusters, i).from >= 0 and around_of(clusters, i).to + @max_gap_um < @lap_um
  } {
    every i in group { result <= around_of(clusters, i).from }
  }

  group.sort_by_int(i => clusters[i].around.from)
  spec has_room = every i in group {
    around_of(clusters, i).from >= 0 and around_of(clusters, i).to + @max_gap_um < @lap_um
  }

  var reach = Int.min_value()
  for at, i in group {
    invariant if has_room { reach < -@max_gap_um }
    invariant every done in 0..at { 0 <= group[done] < clusters.size }

    reach = max(reach, clusters[i].around.to - @lap_um)
  }

  prove every j in 0..group.size {
    every i in 0..j {
      around_of(clusters, group[i]).from <= around_of(clusters, group[j]).from
    }
  }

  for at, i in group {
    invariant if has_room { at == 0 and reach < -@max_gap_um }
    invariant every done in 0..at { around_of(clusters, group[done]).to <= reach }

    if clusters[i].around.from - reach > @max_gap_um { return clusters[i].around.from }
    reach = max(reach, clusters[i].around.to)
  }

  clusters[group[0]].around.from
}

fn Ring.summarize(self, clusters: [Cluster], edit group: [Int]) -> Finding {
  proved require are_clusters(clusters, @lap_um) and every i in group { 0 <= i < clusters.size }
  proved require is_of_one_kind(clusters, group)

  claim is_permutation(group, old group) and group.size == old group.size
  claim @sums_up(result, clusters, group)

  origin = @start_around(clusters, edit group)
  last = group.max_by(i => @extent(clusters[i], :around, origin).1) else panic("a group has hits")
  around = Span { from: origin, to: clusters[last].around.to }
  Finding { ..join_all(clusters, group), around }
}

fn join_all(clusters: [Cluster], group: [Int]) -> Finding {
  proved require group.size > 0 and every i in group { 0 <= i < clusters.size }
  proved require is_of_one_kind(clusters, group)

  claim joins(result, clusters, group)

  var finding = clusters[group[0]]
  for at in 1..group.size { finding.join(clusters[group[at]]) }
  finding
}

pub spec fn Span.covers(self, um: Int) -> Bool { @from <= um <= @to }

pub spec fn Span.covers_around(self, um: Int) -> Bool {
  if @from <= @to { @covers(um) } else { um >= @from or um <= @to }
}

// The echo is of the finding's kind, and within all three of its extents.
pub spec fn Finding.covers(self, echo: Echo) -> Bool {
  echo.kind == @peak.kind
    and @around.covers_around(echo.around_um)
    and @depth.covers(echo.depth_um)
    and @offset.covers(echo.offset_um)
}

// An echo, and the position of the cluster or the finding that has it.
pub spec data Member { echo: Echo, owner: Int }

// Each member is in one of the findings, which covers it. A finding counts just its own members,
// and its peak is one of them.
pub spec fn accounts_for(found: [Finding], members: [Member]) -> Bool {
  (every it in members {
    0 <= it.owner < found.size and found[it.owner].covers(it.echo)
  })
    and (every i, finding in found { finding.hit_count == members.count(it => it.owner == i) })
    and every i, finding in found { members.has(Member { echo: finding.peak.echo(), owner: i }) }
}

// Each cluster went into one finding, which holds it. A finding's count and peak come from its own
// clusters, and it's within any wall that they all are.
pub spec fn Gathered.is_of(self, clusters: [Cluster]) -> Bool {
  @places.size == clusters.size
    and (every i, place in @places {
      place < @findings.size and @findings[place].holds(clusters[i])
    })
    and (every place, finding in @findings {
      finding.hit_count == hits_at(clusters, @places, place, clusters.size)
    })
    and (every place, finding in @findings {
      any i, cluster in clusters {
        @places[i] == place and cluster.peak.echo() == finding.peak.echo()
      }
    })
    and every wall_um: Int {
      if are_in_wall(clusters, wall_um) { are_in_wall(@findings, wall_um) }
    }
}

// It covers every echo that the cluster does.
pub spec fn Finding.holds(self, cluster: Cluster) -> Bool {
  @holds_section_of(cluster) and @around.spans_around(cluster.around)
}

spec fn Finding.holds_section_of(self, cluster: Cluster) -> Bool {
  @peak.kind == cluster.peak.kind and @depth.spans(cluster.depth) and @offset.spans(cluster.offset)
}

spec fn Span.spans(self, other: Span) -> Bool { @from <= other.from and other.to <= @to }

spec fn Span.spans_around(self, other: Span) -> Bool {
  if @from <= @to { @spans(other) } else { other.from >= @from or other.to <= @to }
}

pub spec fn Finding.is_in_wall(self, wall_um: Int) -> Bool {
  0 <= @depth.from and @depth.to <= wall_um
}

pub spec fn Finding.is_cluster(self, lap_um: Int) -> Bool {
  0 <= @around.from <= @around.to < lap_um
}

pub spec fn are_in_wall(found: [Finding], wall_um: Int) -> Bool {
  every it in found { it.is_in_wall(wall_um) }
}

pub spec fn are_clusters(found: [Finding], lap_um: Int) -> Bool {
  every it in found { it.is_cluster(lap_um) }
}
