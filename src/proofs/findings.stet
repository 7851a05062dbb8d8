part of findings

pub spec fn members_of(hits: Hits, from: Int, to: Int, owner: Int) -> [Member] {
  range_list(from, to).map(i => Member { echo: hits.echo(i), owner })
}

pub spec fn echoes_of(members: [Member]) -> [Echo] { members.map(it => it.echo) }

// It has moved to the place that its owner went to.
pub spec fn Member.moved(self, places: [Size]) -> Member {
  Member { ..self, owner: places.get(@owner) else 0 }
}

// It's numbered to follow this many shots and clusters.
pub spec fn Member.after(self, shots: Int, clusters: Int) -> Member {
  Member { echo: @echo.after(shots), owner: @owner + clusters }
}

// How many hits the first `count` clusters bring to one place.
pub spec fn hits_at(clusters: [Cluster], places: [Size], place: Int, count: Int) -> Int {
  range_list(0, count).sum(i => share(clusters, places, place, i))
}

pub spec fn share(clusters: [Cluster], places: [Size], place: Int, i: Int) -> Int {
  if 0 <= i < min(places.size, clusters.size) and places[i] == place {
    clusters[i].hit_count
  } else {
    0
  }
}

// It has each position up to `count`, once.
spec fn is_order(order: [Int], count: Int) -> Bool {
  order.size == count
    and is_permutation(order, range_list(0, count))
    and every i in order { 0 <= i < count }
}

spec fn are_starts(starts: [Size], end: Int) -> Bool {
  (every start in starts { start < end }) and every j in 0..starts.size {
    every i in 0..j { starts[i] < starts[j] }
  }
}

spec fn Group.is_apart_from(self, other: Group) -> Bool { @to <= other.from or other.to <= @from }

// They divide up the range.
spec fn are_groups(groups: [Group], from: Int, to: Int) -> Bool {
  (every group in groups { from <= group.from < group.to <= to })
    and (every j in 0..groups.size {
      every i in 0..j { groups[i].is_apart_from(groups[j]) }
    })
    and every at in from..to {
      any group in groups { group.has(at) }
    }
}

spec fn Group.has(self, at: Int) -> Bool { @from <= at < @to }

spec fn size_of(clusters: [Cluster], i: Int) -> Int {
  if 0 <= i < clusters.size { clusters[i].hit_count } else { 0 }
}

spec fn kind_of(clusters: [Cluster], i: Int) -> Int {
  if 0 <= i < clusters.size { Int(clusters[i].peak.kind) } else { 0 }
}

spec fn around_of(clusters: [Cluster], i: Int) -> Span {
  if 0 <= i < clusters.size { clusters[i].around } else { Span { from: 0, to: 0 } }
}

spec fn is_of_one_kind(clusters: [Cluster], group: [Int]) -> Bool {
  every i in group {
    every j in group { kind_of(clusters, i) == kind_of(clusters, j) }
  }
}

// All that a finding owes to its clusters, apart from its extent around the pipe.
spec fn joins(finding: Finding, clusters: [Cluster], group: [Int]) -> Bool {
  (every i in group {
    0 <= i < clusters.size and finding.holds_section_of(clusters[i])
  })
    and finding.hit_count == group.sum(i => size_of(clusters, i))
    and (any i in group { clusters[i].peak.echo() == finding.peak.echo() })
    and every wall_um: Int {
      if are_in_wall(clusters, wall_um) { finding.is_in_wall(wall_um) }
    }
}

spec fn Ring.sums_up(self, finding: Finding, clusters: [Cluster], group: [Int]) -> Bool {
  opaque
  joins(finding, clusters, group)
    and (every i in group { finding.around.spans_around(clusters[i].around) })
    and every end_um: Size {
      if end_um + @max_gap_um <= @lap_um and are_clusters(clusters, end_um) {
        finding.is_cluster(end_um)
      }
    }
}

proof fn stays_an_order(before: [Int], after: [Int], from: Size, to: Size, count: Int) {
  require is_order(before, count), from <= to <= before.size, after.size == before.size
  require after[..from] == before[..from], after[to..] == before[to..]
  require is_permutation(after[from..to], before[from..to])

  claim is_order(after, count)
}

spec fn are_places(places: [Size], groups: [Group], order: [Int]) -> Bool {
  places.size == order.size
    and is_order(order, order.size)
    and are_groups(groups, 0, order.size)
    and every place, group in groups {
      every at in group.from..group.to { places[order[at]] == place }
    }
}

proof fn gathers_every_cluster(
  ring: Ring,
  clusters: [Cluster],
  order: [Int],
  groups: [Group],
  gathered: Gathered,
) {
  require order.size == clusters.size, are_places(gathered.places, groups, order)
  require gathered.findings.size == groups.size
  require every place, group in groups { identical(gathered.findings[place], group.finding) }
  require every group in groups {
    ring.sums_up(group.finding, clusters, order[group.from..group.to])
  }

  claim gathered.is_of(clusters)
  claim every end_um: Size {
    if end_um + ring.max_gap_um <= ring.lap_um and are_clusters(clusters, end_um) {
      are_clusters(gathered.findings, end_um)
    }
  }

  places = gathered.places
  prove every at in 0..order.size {
    places[order[at]] < groups.size
      and gathered.findings[places[order[at]]].holds(clusters[order[at]])
  }

  prove every group in groups { joins(group.finding, clusters, order[group.from..group.to]) }
  prove every place, finding in gathered.findings {
    finding.hit_count == hits_at(clusters, places, place, clusters.size)
  } by {
    adds_up(clusters, places, groups, order, place)
  }
}

proof fn adds_up(clusters: [Cluster], places: [Size], groups: [Group], order: [Int], place: Int) {
  require order.size == clusters.size, are_places(places, groups, order), 0 <= place < groups.size

  claim hits_at(clusters, places, place, clusters.size)
    == order[groups[place].from..groups[place].to].sum(i => size_of(clusters, i))

  (from, to) = (groups[place].from, groups[place].to)
  permutation_sum(order, range_list(0, order.size), i => share(clusters, places, place, i))
  prove every at in 0..order.size { (places[order[at]] == place) == (from <= at < to) }

  prove order == order[..from] + order[from..to] + order[to..]
  prove order[..from].sum(i => share(clusters, places, place, i)) == 0
  prove order[to..].sum(i => share(clusters, places, place, i)) == 0
}

pub spec fn has_added(before: [Cluster], run: Cluster, after: [Cluster], owner: Int) -> Bool {
  0 <= owner <= before.size
    and after.size == max(before.size, owner + 1)
    and (every i, cluster in before { i == owner or identical(after[i], cluster) })
    and if owner == before.size {
      identical(after[owner], run)
    } else {
      after[owner].is_join_of(before[owner], run)
    }
}

spec fn Finding.is_join_of(self, a: Cluster, b: Cluster) -> Bool {
  @hit_count == a.hit_count + b.hit_count
    and a.peak.kind == b.peak.kind
    and (identical(@peak, a.peak) or identical(@peak, b.peak))
    and @around == a.around.joined(b.around)
    and @depth == a.depth.joined(b.depth)
    and @offset == a.offset.joined(b.offset)
}

pub proof fn accounts_for_run(
  before: [Cluster],
  run: Cluster,
  after: [Cluster],
  owner: Int,
  members: [Member],
  added: [Member],
  lap_um: Int,
  wall_um: Int,
) {
  require has_added(before, run, after, owner), accounts_for(before, members)
  require are_clusters(before, lap_um),
    run.is_cluster(lap_um),
    are_in_wall(before, wall_um),
    run.is_in_wall(wall_um)
  require added.size == run.hit_count,
    every it in added { it.owner == owner and run.covers(it.echo) }
  require added.has(Member { echo: run.peak.echo(), owner })

  claim accounts_for(after, members + added)
  claim are_clusters(after, lap_um) and are_in_wall(after, wall_um)
}

pub proof fn accounts_for_gathered(
  clusters: [Cluster],
  gathered: Gathered,
  members: [Member],
  lap_um: Int,
) {
  require accounts_for(clusters, members), gathered.is_of(clusters), are_clusters(clusters, lap_um)

  claim accounts_for(gathered.findings, members.map(it => it.moved(gathered.places)))
  claim echoes_of(members.map(it => it.moved(gathered.places))) == echoes_of(members)

  (found, places) = (gathered.findings, gathered.places)
  moved = members.map(it => it.moved(places))

  prove every place, finding in found {
    finding.hit_count == moved.count(it => it.owner == place)
  } by {
    counts_hits_at(clusters, places, members, place, clusters.size)
  }
}

proof fn counts_hits_at(
  clusters: [Cluster],
  places: [Size],
  members: [Member],
  place: Int,
  count: Int,
) {
  require accounts_for(clusters, members), places.size == clusters.size, 0 <= count <= clusters.size

  claim hits_at(clusters, places, place, count)
    == members.count(it => it.owner < count and it.moved(places).owner == place)

  if count == 0 { return }
  counts_hits_at(clusters, places, members, place, count - 1)
}

// The second cluster is the first, with its peak's shot numbered to follow this many.
pub spec fn is_after(cluster: Cluster, later: Cluster, shots: Int) -> Bool {
  later.peak.echo() == cluster.peak.echo().after(shots)
    and later.hit_count == cluster.hit_count
    and later.around == cluster.around
    and later.depth == cluster.depth
    and later.offset == cluster.offset
}

pub proof fn accounts_for_both(
  first: [Cluster],
  second: [Cluster],
  both: [Cluster],
  members: [Member],
  others: [Member],
  shots: Int,
) {
  require accounts_for(first, members), accounts_for(second, others)
  require both.size == first.size + second.size,
    every i, cluster in first { identical(both[i], cluster) }
  require every i, cluster in second { is_after(cluster, both[first.size + i], shots) }

  claim accounts_for(both, members + others.map(it => it.after(shots, first.size)))

  later = others.map(it => it.after(shots, first.size))

  prove every i, finding in both {
    finding.hit_count == (members + later).count(it => it.owner == i)
      and (members + later).has(Member { echo: finding.peak.echo(), owner: i })
  }
}
