part of findings

// It has each position up to `count`, once.
spec fn is_order(order: [Int], count: Int) -> Bool {
  order.size == count
    and is_permutation(order, range_list(0, count))
    and every i in order { 0 <= i < count }
}

spec fn are_starts(starts: [Size], end: Int) -> Bool {
  (every start in starts { start < end }) and every j in 0..starts.size {
    every i in 0..j { starts[i] < starts[j] }
  }
}

spec fn Group.is_apart_from(self, other: Group) -> Bool { @to <= other.from or other.to <= @from }

// They divide up the range.
spec fn are_groups(groups: [Group], from: Int, to: Int) -> Bool {
  (every group in groups { from <= group.from < group.to <= to })
    and (every j in 0..groups.size {
      every i in 0..j { groups[i].is_apart_from(groups[j]) }
    })
    and every at in from..to {
      any group in groups { group.has(at) }
    }
}

spec fn Group.has(self, at: Int) -> Bool { @from <= at < @to }

spec fn size_of(clusters: [Cluster], i: Int) -> Int {
  if 0 <= i < clusters.size { clusters[i].hit_count } else { 0 }
}

spec fn kind_of(clusters: [Cluster], i: Int) -> Int {
  if 0 <= i < clusters.size { Int(clusters[i].peak.zone.kind) } else { 0 }
}

spec fn around_of(clusters: [Cluster], i: Int) -> Span {
  if 0 <= i < clusters.size { clusters[i].around } else { Span { from: 0, to: 0 } }
}

spec fn is_of_one_kind(clusters: [Cluster], group: [Int]) -> Bool {
  every i in group {
    every j in group { kind_of(clusters, i) == kind_of(clusters, j) }
  }
}

// All that a finding owes to its clusters, apart from its extent around the pipe.
spec fn joins(finding: Finding, clusters: [Cluster], group: [Int]) -> Bool {
  (every i in group {
    0 <= i < clusters.size and finding.holds_section_of(clusters[i])
  })
    and finding.hit_count == group.sum(i => size_of(clusters, i))
    and (any i in group { clusters[i].peak.echo() == finding.peak.echo() })
    and every wall_um: Int {
      if are_in_wall(clusters, wall_um) { finding.is_in_wall(wall_um) }
    }
}

spec fn Ring.sums_up(self, finding: Finding, clusters: [Cluster], group: [Int]) -> Bool {
  opaque
  joins(finding, clusters, group)
    and (every i in group { finding.around.spans_around(clusters[i].around) })
    and every end_um: Size {
      if end_um + @max_gap_um <= @lap_um and are_clusters(clusters, end_um) {
        finding.is_cluster(end_um)
      }
    }
}

proof fn stays_an_order(before: [Int], after: [Int], from: Size, to: Size, count: Int) {
  require is_order(before, count), from <= to <= before.size, after.size == before.size
  require after[..from] == before[..from], after[to..] == before[to..]
  require is_permutation(after[from..to], before[from..to])

  claim is_order(after, count)

  prove before == before[..from] + before[from..to] + before[to..]
  prove after == before[..from] + after[from..to] + before[to..]
  prove is_permutation(after, before)
}

proof fn lists_each_once(order: [Int], count: Int) {
  require is_order(order, count)

  claim every j in 0..count {
    every i in 0..j { order[i] != order[j] }
  }

  claim every i in 0..count { order.has(i) }
}

spec fn are_places(places: [Size], groups: [Group], order: [Int]) -> Bool {
  places.size == order.size
    and is_order(order, order.size)
    and are_groups(groups, 0, order.size)
    and every place, group in groups {
      every at in group.from..group.to { places[order[at]] == place }
    }
}

proof fn gathers_every_cluster(
  ring: Ring,
  clusters: [Cluster],
  order: [Int],
  groups: [Group],
  gathered: Gathered,
) {
  require order.size == clusters.size, are_places(gathered.places, groups, order)
  require gathered.findings.size == groups.size
  require every place, group in groups { identical(gathered.findings[place], group.finding) }
  require every group in groups {
    ring.sums_up(group.finding, clusters, order[group.from..group.to])
  }

  claim gathered.is_of(clusters)
  claim every end_um: Size {
    if end_um + ring.max_gap_um <= ring.lap_um and are_clusters(clusters, end_um) {
      are_clusters(gathered.findings, end_um)
    }
  }

  places = gathered.places
  lists_each_once(order, order.size)
  prove every at in 0..order.size {
    places[order[at]] < groups.size
      and gathered.findings[places[order[at]]].holds(clusters[order[at]])
  } by {
    finds_its_group(places, groups, order, at)
    group = groups[places[order[at]]]
    prove ring.sums_up(group.finding, clusters, order[group.from..group.to])
    prove order[group.from..group.to][at - group.from] == order[at]
  }

  prove every i, place in places {
    place < groups.size and gathered.findings[place].holds(clusters[i])
  } by {
    prove order.has(i)
  }

  prove every group in groups { joins(group.finding, clusters, order[group.from..group.to]) }
  prove every place, finding in gathered.findings {
    finding.hit_count == hits_at(clusters, places, place, clusters.size)
  } by {
    adds_up(clusters, places, groups, order, place)
    prove joins(finding, clusters, order[groups[place].from..groups[place].to])
  }

  prove every place, finding in gathered.findings {
    any i, cluster in clusters {
      places[i] == place and cluster.peak.echo() == finding.peak.echo()
    }
  } by {
    members = order[groups[place].from..groups[place].to]
    prove joins(finding, clusters, members)
    prove every i in members { places[i] == place }
  }
}

proof fn finds_its_group(places: [Size], groups: [Group], order: [Int], at: Int) {
  require are_places(places, groups, order), 0 <= at < order.size

  claim places[order[at]] < groups.size and groups[places[order[at]]].has(at)

  prove any group in groups { group.has(at) }
}

proof fn adds_up(clusters: [Cluster], places: [Size], groups: [Group], order: [Int], place: Int) {
  require order.size == clusters.size, are_places(places, groups, order), 0 <= place < groups.size

  claim hits_at(clusters, places, place, clusters.size)
    == order[groups[place].from..groups[place].to].sum(i => size_of(clusters, i))

  (from, to) = (groups[place].from, groups[place].to)
  permutation_sum(order, range_list(0, order.size), i => share(clusters, places, place, i))
  prove every at in 0..order.size { (places[order[at]] == place) == (from <= at < to) } by {
    finds_its_group(places, groups, order, at)
  }

  prove order == order[..from] + order[from..to] + order[to..]
  prove order[..from].sum(i => share(clusters, places, place, i)) == 0
  prove order[to..].sum(i => share(clusters, places, place, i)) == 0
  sum_same(order[from..to], i => share(clusters, places, place, i), i => size_of(clusters, i))
}
