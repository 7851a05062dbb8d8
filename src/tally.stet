// Sums up hits as they come, a shot at a time.
import ./findings { Cluster, Finding, Gathered, Ring }
import ./locate { Hit, Hits }
import ./section { Layout, Section }
import ./setup { Setup }

// What has to be kept for the output. `picture` is none if there won't be one.
pub data Plan { sketch: Layout, picture: Layout?, lists_hits: Bool }

pub type Tally {
  ring: Ring,
  pub readonly clusters: List<Cluster> = [],
  section: Section,
  // Each hit and the position of its cluster, if they're to be listed.
  hits: List<(Hit, Size)>?,
}

// The hits each have the position of their finding, and are in that order.
pub data Totals { findings: List<Finding>, section: Section, hits: List<(Hit, Size)> }

pub fn Tally.new(setup: Setup, plan: Plan) -> Tally {
  Tally {
    ring: Ring(setup),
    section: Section(plan.sketch, plan.picture),
    hits: if plan.lists_hits { [] } else { none },
  }
}

// Returns whether any of the hits is a likely flaw.
pub simd fn Tally.add(edit self, hits: Hits) -> Bool {
  var has_flaw = false, first: Size = 0
  while first < hits.count {
    run = findings.run_from(hits, first, @ring.max_gap_um)
    cluster = findings.add_run(edit @clusters, run, @ring.max_gap_um)
    @section.add(hits, first, run, cluster)
    if edit @hits is some(kept) {
      for i in first..first + run.hit_count { kept.push((hits.at(i), cluster)) }
    }

    has_flaw = has_flaw or run.kind() is :flaw
    first += run.hit_count
  }

  has_flaw
}

// Makes the tally smaller, which leaves less for `finish` to do on one core.
pub fn Tally.condense(edit self) { @regroup(findings.condense(@clusters, @ring.max_gap_um)) }

// The other tally's shots are numbered from `first_shot` on.
pub fn Tally.append(edit self, take other: Tally, first_shot: u32) {
  first_cluster = @clusters.size
  for cluster in other.clusters {
    peak = Hit { ..cluster.peak, shot: first_shot + cluster.peak.shot }
    @clusters.push(Cluster { ..cluster, peak })
  }

  @section.append(other.section, first_cluster)
  if edit @hits is some(kept) {
    for (hit, cluster) in other.hits else [] {
      kept.push((Hit { ..hit, shot: first_shot + hit.shot }, first_cluster + cluster))
    }
  }
}

pub fn Tally.finish(take self) -> Totals {
  @regroup(findings.gather(@clusters, @ring))
  var hits = take @hits else []
  hits.sort_by_int(hit => hit.1)
  Totals { findings: take @clusters, section: take @section, hits }
}

fn Tally.regroup(edit self, take gathered: Gathered) {
  @section.renumber(gathered.places)
  if edit @hits is some(kept) {
    for edit hit in kept { hit.1 = gathered.places[hit.1] }
  }

  @clusters = take gathered.findings
}
