// Sums up hits as they come, a shot at a time.
import ./findings { Cluster, Finding, Gathered, Ring }
import ./hit_log { HitLog }
import ./locate { Hit, Hits }
import ./scan { Shot }
import ./section { Layout, Section }
import ./setup { Setup }

// What has to be kept for the output. `picture` is none if there won't be one.
pub data Plan { sketch: Layout, picture: Layout?, lists_hits: Bool }

pub type Tally {
  ring: Ring,
  pub readonly clusters: List<Cluster> = [],
  section: Section,
  // One for each batch, if the hits are to be listed.
  logs: List<HitLog>,
}

// The section and the logs now number their clusters as the findings, and each log is in that
// order.
pub data Totals { findings: List<Finding>, section: Section, logs: List<HitLog> }

pub fn Tally.new(setup: Setup, plan: Plan) -> Tally {
  Tally {
    ring: Ring(setup),
    section: Section(plan.sketch, plan.picture),
    logs: if plan.lists_hits { [HitLog()] } else { [] },
  }
}

// Returns whether any of the hits is a likely flaw.
pub simd fn Tally.add(edit self, shot: Shot, hits: Hits) -> Bool {
  proved require hits.count <= 65_535 and hits.has_kinds_of_zones() and hits.goes_one_way()

  claim @clusters.sum(it => it.hit_count) == (old @clusters).sum(it => it.hit_count) + hits.count
  claim result == any i in 0..hits.count { hits.echo(i).kind is :flaw }

  var has_flaw = false, first: Size = 0
  while first < hits.count {
    invariant first <= hits.count
    invariant has_flaw == any i in 0..first { hits.echo(i).kind is :flaw }

    run = findings.run_from(hits, first, @ring.max_gap_um)
    cluster = findings.add_run(edit @clusters, run, @ring.max_gap_um)
    @section.add(hits, first, run, cluster)
    if edit @logs.last() is some(log) { log.add(shot, hits, first, first + run.hit_count, cluster) }
    has_flaw = has_flaw or run.kind() is :flaw
    first += run.hit_count
  }

  has_flaw
}

// Makes the tally smaller, which leaves less for `finish` to do on one core.
pub fn Tally.condense(edit self) {
  @regroup(findings.condense(@clusters, @ring.max_gap_um))
  for edit log in @logs { log.shrink() }
}

// The other tally's shots are numbered from `first_shot` on.
pub fn Tally.append(edit self, take other: Tally, first_shot: u32) {
  first_cluster = @clusters.size
  for cluster in other.clusters {
    peak = Hit { ..cluster.peak, shot: first_shot + cluster.peak.shot }
    @clusters.push(Cluster { ..cluster, peak })
  }

  @section.append(other.section, first_cluster)
  for edit log in other.logs { log.follow(first_shot, first_cluster) }
  @logs.append(take other.logs)
}

pub fn Tally.finish(take self) -> Totals {
  @regroup(findings.gather(@clusters, @ring))
  @logs.parallel_each((_, edit log) => log.sort_by_cluster())
  Totals { findings: take @clusters, section: take @section, logs: take @logs }
}

fn Tally.regroup(edit self, take gathered: Gathered) {
  @section.renumber(gathered.places)
  for edit log in @logs { log.renumber(gathered.places) }
  @clusters = take gathered.findings
}
