// Sums up hits as they come, a shot at a time.
part proofs/tally

import ./findings {
  Cluster, Finding, Member, Ring, accounts_for, are_clusters, are_in_wall, echoes_of,
}
import ./hit_log { HitLog }
import ./locate { Echo, Hit, Hits }
import ./scan { Shot }
import ./section { Layout, Section }
import ./setup { Setup }

// What has to be kept for the output. `picture` is none if there won't be one.
pub data Plan { sketch: Layout, picture: Layout?, lists_hits: Bool }

// Two tallies can only be joined if they agree on this.
pub data Scope { lap_um: Int, wall_um: Int, lists_hits: Bool }

pub fn scope_of(setup: Setup, plan: Plan) -> Scope {
  Scope { lap_um: setup.lap_um(), wall_um: setup.wall_mm.units, lists_hits: plan.lists_hits }
}

pub type Tally {
  ring: Ring,
  pub readonly clusters: List<Cluster> = [],
  section: Section,
  // One for each batch, if the hits are to be listed.
  logs: List<HitLog>,
  pub readonly scope: Scope,
  // Every hit so far, in the order of the scan.
  members: ProofOnly<List<Member>> = proof_only([]),
}
  claim @ring.lap_um == @scope.lap_um and @ring.lap_um <= 1 << 31 and 0 <= @scope.wall_um <= 1 << 31
  claim are_clusters(@clusters, @scope.lap_um) and are_in_wall(@clusters, @scope.wall_um)
  claim accounts_for(@clusters, @members)
  claim if @scope.lists_hits {
    @logs.size > 0 and logged(@logs) == @members
  } else {
    @logs.is_empty()
  }

pub spec fn logged(logs: [HitLog]) -> [Member] { logs.flat_map(log => log.members) }

// No other tally has been appended to it, so hits can still be added.
pub spec fn Tally.is_open(self) -> Bool {
  every log in @logs { log.is_open() }
}

pub spec fn Tally.echoes(self) -> [Echo] { echoes_of(@members) }

// The section and the logs now number their clusters as the findings, and each log is in that
// order.
pub data Totals {
  findings: List<Finding>,
  section: Section,
  logs: List<HitLog>,
  members: ProofOnly<List<Member>>,
}

pub fn Tally.new(setup: Setup, plan: Plan) -> Tally {
  claim result.scope == scope_of(setup, plan) and result.echoes() == [] and result.is_open()

  Tally {
    ring: Ring(setup),
    section: Section(plan.sketch, plan.picture),
    logs: if plan.lists_hits { [HitLog()] } else { [] },
    scope: scope_of(setup, plan),
  }
}

// Returns whether any of the hits is a likely flaw.
pub simd fn Tally.add(edit self, shot: Shot, hits: Hits) -> Bool {
  proved require hits.count <= min(65_535, hits.kinds.size) and hits.goes_one_way()
  proved require hits.is_in_wall(@scope.wall_um) and hits.around_um < @scope.lap_um
  proved require @is_open() and hits.is_in_order()

  claim @is_open() and @scope == old @scope and @echoes() == (old self).echoes() + hits.echoes()
  claim @clusters.sum(it => it.hit_count) == (old @clusters).sum(it => it.hit_count) + hits.count
  claim result == any i in 0..hits.count { hits.echo(i).kind is :flaw }

  var has_flaw = false, first: Size = 0
  while first < hits.count {
    invariant has_flaw == any i in 0..first { hits.echo(i).kind is :flaw }
    invariant echoes_of(@members) == (old self).echoes() + hits.echoes()[..first]

    spec before = @clusters
    run = findings.run_from(hits, first, @ring.max_gap_um)
    cluster = findings.add_run(edit @clusters, run, @ring.max_gap_um)
    end = first + run.hit_count
    spec added = findings.members_of(hits, first, end, cluster)
    prove added.size == run.hit_count and every i in first..end {
      added[i - first] == Member { echo: hits.echo(i), owner: cluster }
    }

    proof findings.accounts_for_run(
      before, run, @clusters, cluster, @members, added, @scope.lap_um, @scope.wall_um,
    )
    @members = proof_only(@members + added)

    @section.add(hits, first, run, cluster)
    spec earlier = @logs
    if edit @logs.last() is some(log) { log.add(shot, hits, first, end, cluster) }
    proof if @logs.size > 0 { logs_added(earlier, @logs, added) }
    has_flaw = has_flaw or run.kind() is :flaw
    first = end
  }

  has_flaw
}

// Makes the tally smaller, which leaves less for `finish` to do on one core.
pub fn Tally.condense(edit self) {
  claim @scope == old @scope and @echoes() == (old self).echoes()

  gathered = findings.condense(@clusters, @ring.max_gap_um)
  proof findings.accounts_for_gathered(@clusters, gathered, @members, @scope.lap_um)
  renumber(edit @section, edit @logs, gathered.places)
  @members = proof_only(@members.map(it => it.moved(gathered.places)))
  @clusters = take gathered.findings
  for edit log in @logs { log.shrink() }
}

// The other tally's shots are numbered from `first_shot` on.
pub fn Tally.append(edit self, take other: Tally, first_shot: u32) {
  require other.scope == @scope

  claim @scope == old @scope
  claim @echoes() == (old self).echoes() + (old other).echoes().map(it => it.after(first_shot))

  first_cluster = @clusters.size
  for done, cluster in other.clusters {
    invariant @clusters.size == first_cluster + done
      and every i, it in old @clusters { identical(@clusters[i], it) }

    peak = Hit { ..cluster.peak, shot: first_shot + cluster.peak.shot }
    @clusters.push(Cluster { ..cluster, peak })
  }

  proof findings.accounts_for_both(
    old @clusters,
    other.clusters,
    @clusters,
    @members,
    other.members,
    first_shot,
  )
  @members = proof_only(@members + other.members.map(it => it.after(first_shot, first_cluster)))

  @section.append(other.section, first_cluster)
  var logs = take other.logs
  spec unmoved = logs
  for edit log in logs { log.follow(first_shot, first_cluster) }

  proof logs_followed(unmoved, logs, first_shot, first_cluster)
  @logs.append(logs)
}

pub fn Tally.finish(take self) -> Totals {
  claim echoes_of(result.members) == (old self).echoes()
  claim accounts_for(result.findings, result.members)
  claim are_in_wall(result.findings, (old @scope).wall_um)
  claim if (old @scope).lists_hits { logged(result.logs) == result.members }
  claim every log in result.logs { log.first_cluster == 0 }

  gathered = findings.gather(@clusters, @ring)
  proof findings.accounts_for_gathered(@clusters, gathered, @members, @scope.lap_um)
  renumber(edit @section, edit @logs, gathered.places)
  @logs.parallel_each((_, edit log) => log.sort_by_cluster())
  spec members = @members.map(it => it.moved(gathered.places))
  Totals {
    findings: take gathered.findings,
    section: take @section,
    logs: take @logs,
    members: proof_only(members),
  }
}

// Cluster number i becomes number `places[i]`.
fn renumber(edit section: Section, edit logs: [HitLog], places: [Size]) {
  claim logs.size == old logs.size and logged(logs) == logged(old logs).map(it => it.moved(places))
  claim every log in logs { log.first_cluster == 0 }

  section.renumber(places)
  for edit log in logs { log.renumber(places) }
  proof logs_moved(old logs, logs, places)
}
