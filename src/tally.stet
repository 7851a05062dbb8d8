// Sums up hits as they come, a shot at a time.
import ./findings { Cluster, Finding }
import ./locate { Hit, Hits }
import ./section { Layout, Section }
import ./setup { Setup }

// What has to be kept for the output. `picture` is none if there won't be one.
pub data Plan { sketch: Layout, picture: Layout?, lists_hits: Bool }

pub type Tally {
  max_gap_um: i32,
  pub readonly clusters: List<Cluster> = [],
  section: Section,
  // Each hit and the position of its cluster, if they're to be listed.
  hits: List<(Hit, Size)>?,
}

// The hits each have the position of their finding, and are in that order.
pub data Totals { findings: List<Finding>, section: Section, hits: List<(Hit, Size)> }

pub fn Tally.new(setup: Setup, plan: Plan) -> Tally {
  Tally {
    max_gap_um: i32(setup.beam_width_mm.units),
    section: Section(plan.sketch, plan.picture),
    hits: if plan.lists_hits { [] } else { none },
  }
}

// Returns whether any of the hits is a likely flaw.
pub simd fn Tally.add(edit self, hits: Hits) -> Bool {
  var has_flaw = false, first: Size = 0
  while first < hits.count {
    run = findings.run_from(hits, first, @max_gap_um)
    cluster = findings.add_run(edit @clusters, run, @max_gap_um)
    @section.add(hits, first, run, cluster)
    if edit @hits is some(kept) {
      for i in first..first + run.hit_count { kept.push((hits.at(i), cluster)) }
    }

    has_flaw = has_flaw or run.kind() is :flaw
    first += run.hit_count
  }

  has_flaw
}

pub fn Tally.finish(take self, setup: Setup) -> Totals {
  gathered = findings.gather(@clusters, setup)
  @section.renumber(gathered.places)
  var hits = take @hits else []
  for edit hit in hits { hit.1 = gathered.places[hit.1] }
  hits.sort_by_int(hit => hit.1)
  Totals { findings: gathered.findings, section: take @section, hits }
}
