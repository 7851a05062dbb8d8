// Sums up hits as they come, a shot at a time.
import ./findings { Cluster, Finding }
import ./locate { Hit, Hits }
import ./section { Spot }
import ./setup { Setup }

pub type Tally {
  max_gap_um: i32,
  pub readonly clusters: List<Cluster> = [],
  // Each hit, and the position of its cluster.
  hits: List<(Hit, Size)> = [],
}

pub fn Tally.new(setup: Setup) -> Tally { Tally { max_gap_um: i32(setup.beam_width_mm.units) } }

// Returns whether any of the hits is a likely flaw.
pub simd fn Tally.add(edit self, hits: Hits) -> Bool {
  var has_flaw = false, first: Size = 0
  while first < hits.count {
    run = findings.run_from(hits, first, @max_gap_um)
    cluster = findings.add_run(edit @clusters, run, @max_gap_um)
    for i in first..first + run.hit_count { @hits.push((hits.at(i), cluster)) }
    has_flaw = has_flaw or run.kind() is :flaw
    first += run.hit_count
  }

  has_flaw
}

// Returns the findings, and their hits in order.
pub fn Tally.finish(self, setup: Setup) -> (List<Finding>, List<Spot>) {
  gathered = findings.gather(@clusters, setup)
  var spots = @hits.map(((hit, cluster)) => Spot { hit, finding: gathered.places[cluster] + 1 })
  spots.sort_by_int(spot => spot.finding)
  (gathered.findings, spots)
}
