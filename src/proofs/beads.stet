part of beads

pub spec fn traces_of(held: [HeldShot]) -> [Trace] { held.map(it => it.trace) }

// They're the shot's samples that are above the level, with their amplitudes.
pub spec fn are_picks_of(locator: Locator, trace: Trace, picks: Picks) -> Bool {
  picks.count <= min(trace.shot.sample_count, picks.amplitudes.size)
    and picks.is_in_order()
    and (every sample: u16 {
      picks.samples[..picks.count].has(sample) == locator.is_loud(trace, sample)
    })
    and every i in 0..picks.count {
      picks.amplitudes[i] == screen.amplitude_at(trace.amplitudes, picks.samples[i])
    }
}

pub spec fn HeldShot.is_of(self, locator: Locator) -> Bool {
  @shot == @trace.shot and are_picks_of(locator, @trace, @picks)
}

spec fn was_heard(
  setup: Setup,
  locator: Locator,
  traces: [Trace],
  facing: Facing,
  bead: BeadSample,
) -> Bool {
  traces.get(bead.shot) is some(trace)
    and is_source(setup, locator, trace, facing, bead.sample)
    and identical(bead.ray, ray_in(locator, trace, bead.sample))
}

// Each index has the setup's cone, and only samples that were heard in the scan.
pub spec fn Beads.are_of(self, setup: Setup, locator: Locator, traces: [Trace]) -> Bool {
  opaque
  @indexes.size == 2 and every facing: Facing {
    index = @indexes[Int(facing)]
    cone_of(setup) is some(cone)
      and identical(index.cone, cone)
      and every it in index.samples { was_heard(setup, locator, traces, facing, it) }
  }
}

// The shot had good contact, and the index has a sample that explains hit number `i`.
pub spec fn Beads.explain(
  self,
  setup: Setup,
  locator: Locator,
  shot: Shot,
  hits: Hits,
  i: Int,
) -> Bool {
  shot.contact_percent >= setup.min_contact_percent
    and @indexes.get(Int(shot.facing)) is some(index)
    and hits.samples.get(i) is some(sample)
    and hits.strengths.get(i) is some(strength)
    and any it in index.samples {
      index.cone.explains(it.ray, ray_with(locator, shot, sample, strength))
    }
}

pub proof fn only_explains_by_the_scan(
  beads: Beads,
  setup: Setup,
  locator: Locator,
  traces: [Trace],
  trace: Trace,
  hits: Hits,
  i: Int,
) {
  require beads.are_of(setup, locator, traces), 0 <= i < min(hits.samples.size, hits.strengths.size)
  require identical(hits.strengths[i], strength_in(locator, trace, hits.samples[i]))

  spec (shot, sample) = (trace.shot, hits.samples[i])
  claim if beads.explain(setup, locator, shot, hits, i) {
    is_explained(
      setup,
      locator,
      traces,
      shot,
      sample,
      screen.amplitude_at(trace.amplitudes, sample),
    ) and setup.spread_deg() is not none
  }

  (index, echo) = (beads.indexes[Int(shot.facing)], ray_in(locator, trace, sample))
  prove every it in index.samples {
    if shot.contact_percent >= setup.min_contact_percent and index.cone.explains(it.ray, echo) {
      explains(setup, locator, traces[it.shot], it.sample, shot, echo)
    }
  }
}
