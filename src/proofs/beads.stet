part of beads

pub spec fn traces_of(held: [HeldShot]) -> [Trace] { held.map(it => it.trace) }

// They're the shot's samples that are above the level, with their amplitudes.
pub spec fn are_picks_of(locator: Locator, trace: Trace, picks: Picks) -> Bool {
  picks.count <= min(trace.shot.sample_count, picks.amplitudes.size)
    and picks.is_in_order()
    and (every sample: u16 {
      picks.samples[..picks.count].has(sample) == locator.is_loud(trace, sample)
    })
    and every i in 0..picks.count {
      picks.amplitudes[i] == screen.amplitude_at(trace.amplitudes, picks.samples[i])
    }
}

pub spec fn HeldShot.is_of(self, locator: Locator) -> Bool {
  @shot == @trace.shot and are_picks_of(locator, @trace, @picks)
}

pub spec fn strength_in(locator: Locator, trace: Trace, sample: u16) -> F32 {
  locator.strength_of(trace.shot, sample, screen.amplitude_at(trace.amplitudes, sample))
}

spec fn ray_with(locator: Locator, shot: Shot, sample: u16, strength: F32) -> Ray {
  Ray(shot, locator.probe.path_um(shot.start_ps, shot.interval_ps, sample), strength)
}

pub spec fn ray_in(locator: Locator, trace: Trace, sample: u16) -> Ray {
  ray_with(locator, trace.shot, sample, strength_in(locator, trace, sample))
}

// It's listed as weld shape, and its shot had good contact and faces this way.
spec fn is_source(
  setup: Setup,
  locator: Locator,
  trace: Trace,
  facing: Facing,
  sample: u16,
) -> Bool {
  locator.is_loud(trace, sample)
    and locator.is_shape(trace.shot, sample)
    and trace.shot.contact_percent >= setup.min_contact_percent
    and trace.shot.facing == facing
}

spec fn was_heard(
  setup: Setup,
  locator: Locator,
  traces: [Trace],
  facing: Facing,
  bead: BeadSample,
) -> Bool {
  traces.get(bead.shot) is some(trace)
    and is_source(setup, locator, trace, facing, bead.sample)
    and identical(bead.ray, ray_in(locator, trace, bead.sample))
}

// To a proof, this is also none if the call doesn't return.
fn cone_of(setup: Setup) -> Cone? {
  spread_deg = setup.spread_deg() else return none
  Cone(setup, spread_deg)
}

// Each index has the setup's cone, and only samples that were heard in the scan.
pub spec fn Beads.are_of(self, setup: Setup, locator: Locator, traces: [Trace]) -> Bool {
  opaque
  @indexes.size == 2 and every facing: Facing {
    index = @indexes[Int(facing)]
    cone_of(setup) is some(cone)
      and identical(index.cone, cone)
      and every it in index.samples { was_heard(setup, locator, traces, facing, it) }
  }
}

// The shot had good contact, and the index has a sample that explains hit number `i`.
pub spec fn Beads.explain(
  self,
  setup: Setup,
  locator: Locator,
  shot: Shot,
  hits: Hits,
  i: Int,
) -> Bool {
  shot.contact_percent >= setup.min_contact_percent
    and @indexes.get(Int(shot.facing)) is some(index)
    and hits.samples.get(i) is some(sample)
    and hits.strengths.get(i) is some(strength)
    and any it in index.samples {
      index.cone.explains(it.ray, ray_with(locator, shot, sample, strength))
    }
}

// The rule for beam spread: the sample that `source` has at number `bead` explains this shot's
// echo.
pub spec fn explains(
  setup: Setup,
  locator: Locator,
  source: Trace,
  bead: u16,
  shot: Shot,
  echo: Ray,
) -> Bool {
  opaque
  shot.contact_percent >= setup.min_contact_percent
    and is_source(setup, locator, source, shot.facing, bead)
    and cone_of(setup) is some(cone)
    and cone.explains(ray_in(locator, source, bead), echo)
}

pub spec fn is_explained(
  setup: Setup,
  locator: Locator,
  traces: [Trace],
  shot: Shot,
  sample: Int,
  amplitude: u16,
) -> Bool {
  opaque
  number = u16.of(sample) else return false
  echo = ray_with(locator, shot, number, locator.strength_of(shot, number, amplitude))
  any source in traces {
    any bead: u16 { explains(setup, locator, source, bead, shot, echo) }
  }
}

pub proof fn only_explains_by_the_scan(
  beads: Beads,
  setup: Setup,
  locator: Locator,
  traces: [Trace],
  trace: Trace,
  hits: Hits,
  i: Int,
) {
  require beads.are_of(setup, locator, traces), 0 <= i < min(hits.samples.size, hits.strengths.size)
  require identical(hits.strengths[i], strength_in(locator, trace, hits.samples[i]))

  spec (shot, sample) = (trace.shot, hits.samples[i])
  claim if beads.explain(setup, locator, shot, hits, i) {
    is_explained(
      setup,
      locator,
      traces,
      shot,
      sample,
      screen.amplitude_at(trace.amplitudes, sample),
    ) and setup.spread_deg() is not none
  }

  (index, echo) = (beads.indexes[Int(shot.facing)], ray_in(locator, trace, sample))
  prove every it in index.samples {
    if shot.contact_percent >= setup.min_contact_percent and index.cone.explains(it.ray, echo) {
      explains(setup, locator, traces[it.shot], it.sample, shot, echo)
    }
  }
}
