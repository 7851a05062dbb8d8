// The rule for beam spread. Its limits on distance, angle and strength are in `Cone.explains`.
part of beads

// The sample that `source` has at number `bead` explains this shot's echo.
pub spec fn explains(
  setup: Setup,
  locator: Locator,
  source: Trace,
  bead: u16,
  shot: Shot,
  echo: Ray,
) -> Bool {
  opaque
  shot.contact_percent >= setup.min_contact_percent
    and is_source(setup, locator, source, shot.facing, bead)
    and cone_of(setup) is some(cone)
    and cone.explains(ray_in(locator, source, bead), echo)
}

// Some bead sample of these traces explains this sample of the shot.
pub spec fn is_explained(
  setup: Setup,
  locator: Locator,
  traces: [Trace],
  shot: Shot,
  sample: Int,
  amplitude: u16,
) -> Bool {
  opaque
  number = u16.of(sample) else return false
  echo = ray_with(locator, shot, number, locator.strength_of(shot, number, amplitude))
  any source in traces {
    any bead: u16 { explains(setup, locator, source, bead, shot, echo) }
  }
}

// It's listed as weld shape, and its shot had good contact and faces this way.
spec fn is_source(
  setup: Setup,
  locator: Locator,
  trace: Trace,
  facing: Facing,
  sample: u16,
) -> Bool {
  locator.is_loud(trace, sample)
    and locator.is_shape(trace.shot, sample)
    and trace.shot.contact_percent >= setup.min_contact_percent
    and trace.shot.facing == facing
}

// To a proof, this is also none if the call doesn't return.
fn cone_of(setup: Setup) -> Cone? {
  spread_deg = setup.spread_deg() else return none
  Cone(setup, spread_deg)
}

pub spec fn strength_in(locator: Locator, trace: Trace, sample: u16) -> F32 {
  locator.strength_of(trace.shot, sample, screen.amplitude_at(trace.amplitudes, sample))
}

spec fn ray_with(locator: Locator, shot: Shot, sample: u16, strength: F32) -> Ray {
  Ray(shot, locator.probe.path_um(shot.start_ps, shot.interval_ps, sample), strength)
}

pub spec fn ray_in(locator: Locator, trace: Trace, sample: u16) -> Ray {
  ray_with(locator, trace.shot, sample, strength_in(locator, trace, sample))
}
