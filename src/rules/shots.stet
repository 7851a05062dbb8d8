// The rules for what's recorded of each shot: its echoes, their kinds and its visit.
part of batch

// These are all the echoes and visits of these shots.
pub spec fn Job.accounts_for(self, traces: [Trace], echoes: [Echo], visits: [Visit]) -> Bool {
  @finds(traces, echoes, 0) and @records(traces, echoes, visits, 0)
}

// There's an echo for each sample that's above the level, and no other, and only one by a bead or
// from the probe's wedge isn't a likely flaw. Shots count from `first`.
pub spec fn Job.finds(self, traces: [Trace], echoes: [Echo], first: Int) -> Bool {
  (every echo in echoes {
    traces.get(echo.shot - first) is some(trace)
      and echo.around_um == trace.shot.around_um
      and echo.is_fairly_labeled(@setup)
      and (echo.kind is :probe) == @locator.probe.is_in_wedge(trace.shot, echo.sample)
  })
    and every i, trace in traces {
      every sample: Int {
        echoes.count(echo => echo.is_from(first + i, sample))
          == Int(@locator.is_loud(trace, sample))
      }
    }
}

// An echo is weld shape just if the locator says so, and it's only beam spread if the whole scan
// has a bead sample that explains it.
pub spec fn Job.labels(
  self,
  whole_scan: [Trace],
  traces: [Trace],
  echoes: [Echo],
  first: Int,
) -> Bool {
  every echo in echoes {
    traces.get(echo.shot - first) is some(trace)
      and (echo.kind is :shape) == @locator.is_shape(trace.shot, echo.sample)
      and if echo.kind is :spread { @excuses(whole_scan, trace, echo.sample) }
  }
}

pub spec fn Job.excuses(self, whole_scan: [Trace], trace: Trace, sample: Int) -> Bool {
  opaque
  amplitude = screen.amplitude_at(trace.amplitudes, sample)
  beads.is_explained(@setup, @locator, whole_scan, trace.shot, sample, amplitude)
}

// There's a visit for each shot, which says just what the shot and its echoes do.
pub spec fn Job.records(
  self,
  traces: [Trace],
  echoes: [Echo],
  visits: [Visit],
  first: Int,
) -> Bool {
  visits.size == traces.size and every i, visit in visits {
    @is_visit_of(visit, traces[i]) and visit.outcome.saw_flaw == has_flaw(echoes, first + i)
  }
}

pub spec fn Job.is_visit_of(self, visit: Visit, trace: Trace) -> Bool {
  shot = trace.shot
  visit.around_um == shot.around_um
    and visit.facing == shot.facing
    and visit.contact_percent == shot.contact_percent
    and @has_points(trace, visit.outcome.points)
}

pub spec fn Job.has_points(self, trace: Trace, points: PointSet) -> Bool {
  if trace.is_silent() { points == 0 } else { @sweeps(trace.shot.aim(), points) }
}

// These are the points that the locator gives for this aim, and each has a sample near it.
pub spec fn Job.sweeps(self, aim: Shot, points: PointSet) -> Bool {
  points_swept(@locator, aim) == points and every point in 0..64 {
    if has_bit(points, point) {
      aim.faces_centerline() and @locator.has_sample_near(aim, point)
    }
  }
}

// To a proof, this is none if the call doesn't return.
fn points_swept(locator: Locator, aim: Shot) -> PointSet? { locator.points_swept(aim) }

pub spec fn has_flaw(echoes: [Echo], shot: Int) -> Bool {
  any echo in echoes { echo.shot == shot and echo.kind is :flaw }
}

// These are the shots, with all that it takes to tally them later.
pub spec fn Job.holds(self, traces: [Trace], held: [HeldShot]) -> Bool {
  traces == traces_of(held) and every it in held { @can_tally(it) }
}

pub spec fn Job.can_tally(self, held: HeldShot) -> Bool {
  held.is_of(@locator)
    and held.shot.around_um < @setup.lap_um()
    and @has_points(held.trace, held.points)
}
