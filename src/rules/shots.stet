// The rules for what's recorded of each shot: its echoes, their kinds and its visit.
part of batch

// There's an echo for each sample that's above the level, and no other, and only one by a bead or
// from the probe's wedge isn't a likely flaw. Shots count from `first`.
pub spec fn Job.finds(self, traces: [Trace], echoes: [Echo], first: Int) -> Bool {
  (every echo in echoes {
    traces.get(echo.shot - first) is some(trace)
      and echo.around_um == trace.shot.around_um
      and echo.is_fairly_labeled(@setup)
      and (echo.kind is :probe) == @locator.probe.is_in_wedge(trace.shot, echo.sample)
  })
    and every i, trace in traces {
      every sample: Int {
        echoes.count(echo => echo.is_from(first + i, sample))
          == Int(@locator.is_loud(trace, sample))
      }
    }
}

// An echo is weld shape just if the locator says so, and it's only beam spread if it's excused.
pub spec fn Job.labels(self, traces: [Trace], echoes: [Echo], first: Int) -> Bool {
  every echo in echoes {
    traces.get(echo.shot - first) is some(trace)
      and (echo.kind is :shape) == @locator.is_shape(trace.shot, echo.sample)
      and if echo.kind is :spread {
        @excuses(trace.shot, echo.sample, screen.amplitude_at(trace.amplitudes, echo.sample))
      }
  }
}

// A bead sample explains this one, and is from the shots that the job's beads are from.
pub spec fn Job.excuses(self, shot: Shot, sample: Int, amplitude: u16) -> Bool {
  opaque
  beads.is_explained(@setup, @locator, @scan, shot, sample, amplitude)
}

// The same as `labels`, for a whole scan, which has to have the bead samples itself.
pub spec fn Job.explains_spread(self, traces: [Trace], echoes: [Echo]) -> Bool {
  every echo in echoes {
    traces.get(echo.shot) is some(trace)
      and (echo.kind is :shape) == @locator.is_shape(trace.shot, echo.sample)
      and if echo.kind is :spread {
        amplitude = screen.amplitude_at(trace.amplitudes, echo.sample)
        beads.is_explained(@setup, @locator, traces, trace.shot, echo.sample, amplitude)
      }
  }
}

// There's a visit for each shot, which says just what the shot and its echoes do.
pub spec fn Job.records(
  self,
  traces: [Trace],
  echoes: [Echo],
  visits: [Visit],
  first: Int,
) -> Bool {
  visits.size == traces.size and every i, visit in visits {
    @is_visit_of(visit, traces[i]) and visit.outcome.saw_flaw == has_flaw(echoes, first + i)
  }
}

pub spec fn Job.is_visit_of(self, visit: Visit, trace: Trace) -> Bool {
  shot = trace.shot
  visit.around_um == shot.around_um
    and visit.facing == shot.facing
    and visit.contact_percent == shot.contact_percent
    and @has_points(trace, visit.outcome.points)
}

pub spec fn Job.has_points(self, trace: Trace, points: PointSet) -> Bool {
  if trace.is_silent() { points == 0 } else { @sweeps(trace.shot.aim(), points) }
}

// These are the points that the locator gives for this aim, and each has a sample near it.
pub spec fn Job.sweeps(self, aim: Shot, points: PointSet) -> Bool {
  points_swept(@locator, aim) == points and every point in 0..64 {
    if has_bit(points, point) {
      aim.faces_centerline() and @locator.has_sample_near(aim, point)
    }
  }
}

// To a proof, this is none if the call doesn't return.
fn points_swept(locator: Locator, aim: Shot) -> PointSet? { locator.points_swept(aim) }

pub spec fn has_flaw(echoes: [Echo], shot: Int) -> Bool {
  any echo in echoes { echo.shot == shot and echo.kind is :flaw }
}
