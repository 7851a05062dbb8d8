// The harms that can't happen to results that keep the rules. Each is worded from the inspector's
// side, without the rules for strips or for spread, so that it doesn't share their mistakes.
part of inspection

// A weld is never passed if a finding is a likely flaw, if any shot had poor contact, or if it
// wasn't scanned from each side that's needed.
pub proof fn passes_no_doubtful_weld(results: Results, job: Job) {
  require results.keep_the_rules(job), results.is_clear()

  claim every finding in results.findings { finding.peak.kind is not :flaw }
  claim every trace in results.traces {
    trace.shot.contact_percent >= job.setup.min_contact_percent
  }

  claim results.traces.size > 0
  claim job.setup.one_side_is_enough or every facing: Facing {
    any trace in results.traces { trace.shot.facing == facing }
  }

  setup = job.setup
  prove every around_um: Int { not results.warn_at(setup, around_um) } by {
    first = strip_start(setup, around_um)
    prove first < strip_end(setup, around_um)
      and is_cleared(results.stretches, first.floor_mod(setup.circumference_mm))
  }
}

// At every place in a clear stretch, each check point was reached from each side, or from one if
// that's enough.
pub proof fn clears_no_unswept_place(results: Results, job: Job, around_um: Int, point: Int) {
  require results.keep_the_rules(job), 0 <= around_um < job.setup.lap_um()
  require is_cleared(results.stretches, around_um / 1000),
    0 <= point < check_points.count(job.setup)

  claim any trace in results.traces { is_heard_by(job, trace, around_um, point) }
  claim job.setup.one_side_is_enough or every sign in [-1, 1] {
    any trace in results.traces {
      is_heard_by(job, trace, around_um, point) and sign * trace.shot.probe_um > 0
    }
  }

  (setup, mm, um) = (job.setup, around_um / 1000, around_um % 1000)
  prove coverage.is_examined_at(setup, results.visits, point, mm, um)
  prove every i, visit in results.visits {
    every facing: Facing {
      if visit.sets(setup, :seen(facing, point, um), mm) {
        is_heard_by(job, results.traces[i], around_um, point)
          and facing.sign * results.traces[i].shot.probe_um < 0
      }
    }
  } by {
    coverage.sees_only_its_strip(setup, visit, facing, point, mm, um)
  }
}

// The root is where a weld most often fails. Whatever the other check points are, there's one at
// the root, and no place is clear unless it was reached.
pub proof fn clears_no_unswept_root(results: Results, job: Job, around_um: Int) {
  require results.keep_the_rules(job), 0 <= around_um < job.setup.lap_um()
  require is_cleared(results.stretches, around_um / 1000)

  spec root = job.locator.targets.points.size - 1
  claim job.locator.targets.points[root].is_at_root(job.setup)
  claim any trace in results.traces { is_heard_by(job, trace, around_um, root) }
  claim job.setup.one_side_is_enough or every sign in [-1, 1] {
    any trace in results.traces {
      is_heard_by(job, trace, around_um, root) and sign * trace.shot.probe_um > 0
    }
  }

  clears_no_unswept_place(results, job, around_um, root)
}

// The shot would have heard a flaw at this check point, this far around the pipe.
spec fn is_heard_by(job: Job, trace: Trace, around_um: Int, point: Int) -> Bool {
  coverage.is_in_beam(job.setup, around_um, trace.shot.around_um)
    and trace.shot.contact_percent >= job.setup.min_contact_percent
    and not trace.is_silent()
    and job.locator.has_sample_near(trace.shot.aim(), point)
}

// An echo is only put down to spread if it's under the reference, and one that's listed as weld
// shape was louder, right there.
pub proof fn excuses_only_weaker_echoes(results: Results, job: Job, echo: Echo) {
  require results.keep_the_rules(job), echoes_of(results.members).has(echo), echo.kind is :spread

  claim results.strength_of(job, echo) < 100.0
  claim any bead in echoes_of(results.members) { results.is_louder_bead(job, bead, echo) }

  (setup, locator, echoes) = (job.setup, job.locator, echoes_of(results.members))
  trace = results.traces[echo.shot]
  ray = beads.ray_in(locator, trace, u16(echo.sample))
  prove every i, source in results.traces {
    every sample: u16 {
      if beads.explains(setup, locator, source, sample, trace.shot, ray) {
        results.strength_of(job, echo) < 100.0
          and any bead in echoes { results.is_louder_bead(job, bead, echo) }
      }
    }
  } by {
    prove echoes.count(it => it.is_from(i, sample)) == 1
    prove every bead in echoes {
      if bead.is_from(i, sample) { results.is_louder_bead(job, bead, echo) }
    }
  }
}

spec fn Results.is_louder_bead(self, job: Job, bead: Echo, echo: Echo) -> Bool {
  bead.kind is :shape
    and @strength_of(job, bead) > @strength_of(job, echo)
    and coverage.is_in_beam(job.setup, bead.around_um, echo.around_um)
    and @traces.get(bead.shot) is some(a)
    and @traces.get(echo.shot) is some(b)
    and a.shot.facing == b.shot.facing
    and min(a.shot.contact_percent, b.shot.contact_percent) >= job.setup.min_contact_percent
}

// This goes by the amplitude that the scan has.
spec fn Results.strength_of(self, job: Job, echo: Echo) -> F32 {
  trace = @traces.get(echo.shot) else return 0.0
  sample = u16.of(echo.sample) else return 0.0
  strength_in(job.locator, trace, sample)
}
