// The rules that a scan's results are proved to keep. Start here: they're built from the rules for
// shots and for spread in this folder, and harms.stet says what they rule out.
part of inspection

// NOTES.md's rules, as far as they're proved.
pub spec fn Results.keep_the_rules(self, job: Job) -> Bool {
  @have_each_loud_sample_once(job)
    and @explain_all_spread(job)
    and @are_in_wall(job.setup)
    and @never_clear_poor_contact(job.setup)
    and @never_clear_a_flaw(job.setup)
    and @clear_just_what_is_sound(job)
    and @go_right_around(job.setup)
    and @join_only_slivers(job.setup)
    and @reached.follows_from(job.setup, @visits)
}

// Each sample that's above the level is in exactly one finding, which is of its kind, covers it and
// counts it. A finding has no others. The logs have the same samples, under the same findings.
spec fn Results.have_each_loud_sample_once(self, job: Job) -> Bool {
  job.finds(@traces, echoes_of(@members), 0)
    and accounts_for(@findings, @members)
    and (not job.plan.lists_hits or logged(@logs) == @members)
    and every log in @logs { log.first_cluster == 0 }
}

spec fn Results.explain_all_spread(self, job: Job) -> Bool {
  if job.setup.spread_deg() is none {
    every it in @members { it.echo.kind is not :spread }
  } else {
    job.labels(@traces, @traces, echoes_of(@members), 0)
  }
}

spec fn Results.are_in_wall(self, setup: Setup) -> Bool {
  every it in @findings {
    0 <= it.depth.from <= it.peak.depth_um <= it.depth.to <= setup.wall_mm.units
  }
}

spec fn Results.never_clear_poor_contact(self, setup: Setup) -> Bool {
  every trace in @traces {
    if trace.shot.contact_percent < setup.min_contact_percent {
      @warn_at(setup, trace.shot.around_um)
    }
  }
}

spec fn Results.never_clear_a_flaw(self, setup: Setup) -> Bool {
  every it in @members {
    if @findings.get(it.owner) is some(finding) and finding.peak.kind is :flaw {
      @warn_at(setup, it.echo.around_um)
    }
  }
}

// A millimeter is only clear if no shot warns against it, and each check point was reached from
// both sides, or from one if the setup allows that. Until slivers are joined, each such one is.
spec fn Results.clear_just_what_is_sound(self, job: Job) -> Bool {
  job.records(@traces, echoes_of(@members), @visits, 0)
    and every mm in 0..job.setup.circumference_mm {
      is_cleared(@unjoined, mm) == is_sound(job.setup, @visits, mm)
        and if is_cleared(@stretches, mm) { is_sound(job.setup, @visits, mm) }
    }
}

spec fn Results.go_right_around(self, setup: Setup) -> Bool {
  coverage.go_right_around(@stretches, setup.circumference_mm)
}

spec fn Results.join_only_slivers(self, setup: Setup) -> Bool {
  coverage.go_right_around(@unjoined, setup.circumference_mm)
    and coverage.differ_from_the_next(@unjoined)
    and if setup.sliver_limit_mm() is some(limit_mm) {
      slivers.changes_only_slivers(@unjoined, @stretches, limit_mm)
    } else {
      @stretches == @unjoined
    }
}

// No part of the strip of a shot at this position is in a clear stretch.
spec fn Results.warn_at(self, setup: Setup, around_um: Int) -> Bool {
  every mm in strip_start(setup, around_um)..strip_end(setup, around_um) {
    not is_cleared(@stretches, mm.floor_mod(setup.circumference_mm))
  }
}

spec fn is_cleared(stretches: [Stretch], mm: Int) -> Bool {
  any stretch in stretches {
    stretch.from_mm <= mm < stretch.to_mm and stretch.status is :clear
  }
}
