// Puts together the batches of a scan. Unless the hits are to be listed, or the beam's spread is
// wanted, it keeps none of them, so a scan can be far larger than memory.
import parallel
import ./batch { Batch, Job }
import ./beads { Beads, HeldShot, strength_in, traces_of }
import ./check_points
import ./coverage { Coverage, Reached, Stretch, Visit, is_sound, strip_end, strip_start }
import ./findings { Finding, Member, accounts_for, echoes_of }
import ./hit_log { HitLog }
import ./locate { Echo }
import ./scan { Facing, Trace }
import ./section { Section }
import ./setup { Setup }
import ./slivers
import ./tally { Tally, Totals, logged, scope_of }

// Shots that were held are tallied on all cores, in at most this many batches.
const held_batches = 64

pub type Inspection {
  setup: Setup,
  coverage: Coverage,
  reached: Reached = Reached {},
  tally: Tally,
  held: List<HeldShot> = [],
  pub readonly shot_count: Size = 0,
  sample_count: Size = 0,
  pub readonly job: ProofOnly<Job>,
  // This stands in for a `proved require` on `add`, which can't be proved inside a fold.
  pub readonly is_all_one_job: ProofOnly<Bool> = proof_only(true),
  pub readonly traces: ProofOnly<List<Trace>> = proof_only([]),
  visits: ProofOnly<List<Visit>> = proof_only([]),
}
  claim identical(@setup, @job.setup) and @tally.scope == scope_of(@setup, @job.plan)
  claim @coverage.fits(@setup)
  claim every visit in @visits { @coverage.has_warnings_of(@setup, visit) }
  claim @coverage.follows_from(@setup, @visits) and @reached.follows_from(@setup, @visits)
  claim @shot_count == @traces.size
  claim if @is_all_one_job { @job.accounts_for(@traces, @held, @tally.echoes(), @visits) }

// A finding's number is its position here, counting from 1.
pub data Results {
  shot_count: Int,
  sample_count: Int,
  findings: List<Finding>,
  section: Section,
  logs: List<HitLog>,
  stretches: List<Stretch>,
  reached: Reached = Reached {},
  // This is none unless the setup has the beam's spread.
  beads: Beads? = none,
  // The shots, what was recorded of each, and each hit with its finding.
  traces: ProofOnly<List<Trace>> = proof_only([]),
  visits: ProofOnly<List<Visit>> = proof_only([]),
  members: ProofOnly<List<Member>> = proof_only([]),
  // The stretches as they were before any slivers were joined.
  unjoined: ProofOnly<List<Stretch>> = proof_only([]),
}

pub spec fn Inspection.echoes(self) -> [Echo] { @tally.echoes() }

pub fn Inspection.new(job: Job) -> Inspection {
  claim identical(result.job, job) and result.is_all_one_job and result.traces == []
  claim result.echoes() == []

  Inspection {
    setup: job.setup,
    coverage: Coverage(job.setup),
    tally: Tally(job.setup, job.plan),
    job: proof_only(job),
  }
}

// Batches have to be added in the order of the scan.
pub fn Inspection.add(edit self, take next: Batch) {
  claim @is_all_one_job == (old @is_all_one_job and identical(old next.job, @job))
  claim identical(@job, old @job) and @traces == old @traces + old next.traces
  claim @visits == old @visits + old next.visits
  claim @echoes()
    == (old self).echoes() + (old next.tally).echoes().map(it => it.after(old @traces.size))

  first_shot = u32(@shot_count)
  spec echoes = next.tally.echoes().map(it => it.after(first_shot))
  @is_all_one_job = proof_only(@is_all_one_job and identical(next.job, @job))
  proof if @is_all_one_job and not @job.holds_shots() {
    batch.renumbers(@job, next.traces, next.tally.echoes(), next.visits, first_shot)
    batch.joins(@job, @traces, @tally.echoes(), @visits, next.traces, echoes, next.visits)
  }

  @traces = proof_only(@traces + next.traces)

  for done, visit in next.visits {
    invariant @visits == old @visits + next.visits[..done]
    invariant @coverage.fits(@setup) and @coverage.follows_from(@setup, @visits)
    invariant @reached.follows_from(@setup, @visits)
    invariant every it in @visits { @coverage.has_warnings_of(@setup, it) }

    @coverage.record(@setup, visit)
    @reached.add(@setup, visit)
    @visits = proof_only(@visits + [visit])
  }

  @shot_count += next.shot_count()
  @sample_count += next.sample_count
  (tally, held) = next.into_parts()
  @tally.append(tally, first_shot)
  @held.append(held)
}

pub fn Inspection.finish(take self, job: Job) -> Results {
  proved require @is_all_one_job and identical(job, @job) and job.beads is none

  claim result.traces == old @traces and result.shot_count == result.traces.size
  claim result.keep_the_rules(old @job)

  if not job.holds_shots() { return @into_results() }

  held = @into_held()
  informed = job.with_beads_of(held)
  inspection = inspect_held(informed, held)
  proof batch.explains_by_its_own_shots(informed, inspection.traces, inspection.echoes())
  spec tallied = inspection
  var results = inspection.into_results()
  proof keeps_the_rules(results, job, informed, tallied)
  results.beads = informed.into_beads()
  results
}

fn Inspection.into_held(take self) -> List<HeldShot> {
  claim identical(result, old @held)

  take @held
}

fn inspect_held(job: Job, held: [HeldShot]) -> Inspection {
  proved require not job.holds_shots() and every it in held { job.can_tally(it) }

  claim identical(result.job, job) and result.is_all_one_job and result.traces == traces_of(held)
  claim job.labels(result.traces, result.echoes(), 0)

  size = max(held.size.ceil_div(held_batches), 1)
  batches = parallel.filled_by(held.size.ceil_div(size), i => {
    batch.tally_held(job, held[i * size..min((i + 1) * size, held.size)])
  })

  var inspection = Inspection(job)
  for done, next in take batches {
    invariant job.labels(inspection.traces, inspection.echoes(), 0)
    invariant identical(inspection.job, job) and inspection.is_all_one_job
    invariant inspection.traces == traces_of(held[..min(done * size, held.size)])

    spec (before, added) = (inspection, next)
    inspection.add(next)
    proof batch.labels_both(
      job,
      before.traces,
      before.echoes(),
      added.traces,
      added.tally.echoes(),
      0,
      inspection.traces,
      inspection.echoes(),
    )
  }

  inspection
}

fn Inspection.into_results(take self) -> Results {
  proved require @is_all_one_job and not @job.holds_shots()

  claim result.traces == old @traces and result.shot_count == result.traces.size
  claim result.keep_the_other_rules(old @job) and echoes_of(result.members) == (old self).echoes()

  spec (job, echoes, covered) = (@job, @tally.echoes(), @coverage)
  Totals { findings, section, logs, members } = (take @tally).finish()
  var stretches = @coverage.stretches(@setup.one_side_is_enough)
  spec unjoined = stretches
  if @setup.sliver_limit_mm() is some(limit_mm) { stretches = slivers.join(stretches, limit_mm) }

  results = Results {
    shot_count: @shot_count,
    sample_count: @sample_count,
    findings,
    section,
    logs,
    stretches,
    reached: @reached,
    traces: @traces,
    visits: @visits,
    members,
    unjoined: proof_only(unjoined),
  }

  prove every mm in 0..job.setup.circumference_mm {
    if is_cleared(results.stretches, mm) { is_cleared(results.unjoined, mm) }
  }

  prove results.have_each_loud_sample_once(job)
  prove every i, finding in results.findings { finding.covers(finding.peak.echo()) } by {
    prove results.members.has(Member { echo: finding.peak.echo(), owner: i })
  }

  prove results.are_in_wall(job.setup)
  prove every visit in results.visits {
    if visit.contact_percent < job.setup.min_contact_percent or visit.outcome.saw_flaw {
      results.warn_at(job.setup, visit.around_um)
    }
  }

  prove every i, trace in results.traces { job.is_visit_of(results.visits[i], trace) }
  prove results.never_clear_poor_contact(job.setup)
  prove every it in results.members {
    if it.echo.kind is :flaw { results.warn_at(job.setup, it.echo.around_um) }
  } by {
    prove echoes.has(it.echo)
    prove 0 <= it.echo.shot < results.visits.size
      and job.is_visit_of(results.visits[it.echo.shot], results.traces[it.echo.shot])
    prove results.visits[it.echo.shot].outcome.saw_flaw
  }

  prove results.never_clear_a_flaw(job.setup)
  prove every mm in 0..job.setup.circumference_mm {
    is_cleared(results.unjoined, mm) == is_sound(job.setup, results.visits, mm)
  } by {
    coverage.is_clear_if_sound(covered, job.setup, results.visits, mm)
  }

  prove results.clear_just_what_is_sound(job)
  results
}

// The rules don't depend on which beads a job has.
proof fn keeps_the_rules(results: Results, job: Job, informed: Job, tallied: Inspection) {
  require informed.is_like(job),
    identical(tallied.job, informed),
    job.setup.spread_deg() is not none
  require results.keep_the_other_rules(tallied.job),
    informed.explains_spread(tallied.traces, tallied.echoes())
  require results.traces == tallied.traces, echoes_of(results.members) == tallied.echoes()

  claim results.keep_the_rules(job)
}

// NOTES.md's rules, as far as they're proved.
pub spec fn Results.keep_the_rules(self, job: Job) -> Bool {
  @explain_all_spread(job) and @keep_the_other_rules(job)
}

spec fn Results.keep_the_other_rules(self, job: Job) -> Bool {
  @have_each_loud_sample_once(job)
    and @are_in_wall(job.setup)
    and @never_clear_poor_contact(job.setup)
    and @never_clear_a_flaw(job.setup)
    and @clear_just_what_is_sound(job)
    and @go_right_around(job.setup)
    and @join_only_slivers(job.setup)
    and @reached.follows_from(job.setup, @visits)
}

// Each sample that's above the level is in exactly one finding, which is of its kind, covers it and
// counts it. A finding has no others. The logs have the same samples, under the same findings.
spec fn Results.have_each_loud_sample_once(self, job: Job) -> Bool {
  job.finds(@traces, echoes_of(@members), 0)
    and accounts_for(@findings, @members)
    and (not job.plan.lists_hits or logged(@logs) == @members)
    and every log in @logs { log.first_cluster == 0 }
}

spec fn Results.explain_all_spread(self, job: Job) -> Bool {
  if job.setup.spread_deg() is none {
    every it in @members { it.echo.kind is not :spread }
  } else {
    job.explains_spread(@traces, echoes_of(@members))
  }
}

spec fn Results.are_in_wall(self, setup: Setup) -> Bool {
  every it in @findings {
    0 <= it.depth.from <= it.peak.depth_um <= it.depth.to <= setup.wall_mm.units
  }
}

spec fn Results.never_clear_poor_contact(self, setup: Setup) -> Bool {
  every trace in @traces {
    if trace.shot.contact_percent < setup.min_contact_percent {
      @warn_at(setup, trace.shot.around_um)
    }
  }
}

spec fn Results.never_clear_a_flaw(self, setup: Setup) -> Bool {
  every it in @members {
    if @findings.get(it.owner) is some(finding) and finding.peak.kind is :flaw {
      @warn_at(setup, it.echo.around_um)
    }
  }
}

// A millimeter is only clear if no shot warns against it, and each check point was reached from
// both sides, or from one if the setup allows that. Until slivers are joined, each such one is.
spec fn Results.clear_just_what_is_sound(self, job: Job) -> Bool {
  job.records(@traces, echoes_of(@members), @visits, 0)
    and every mm in 0..job.setup.circumference_mm {
      is_cleared(@unjoined, mm) == is_sound(job.setup, @visits, mm)
        and if is_cleared(@stretches, mm) { is_sound(job.setup, @visits, mm) }
    }
}

spec fn Results.go_right_around(self, setup: Setup) -> Bool {
  coverage.go_right_around(@stretches, setup.circumference_mm)
}

spec fn Results.join_only_slivers(self, setup: Setup) -> Bool {
  coverage.go_right_around(@unjoined, setup.circumference_mm)
    and coverage.differ_from_the_next(@unjoined)
    and if setup.sliver_limit_mm() is some(limit_mm) {
      slivers.changes_only_slivers(@unjoined, @stretches, limit_mm)
    } else {
      @stretches == @unjoined
    }
}

// No part of the strip of a shot at this position is in a clear stretch.
spec fn Results.warn_at(self, setup: Setup, around_um: Int) -> Bool {
  every mm in strip_start(setup, around_um)..strip_end(setup, around_um) {
    not is_cleared(@stretches, mm.floor_mod(setup.circumference_mm))
  }
}

spec fn is_cleared(stretches: [Stretch], mm: Int) -> Bool {
  any stretch in stretches {
    stretch.from_mm <= mm < stretch.to_mm and stretch.status is :clear
  }
}

pub fn Results.is_clear(self) -> Bool { @stretches.all(stretch => stretch.status is :clear) }

// This is about the harm, so it doesn't use the rules for strips. A weld is never passed if a
// finding is a likely flaw, if any shot had poor contact, or if it wasn't scanned from both sides.
pub proof fn passes_no_doubtful_weld(results: Results, job: Job) {
  require results.keep_the_rules(job), results.is_clear()

  claim every finding in results.findings { finding.peak.kind is not :flaw }
  claim every trace in results.traces {
    trace.shot.contact_percent >= job.setup.min_contact_percent
  }

  claim results.traces.size > 0
  claim job.setup.one_side_is_enough or every facing: Facing {
    any trace in results.traces { trace.shot.facing == facing }
  }

  setup = job.setup
  prove every around_um: Int { not results.warn_at(setup, around_um) } by {
    first = strip_start(setup, around_um)
    prove first < strip_end(setup, around_um)
      and is_cleared(results.stretches, first.floor_mod(setup.circumference_mm))
  }
}

// This is about the harm too. Every place in a clear stretch was passed over by some shot's beam.
// Unless one side is enough, the probe was there on each side of the weld.
pub proof fn clears_no_skipped_place(results: Results, job: Job, around_um: Int) {
  require results.keep_the_rules(job), 0 <= around_um < job.setup.lap_um()
  require is_cleared(results.stretches, around_um / 1000)

  claim any trace in results.traces {
    coverage.is_in_beam(job.setup, around_um, trace.shot.around_um)
  }

  claim job.setup.one_side_is_enough or every facing: Facing {
    any trace in results.traces {
      coverage.is_in_beam(job.setup, around_um, trace.shot.around_um)
        and if facing is :left { trace.shot.probe_um > 0 } else { trace.shot.probe_um < 0 }
    }
  }

  clears_no_unswept_place(results, job, around_um, 0)
}

// So is this. At every place in a clear stretch, each check point was reached from each side, or
// from one if that's enough.
pub proof fn clears_no_unswept_place(results: Results, job: Job, around_um: Int, point: Int) {
  require results.keep_the_rules(job), 0 <= around_um < job.setup.lap_um()
  require is_cleared(results.stretches, around_um / 1000),
    0 <= point < check_points.count(job.setup)

  claim any trace in results.traces { is_heard_by(job, trace, around_um, point) }
  claim job.setup.one_side_is_enough or every sign in [-1, 1] {
    any trace in results.traces {
      is_heard_by(job, trace, around_um, point) and sign * trace.shot.probe_um > 0
    }
  }

  (setup, mm, um) = (job.setup, around_um / 1000, around_um % 1000)
  prove coverage.is_examined_at(setup, results.visits, point, mm, um)
  prove every i, visit in results.visits {
    every facing: Facing {
      if visit.sets(setup, :seen(facing, point, um), mm) {
        is_heard_by(job, results.traces[i], around_um, point)
          and facing.sign * results.traces[i].shot.probe_um < 0
      }
    }
  } by {
    coverage.sees_only_its_strip(setup, visit, facing, point, mm, um)
  }
}

// The root is where a weld most often fails, so whatever the other check points are, that goes for
// one there.
pub proof fn clears_no_unswept_root(results: Results, job: Job, around_um: Int) {
  require results.keep_the_rules(job), 0 <= around_um < job.setup.lap_um()
  require is_cleared(results.stretches, around_um / 1000)

  spec root = job.locator.targets.points.size - 1
  claim job.locator.targets.points[root].is_at_root(job.setup)
  claim any trace in results.traces { is_heard_by(job, trace, around_um, root) }
  claim job.setup.one_side_is_enough or every sign in [-1, 1] {
    any trace in results.traces {
      is_heard_by(job, trace, around_um, root) and sign * trace.shot.probe_um > 0
    }
  }

  clears_no_unswept_place(results, job, around_um, root)
}

// The shot would have heard a flaw at this check point, this far around the pipe.
spec fn is_heard_by(job: Job, trace: Trace, around_um: Int, point: Int) -> Bool {
  coverage.is_in_beam(job.setup, around_um, trace.shot.around_um)
    and trace.shot.contact_percent >= job.setup.min_contact_percent
    and not trace.is_silent()
    and job.locator.has_sample_near(batch.aim_of(trace.shot), point)
}

// This is about the harm as well, so it doesn't use the rule for spread. An echo is only put down
// to spread if it's under the reference, and one that's listed as weld shape was louder, right
// there.
pub proof fn excuses_only_weaker_echoes(results: Results, job: Job, echo: Echo) {
  require results.keep_the_rules(job), echoes_of(results.members).has(echo), echo.kind is :spread

  claim results.strength_of(job, echo) < 100.0
  claim any bead in echoes_of(results.members) { results.is_louder_bead(job, bead, echo) }

  (setup, locator, echoes) = (job.setup, job.locator, echoes_of(results.members))
  trace = results.traces[echo.shot]
  ray = beads.ray_in(locator, trace, u16(echo.sample))
  prove every i, source in results.traces {
    every sample: u16 {
      if beads.explains(setup, locator, source, sample, trace.shot, ray) {
        results.strength_of(job, echo) < 100.0
          and any bead in echoes { results.is_louder_bead(job, bead, echo) }
      }
    }
  } by {
    prove echoes.count(it => it.is_from(i, sample)) == 1
    prove every bead in echoes {
      if bead.is_from(i, sample) { results.is_louder_bead(job, bead, echo) }
    }
  }
}

spec fn Results.is_louder_bead(self, job: Job, bead: Echo, echo: Echo) -> Bool {
  bead.kind is :shape
    and @strength_of(job, bead) > @strength_of(job, echo)
    and coverage.is_in_beam(job.setup, bead.around_um, echo.around_um)
    and @traces.get(bead.shot) is some(a)
    and @traces.get(echo.shot) is some(b)
    and a.shot.facing == b.shot.facing
    and min(a.shot.contact_percent, b.shot.contact_percent) >= job.setup.min_contact_percent
}

// This goes by the amplitude that the scan has.
spec fn Results.strength_of(self, job: Job, echo: Echo) -> F32 {
  trace = @traces.get(echo.shot) else return 0.0
  sample = u16.of(echo.sample) else return 0.0
  strength_in(job.locator, trace, sample)
}
