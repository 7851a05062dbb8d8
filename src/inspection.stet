// Puts together the batches of a scan. Unless the hits are to be listed, it keeps none of them, so
// a scan can be far larger than memory.
part rules/results, rules/harms

import ./batch { Batch, Job }
import ./beads { Beads, strength_in }
import ./check_points
import ./coverage { Coverage, Reached, Stretch, Visit, is_sound, strip_end, strip_start }
import ./findings { Finding, Member, accounts_for, echoes_of }
import ./hit_log { HitLog }
import ./locate { Echo }
import ./scan { Facing, Trace }
import ./section { Section }
import ./setup { Setup }
import ./slivers
import ./tally { Tally, Totals, logged, scope_of }

pub type Inspection {
  setup: Setup,
  coverage: Coverage,
  reached: Reached = Reached {},
  tally: Tally,
  pub readonly shot_count: Size = 0,
  sample_count: Size = 0,
  pub readonly job: ProofOnly<Job>,
  // This stands in for a `proved require` on `add`, which can't be proved inside a fold.
  pub readonly is_all_one_job: ProofOnly<Bool> = proof_only(true),
  pub readonly traces: ProofOnly<List<Trace>> = proof_only([]),
  visits: ProofOnly<List<Visit>> = proof_only([]),
}
  claim identical(@setup, @job.setup) and @tally.scope == scope_of(@setup, @job.plan)
  claim @coverage.fits(@setup)
  claim every visit in @visits { @coverage.has_warnings_of(@setup, visit) }
  claim @coverage.follows_from(@setup, @visits) and @reached.follows_from(@setup, @visits)
  claim @shot_count == @traces.size
  claim if @is_all_one_job { @job.accounts_for(@traces, @tally.echoes(), @visits) }

// A finding's number is its position here, counting from 1.
pub data Results {
  shot_count: Int,
  sample_count: Int,
  findings: List<Finding>,
  section: Section,
  logs: List<HitLog>,
  stretches: List<Stretch>,
  reached: Reached = Reached {},
  // This is none unless the setup has the beam's spread.
  beads: Beads? = none,
  // The shots, what was recorded of each, and each hit with its finding.
  traces: ProofOnly<List<Trace>> = proof_only([]),
  visits: ProofOnly<List<Visit>> = proof_only([]),
  members: ProofOnly<List<Member>> = proof_only([]),
  // The stretches as they were before any slivers were joined.
  unjoined: ProofOnly<List<Stretch>> = proof_only([]),
}

pub fn Results.is_clear(self) -> Bool { @stretches.all(stretch => stretch.status is :clear) }

pub spec fn Inspection.echoes(self) -> [Echo] { @tally.echoes() }

// It has just these shots, and each was tallied for this job.
pub spec fn Inspection.is_of(self, job: Job, traces: [Trace]) -> Bool {
  identical(@job, job) and @is_all_one_job and @traces == traces
}

pub fn Inspection.new(job: Job) -> Inspection {
  claim identical(result.job, job) and result.is_all_one_job and result.traces == []
  claim result.echoes() == []

  Inspection {
    setup: job.setup,
    coverage: Coverage(job.setup),
    tally: Tally(job.setup, job.plan),
    job: proof_only(job),
  }
}

// Batches have to be added in the order of the scan.
pub fn Inspection.add(edit self, take next: Batch) {
  claim @is_all_one_job == (old @is_all_one_job and identical(old next.job, @job))
  claim identical(@job, old @job) and @traces == old @traces + old next.traces
  claim @visits == old @visits + old next.visits
  claim @echoes()
    == (old self).echoes() + (old next.tally).echoes().map(it => it.after(old @traces.size))

  first_shot = u32(@shot_count)
  spec echoes = next.tally.echoes().map(it => it.after(first_shot))
  @is_all_one_job = proof_only(@is_all_one_job and identical(next.job, @job))
  proof if @is_all_one_job {
    batch.renumbers(@job, next.traces, next.tally.echoes(), next.visits, first_shot)
    batch.joins(@job, @traces, @tally.echoes(), @visits, next.traces, echoes, next.visits)
  }

  @traces = proof_only(@traces + next.traces)

  for done, visit in next.visits {
    invariant @visits == old @visits + next.visits[..done]
    invariant @coverage.fits(@setup) and @coverage.follows_from(@setup, @visits)
    invariant @reached.follows_from(@setup, @visits)
    invariant every it in @visits { @coverage.has_warnings_of(@setup, it) }

    @coverage.record(@setup, visit)
    @reached.add(@setup, visit)
    @visits = proof_only(@visits + [visit])
  }

  @shot_count += next.visits.size
  @sample_count += next.sample_count
  @tally.append(next.into_tally(), first_shot)
}

// `beads` are those that the batches' beam spread was found by, if the setup has a spread.
pub fn Inspection.finish(take self, take beads: Beads?) -> Results {
  proved require @is_all_one_job
  proved require @job.setup.spread_deg() is none or @job.labels(@traces, @traces, @echoes(), 0)

  claim result.traces == old @traces and result.shot_count == result.traces.size
  claim result.keep_the_rules(old @job) and echoes_of(result.members) == (old self).echoes()

  spec (job, echoes, covered) = (@job, @tally.echoes(), @coverage)
  Totals { findings, section, logs, members } = (take @tally).finish()
  var stretches = @coverage.stretches(@setup.one_side_is_enough)
  spec unjoined = stretches
  if @setup.sliver_limit_mm() is some(limit_mm) { stretches = slivers.join(stretches, limit_mm) }

  results = Results {
    shot_count: @shot_count,
    sample_count: @sample_count,
    findings,
    section,
    logs,
    stretches,
    reached: @reached,
    beads,
    traces: @traces,
    visits: @visits,
    members,
    unjoined: proof_only(unjoined),
  }

  prove every mm in 0..job.setup.circumference_mm {
    if is_cleared(results.stretches, mm) { is_cleared(results.unjoined, mm) }
  }

  // These steps take the rules one at a time, each after the facts that it follows from.
  prove results.explain_all_spread(job)
  prove results.have_each_loud_sample_once(job)
  prove every i, finding in results.findings { finding.covers(finding.peak.echo()) } by {
    prove results.members.has(Member { echo: finding.peak.echo(), owner: i })
  }

  prove results.are_in_wall(job.setup)
  prove every visit in results.visits {
    if visit.contact_percent < job.setup.min_contact_percent or visit.outcome.saw_flaw {
      results.warn_at(job.setup, visit.around_um)
    }
  }

  prove every i, trace in results.traces { job.is_visit_of(results.visits[i], trace) }
  prove results.never_clear_poor_contact(job.setup)
  prove every it in results.members {
    if it.echo.kind is :flaw { results.warn_at(job.setup, it.echo.around_um) }
  } by {
    prove echoes.has(it.echo)
    prove 0 <= it.echo.shot < results.visits.size
      and job.is_visit_of(results.visits[it.echo.shot], results.traces[it.echo.shot])
    prove results.visits[it.echo.shot].outcome.saw_flaw
  }

  prove results.never_clear_a_flaw(job.setup)
  prove every mm in 0..job.setup.circumference_mm {
    is_cleared(results.unjoined, mm) == is_sound(job.setup, results.visits, mm)
  } by {
    coverage.is_clear_if_sound(covered, job.setup, results.visits, mm)
  }

  prove results.clear_just_what_is_sound(job)
  results
}
