// Tallies a batch of a scan's shots, one at a time. Batches don't depend on each other, so each
// core can work on one. Shots are numbered from the start of their batch.
part rules/shots, proofs/batch

import ./beads { Beads, HeldShot, are_picks_of, traces_of }
import ./coverage { Outcome, Visit }
import ./locate { Echo, Hits, Locator }
import ./reach { PointSet }
import ./scan { Shot, Trace }
import ./screen { Picks }
import ./setup { Setup }
import ./tally { Plan, Tally, scope_of }

// What every batch of a scan needs.
pub type Job { pub readonly setup: Setup, pub readonly plan: Plan, pub readonly locator: Locator }
  claim @locator.is_of(@setup)

pub fn Job.new(setup: Setup, plan: Plan) -> Job {
  claim identical(result.setup, setup) and result.plan == plan

  Job { setup, plan, locator: Locator(setup) }
}

pub type Batch {
  pub readonly visits: List<Visit> = [],
  pub readonly sample_count: Size = 0,
  pub readonly tally: Tally,
  pub readonly job: ProofOnly<Job>,
  pub readonly traces: ProofOnly<List<Trace>> = proof_only([]),
}
  claim @tally.scope == scope_of(@job.setup, @job.plan)
  claim @job.accounts_for(@traces, @tally.echoes(), @visits)

pub fn Batch.new(job: Job) -> Batch {
  claim identical(result.job, job) and result.traces == []
  claim result.tally.is_open() and result.tally.echoes() == []

  Batch { tally: Tally(job.setup, job.plan), job: proof_only(job) }
}

// Tallies a shot without looking for beam spread, and leaves its hits in `hits`. A shot with poor
// contact is located like any other, since a flaw that it shows is still there.
pub fn Batch.add(
  edit self,
  job: Job,
  shot: Shot,
  points: PointSet,
  picks: Picks,
  edit hits: Hits,
  trace: ProofOnly<Trace>,
) {
  proved require identical(job, @job) and @tally.is_open()
  proved require shot == trace.shot and shot.around_um < job.setup.lap_um()
  proved require are_picks_of(job.locator, trace, picks) and job.has_points(trace, points)

  claim identical(job, @job) and @tally.is_open() and @traces == old @traces + [trace]
  claim @tally.echoes() == (old @tally).echoes() + hits.echoes() and hits.shot == old @traces.size
  claim job.labels([], [trace], hits.echoes(), hits.shot)

  job.locator.locate(u32(@visits.size), shot, picks, edit hits)
  proof finds_the_picks(job, trace, picks, hits)
  proof labels_the_hits(job, [], trace, hits)
  @add_hits(proof_only(job), shot, points, hits, trace)
}

// Tallies shots that were held, and tells their beam spread from their likely flaws. `whole_scan`
// is the shots that the beads are from.
pub fn tally_held(
  job: Job,
  beads: Beads,
  held: [HeldShot],
  whole_scan: ProofOnly<List<Trace>>,
) -> Batch {
  proved require beads.are_of(job.setup, job.locator, whole_scan)
  proved require every it in held { job.can_tally(it) }

  claim identical(result.job, job) and result.traces == traces_of(held)
  claim job.labels(whole_scan, result.traces, result.tally.echoes(), 0)

  var batch = Batch(job), hits = Hits {}
  for done, it in held {
    invariant identical(batch.job, job) and batch.tally.is_open()
    invariant batch.traces == traces_of(held[..done])
    invariant job.labels(whole_scan, batch.traces, batch.tally.echoes(), 0)

    spec (traces, echoes) = (batch.traces, batch.tally.echoes())
    job.locate_held(beads, u32(done), it, edit hits, whole_scan)
    batch.add_hits(proof_only(job), it.shot, it.points, hits, it.trace)
    proof labels_both(
      job,
      whole_scan,
      traces,
      echoes,
      [it.trace],
      hits.echoes(),
      hits.shot,
      batch.traces,
      batch.tally.echoes(),
    )
  }

  batch.condense()
  batch
}

// Replaces `hits` with the shot's.
inline fn Job.locate_held(
  self,
  known: Beads,
  number: u32,
  held: HeldShot,
  edit hits: Hits,
  whole_scan: ProofOnly<List<Trace>>,
) {
  proved require held.is_of(@locator) and known.are_of(@setup, @locator, whole_scan)

  claim hits.shot == number and @are_hits_of(held.trace, hits)
  claim @labels(whole_scan, [held.trace], hits.echoes(), hits.shot)

  @locator.locate(number, held.shot, held.picks, edit hits)
  known.mark_spread(@setup, @locator, held.shot, edit hits)

  spec trace = held.trace
  prove every i in 0..hits.count {
    if hits.echo(i).kind is :spread {
      @excuses(whole_scan, trace, hits.samples[i]) and @setup.spread_deg() is not none
    }
  } by {
    beads.only_explains_by_the_scan(known, @setup, @locator, whole_scan, trace, hits, i)
  }

  proof finds_the_picks(self, trace, held.picks, hits)
  proof labels_the_hits(self, whole_scan, trace, hits)
}

fn Batch.add_hits(
  edit self,
  job: ProofOnly<Job>,
  shot: Shot,
  points: PointSet,
  hits: Hits,
  trace: ProofOnly<Trace>,
) {
  proved require identical(job, @job) and @tally.is_open() and hits.shot == @traces.size
  proved require shot == trace.shot and shot.around_um < job.setup.lap_um()
  proved require job.are_hits_of(trace, hits) and job.has_points(trace, points)

  claim identical(job, @job) and @tally.is_open() and @traces == old @traces + [trace]
  claim @tally.echoes() == (old @tally).echoes() + hits.echoes()
  claim @visits.last() is some(visit)
    and @visits == old @visits + [visit]
    and visit.around_um == shot.around_um
    and visit.contact_percent == shot.contact_percent

  spec echoes = @tally.echoes()
  saw_flaw = @tally.add(shot, hits)
  visit = Visit(shot, Outcome { points, saw_flaw })
  prove saw_flaw == has_flaw(hits.echoes(), hits.shot)

  proof joins(job, @traces, echoes, @visits, [trace], hits.echoes(), [visit])

  @visits.push(visit)
  @traces = proof_only(@traces + [trace])
  @sample_count += shot.sample_count
}

// Makes the batch smaller, once it has all its shots.
pub fn Batch.condense(edit self) {
  claim @visits == old @visits and @traces == old @traces and identical(@job, old @job)

  @tally.condense()
}

pub fn Batch.into_tally(take self) -> Tally {
  claim result.scope == (old @tally).scope and result.echoes() == (old @tally).echoes()

  take @tally
}
