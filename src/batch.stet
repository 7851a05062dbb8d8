// Takes a batch of a scan's shots, one at a time. Batches don't depend on each other, so each core
// can work on one. Shots are numbered from the start of their batch.
//
// Any shot of the scan may have the bead sample that explains another's echo as beam spread. So if
// the setup has a spread, the shots are only held at first, and are tallied once all have been
// read.
part rules/shots, proofs/batch

import ./beads { Beads, HeldShot, are_picks_of, traces_of }
import ./coverage { Outcome, Visit }
import ./locate { Echo, Hits, Locator }
import ./reach { PointSet }
import ./scan { Shot, Trace }
import ./screen { Picks }
import ./screener { Screener }
import ./setup { Setup }
import ./tally { Plan, Tally, scope_of }

// What every batch of a scan needs.
pub type Job {
  pub readonly setup: Setup,
  pub readonly plan: Plan,
  pub readonly locator: Locator,
  pub readonly beads: Beads? = none,
  // The shots that the beads are from.
  pub readonly scan: ProofOnly<List<Trace>> = proof_only([]),
}
  claim @locator.is_of(@setup)
  claim if @beads is some(it) { it.are_of(@setup, @locator, @scan) }

pub fn Job.new(setup: Setup, plan: Plan) -> Job {
  claim identical(result.setup, setup) and result.plan == plan and result.beads is none

  Job { setup, plan, locator: Locator(setup) }
}

pub fn Job.holds_shots(self) -> Bool { @setup.spread_deg() is not none and @beads is none }

// Returns the job of tallying the shots that this one held, which have to be the whole scan.
pub fn Job.with_beads_of(self, held: [HeldShot]) -> Job {
  proved require every it in held { @can_tally(it) }

  claim result.is_like(self) and not result.holds_shots() and result.scan == traces_of(held)

  spread_deg = @setup.spread_deg() else panic("only a job that has a spread holds shots")
  Job {
    ..self,
    beads: Beads(@setup, spread_deg, @locator, held),
    scan: proof_only(traces_of(held)),
  }
}

// Only their beads may differ.
pub spec fn Job.is_like(self, other: Job) -> Bool {
  identical(@setup, other.setup) and @plan == other.plan and identical(@locator, other.locator)
}

pub spec fn Job.can_tally(self, held: HeldShot) -> Bool {
  held.is_of(@locator)
    and held.shot.around_um < @setup.lap_um()
    and @has_points(held.trace, held.points)
}

// These are the shots, with all that it takes to tally them.
pub spec fn Job.holds(self, traces: [Trace], held: [HeldShot]) -> Bool {
  traces == traces_of(held) and every it in held { @can_tally(it) }
}

pub fn Job.into_beads(take self) -> Beads? { take @beads }

// The shots have either all been held, or all been tallied, as the job calls for.
pub spec fn Job.accounts_for(
  self,
  traces: [Trace],
  held: [HeldShot],
  echoes: [Echo],
  visits: [Visit],
) -> Bool {
  if @holds_shots() {
    @holds(traces, held) and visits == []
  } else {
    held.is_empty() and @finds(traces, echoes, 0) and @records(traces, echoes, visits, 0)
  }
}

pub type Batch {
  pub readonly visits: List<Visit> = [],
  pub readonly sample_count: Size = 0,
  pub readonly tally: Tally,
  pub readonly held: List<HeldShot> = [],
  pub readonly job: ProofOnly<Job>,
  pub readonly traces: ProofOnly<List<Trace>> = proof_only([]),
}
  claim @tally.scope == scope_of(@job.setup, @job.plan)
  claim @job.accounts_for(@traces, @held, @tally.echoes(), @visits)

pub fn Batch.shot_count(self) -> Size {
  claim result == @traces.size

  @visits.size + @held.size
}

pub fn Batch.into_parts(take self) -> (Tally, List<HeldShot>) {
  claim result.0.scope == (old @tally).scope and result.0.echoes() == (old @tally).echoes()
  claim identical(result.1, old @held)

  (take @tally, take @held)
}

pub type BatchBuilder {
  pub readonly batch: Batch,
  screener: Screener,
  picks: Picks = Picks {},
  hits: Hits = Hits {},
}
  claim @batch.tally.is_open() and identical(@screener.job, @batch.job)

pub fn BatchBuilder.new(job: Job) -> BatchBuilder {
  claim identical(result.batch.job, job) and result.batch.traces == []

  BatchBuilder {
    batch: Batch { tally: Tally(job.setup, job.plan), job: proof_only(job) },
    screener: Screener(job),
  }
}

// A shot with poor contact is located like any other, since a flaw that it shows is still there.
pub fn BatchBuilder.add(edit self, job: Job, shot: Shot, amplitudes: [u8]) {
  require amplitudes.size == 2 * Int(shot.sample_count)
  proved require identical(job, @batch.job) and shot.around_um < job.setup.lap_um()

  claim identical(job, @batch.job)
  claim @batch.traces == old @batch.traces + [Trace { shot, amplitudes }]
  claim @batch.shot_count() == (old @batch).shot_count() + 1
  claim every i, visit in old @batch.visits { @batch.visits[i] == visit }
  claim job.holds_shots()
    or @batch.visits.last() is some(visit)
      and visit.around_um == shot.around_um
      and visit.contact_percent == shot.contact_percent

  points = @screener.screen_shot(job, shot, amplitudes, edit @picks)
  spec trace = Trace { shot, amplitudes }
  if job.holds_shots() {
    held = HeldShot { shot, points, picks: @picks.trimmed(), trace: proof_only(trace) }
    prove job.can_tally(held)
    @batch.held.push(held)
    @batch.traces = proof_only(@batch.traces + [trace])
  } else {
    @batch.add(job, shot, points, @picks, edit @hits, proof_only(trace))
  }
}

// Tallies shots that were held, now that the job has the scan's beads.
pub fn tally_held(job: Job, held: [HeldShot]) -> Batch {
  proved require not job.holds_shots() and every it in held { job.can_tally(it) }

  claim identical(result.job, job) and result.traces == traces_of(held)
  claim job.labels(result.traces, result.tally.echoes(), 0)

  var batch = Batch { tally: Tally(job.setup, job.plan), job: proof_only(job) }, hits = Hits {}
  for done, it in held {
    invariant identical(batch.job, job) and batch.tally.is_open()
    invariant batch.traces == traces_of(held[..done])
    invariant job.labels(batch.traces, batch.tally.echoes(), 0)

    spec (traces, echoes) = (batch.traces, batch.tally.echoes())
    batch.add(job, it.shot, it.points, it.picks, edit hits, it.trace)
    proof labels_both(
      job,
      traces,
      echoes,
      [it.trace],
      hits.echoes(),
      hits.shot,
      batch.traces,
      batch.tally.echoes(),
    )
  }

  batch.tally.condense()
  batch
}

// Leaves the shot's hits in `hits`.
fn Batch.add(
  edit self,
  job: Job,
  shot: Shot,
  points: PointSet,
  picks: Picks,
  edit hits: Hits,
  trace: ProofOnly<Trace>,
) {
  proved require identical(job, @job) and not job.holds_shots() and @tally.is_open()
  proved require shot == trace.shot and shot.around_um < job.setup.lap_um()
  proved require are_picks_of(job.locator, trace, picks) and job.has_points(trace, points)

  claim identical(job, @job) and @tally.is_open() and @traces == old @traces + [trace]
  claim @tally.echoes() == (old @tally).echoes() + hits.echoes() and hits.shot == old @traces.size
  claim job.labels([trace], hits.echoes(), hits.shot)
  claim @visits.last() is some(visit)
    and @visits == old @visits + [visit]
    and visit.around_um == shot.around_um
    and visit.contact_percent == shot.contact_percent

  number = u32(@visits.size)
  job.locate(number, shot, picks, edit hits, trace)

  spec echoes = @tally.echoes()
  saw_flaw = @tally.add(shot, hits)
  visit = Visit(shot, Outcome { points, saw_flaw })
  prove saw_flaw == has_flaw(hits.echoes(), number)

  proof joins(job, @traces, echoes, @visits, [trace], hits.echoes(), [visit])

  @visits.push(visit)
  @traces = proof_only(@traces + [trace])
  @sample_count += shot.sample_count
}

// Replaces `hits` with the shot's, and tells any beam spread from its likely flaws.
inline fn Job.locate(
  self,
  number: u32,
  shot: Shot,
  picks: Picks,
  edit hits: Hits,
  trace: ProofOnly<Trace>,
) {
  proved require shot == trace.shot and are_picks_of(@locator, trace, picks)

  claim hits.count <= min(65_535, hits.kinds.size) and hits.is_in_order() and hits.goes_one_way()
  claim hits.is_in_wall(@setup.wall_mm.units) and hits.around_um == shot.around_um
  claim hits.shot == number and @finds([trace], hits.echoes(), number)
  claim @labels([trace], hits.echoes(), hits.shot)

  @locator.locate(number, shot, picks, edit hits)
  if @beads is some(known) {
    known.mark_spread(@setup, @locator, shot, edit hits)
    prove every i in 0..hits.count {
      if hits.echo(i).kind is :spread {
        @excuses(shot, hits.samples[i], screen.amplitude_at(trace.amplitudes, hits.samples[i]))
          and @setup.spread_deg() is not none
      }
    } by {
      beads.only_explains_by_the_scan(known, @setup, @locator, @scan, trace, hits, i)
    }
  }

  proof finds_the_picks(self, trace, picks, hits)
  proof labels_the_hits(self, trace, hits)
}

pub fn BatchBuilder.finish(take self) -> Batch {
  claim result.visits == old @batch.visits
  claim result.traces == old @batch.traces and identical(result.job, old @batch.job)

  @batch.tally.condense()
  take @batch
}
