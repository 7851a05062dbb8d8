// Takes a batch of a scan's shots, one at a time. Batches don't depend on each other, so each core
// can work on one. Shots are numbered from the start of their batch.
//
// Any shot of the scan may have the bead sample that explains another's echo as beam spread. So if
// the setup has a spread, the shots are only held at first, and are tallied once all have been
// read.
part proofs/batch

import ./beads { Beads, HeldShot }
import ./coverage { Outcome, Visit }
import ./locate { Echo, Hits, Locator }
import ./reach { PointSet }
import ./scan { Shot, Trace }
import ./screen { Picks, Screen }
import ./setup { Setup }
import ./tally { Plan, Tally, scope_of }

// What every batch of a scan needs.
pub type Job {
  pub readonly setup: Setup,
  pub readonly plan: Plan,
  pub readonly locator: Locator,
  pub readonly beads: Beads? = none,
}
  claim @locator.is_of(@setup)
  claim @locator.calibration.reporting_level == F32(F64(@setup.reporting_level_percent))

pub fn Job.new(setup: Setup, plan: Plan) -> Job {
  claim identical(result.setup, setup) and result.plan == plan

  Job { setup, plan, locator: Locator(setup) }
}

pub fn Job.holds_shots(self) -> Bool { @setup.spread_deg() is not none and @beads is none }

// Returns the job of tallying the shots that this one held, which have to be the whole scan.
pub fn Job.with_beads_of(self, held: [HeldShot]) -> Job {
  Job { ..self, beads: @setup.spread_deg().map(it => Beads(@setup, it, @locator, held)) }
}

pub fn Job.into_beads(take self) -> Beads? { take @beads }

pub spec fn Job.is_loud(self, trace: Trace, sample: Int) -> Bool {
  screen.is_loud(@locator.calibration, @locator.probe, trace.shot, trace.amplitudes, sample)
}

// There's an echo for each sample that's above the level, and no other, and only one by a bead or
// at the probe's surface isn't a likely flaw. Shots count from `first`.
pub spec fn Job.finds(self, traces: [Trace], echoes: [Echo], first: Int) -> Bool {
  (every echo in echoes {
    traces.get(echo.shot - first) is some(trace)
      and echo.around_um == trace.shot.around_um
      and echo.is_fairly_labeled(@setup)
  })
    and every i, trace in traces {
      every sample: Int {
        echoes.count(echo => echo.is_from(first + i, sample)) == Int(@is_loud(trace, sample))
      }
    }
}

// There's a visit for each shot, which says just what the shot and its echoes do.
pub spec fn Job.records(
  self,
  traces: [Trace],
  echoes: [Echo],
  visits: [Visit],
  first: Int,
) -> Bool {
  visits.size == traces.size and every i, visit in visits {
    @is_visit_of(visit, traces[i]) and visit.outcome.saw_flaw == has_flaw(echoes, first + i)
  }
}

pub spec fn Job.is_visit_of(self, visit: Visit, trace: Trace) -> Bool {
  (shot, points) = (trace.shot, visit.outcome.points)
  visit.around_um == shot.around_um
    and visit.facing == shot.facing
    and visit.contact_percent == shot.contact_percent
    and if trace.is_silent() { points == 0 } else { @sweeps(aim_of(shot), points) }
}

// These are the points that the locator gives for this aim, and each has a sample near it.
pub spec fn Job.sweeps(self, aim: Shot, points: PointSet) -> Bool {
  points_swept(@locator, aim) == points and every point in 0..64 {
    if has_bit(points, point) {
      aim.faces_centerline() and @locator.has_sample_near(aim, point)
    }
  }
}

pub spec fn has_flaw(echoes: [Echo], shot: Int) -> Bool {
  any echo in echoes { echo.shot == shot and echo.kind is :flaw }
}

pub type Batch {
  pub readonly visits: List<Visit> = [],
  pub readonly sample_count: Size = 0,
  pub readonly tally: Tally,
  pub readonly held: List<HeldShot> = [],
  pub readonly job: ProofOnly<Job>,
  pub readonly traces: ProofOnly<List<Trace>> = proof_only([]),
}
  claim @tally.scope == scope_of(@job.setup, @job.plan)
  claim @job.finds(@traces, @tally.echoes(), 0)
    and @job.records(@traces, @tally.echoes(), @visits, 0)

pub fn Batch.shot_count(self) -> Size { @visits.size + @held.size }

pub fn Batch.into_parts(take self) -> (Tally, List<HeldShot>) {
  claim result.0.scope == (old @tally).scope and result.0.echoes() == (old @tally).echoes()

  (take @tally, take @held)
}

pub type BatchBuilder {
  pub readonly batch: Batch,
  screen: Screen = Screen(),
  picks: Picks = Picks {},
  hits: Hits = Hits {},
  // The last shot's aim, and the check points that it swept.
  last: (Shot, PointSet)? = none,
}
  claim @batch.tally.is_open()
  claim @screen.suits(@batch.job.locator.calibration, @batch.job.locator.probe)
  claim if @last is some((aim, points)) { @batch.job.sweeps(aim, points) }

pub fn BatchBuilder.new(job: Job) -> BatchBuilder {
  claim identical(result.batch.job, job) and result.batch.traces == []

  BatchBuilder { batch: Batch { tally: Tally(job.setup, job.plan), job: proof_only(job) } }
}

// A shot with poor contact is located like any other, since a flaw that it shows is still there.
pub fn BatchBuilder.add(edit self, job: Job, shot: Shot, amplitudes: [u8]) {
  require amplitudes.size == 2 * Int(shot.sample_count)
  proved require identical(job, @batch.job) and shot.around_um < job.setup.lap_um()

  claim identical(job, @batch.job)
  claim @batch.traces == old @batch.traces + [Trace { shot, amplitudes }]
  claim @batch.shot_count() == (old @batch).shot_count() + 1
  claim every i, visit in old @batch.visits { @batch.visits[i] == visit }
  claim job.holds_shots()
    or @batch.visits.last() is some(visit)
      and visit.around_um == shot.around_um
      and visit.contact_percent == shot.contact_percent

  locator = job.locator

  // A dead channel would have missed any flaw, however well it was aimed.
  points: PointSet = if is_silent(amplitudes) { 0 } else { @recall_points(job, aim_of(shot)) }
  @screen.pick(locator.calibration, locator.probe, shot, amplitudes, edit @picks)

  spec trace = Trace { shot, amplitudes }
  if job.holds_shots() {
    @batch.held.push(HeldShot { shot, points, picks: @picks.trimmed(), trace: proof_only(trace) })
    @batch.traces = proof_only(@batch.traces + [trace])
  } else {
    @batch.add(job, shot, points, @picks, edit @hits, proof_only(trace))
  }
}

// Tallies shots that were held, now that the job has the scan's beads.
pub fn tally_held(job: Job, held: [HeldShot]) -> Batch {
  var batch = Batch { tally: Tally(job.setup, job.plan), job: proof_only(job) }, hits = Hits {}
  for it in held {
    batch.add(job, it.shot, it.points, it.picks, edit hits, it.trace)
  }

  batch.tally.condense()
  batch
}

// `hits` is only scratch space.
fn Batch.add(
  edit self,
  job: Job,
  shot: Shot,
  points: PointSet,
  picks: Picks,
  edit hits: Hits,
  trace: ProofOnly<Trace>,
) {
  number = u32(@visits.size)
  job.locator.locate(number, shot, picks, edit hits)
  if job.beads is some(beads) { beads.mark_spread(job.setup, job.locator, shot, edit hits) }

  spec echoes = @tally.echoes()
  saw_flaw = @tally.add(shot, hits)
  visit = Visit(shot, Outcome { points, saw_flaw })
  proof finds_the_picks(job, trace, picks, hits)
  prove saw_flaw == has_flaw(hits.echoes(), number)

  proof joins(job, @traces, echoes, @visits, [trace], hits.echoes(), [visit])

  @visits.push(visit)
  @traces = proof_only(@traces + [trace])
  @sample_count += shot.sample_count
}

simd fn is_silent(amplitudes: [u8]) -> Bool {
  claim result == every byte in amplitudes { byte == 0 }

  for byte in amplitudes {
    if byte != 0 { return false }
  }

  true
}

// Leaves out what has no bearing on which check points a shot sweeps.
pub fn aim_of(shot: Shot) -> Shot { Shot { ..shot, around_um: 0, contact_percent: 0 } }

// To a proof, this is none if the call doesn't return.
fn points_swept(locator: Locator, aim: Shot) -> PointSet? { locator.points_swept(aim) }

// A probe that's run around the pipe has the same aim shot after shot.
fn BatchBuilder.recall_points(edit self, job: Job, aim: Shot) -> PointSet {
  proved require identical(job, @batch.job)

  claim job.sweeps(aim, result) and identical(@batch, old @batch)

  if @last is some((last_aim, points)) and last_aim == aim { return points }

  points = job.locator.points_swept(aim)
  @last = (aim, points)
  points
}

pub fn BatchBuilder.finish(take self) -> Batch {
  claim result.visits == old @batch.visits
  claim result.traces == old @batch.traces and identical(result.job, old @batch.job)

  @batch.tally.condense()
  take @batch
}
