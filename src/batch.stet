// Takes a batch of a scan's shots, one at a time. Batches don't depend on each other, so each core
// can work on one. Shots are numbered from the start of their batch.
import ./coverage { Outcome, Visit }
import ./locate { Hits, Locator }
import ./scan { Facing, Interval, ProbeOffset, Shot, Time }
import ./screen { Picks, Screen }
import ./setup { Setup }
import ./tally { Plan, Tally }

// What every batch of a scan needs.
pub data Job { setup: Setup, plan: Plan, locator: Locator }

pub fn Job.new(setup: Setup, plan: Plan) -> Job { Job { setup, plan, locator: Locator(setup) } }

// There's a visit for each shot.
pub data Batch { visits: List<Visit> = [], sample_count: Size = 0, tally: Tally }

// All that has a bearing on whether a shot sees the weld.
data Aim {
  probe_um: ProbeOffset,
  facing: Facing,
  start_ps: Time,
  interval_ps: Interval,
  sample_count: u16,
}

pub type BatchBuilder {
  batch: Batch,
  screen: Screen = Screen(),
  picks: Picks = Picks {},
  hits: Hits = Hits {},
  // The last shot's aim, and whether it saw the weld.
  last: (Aim, Bool)? = none,
  pub readonly job: ProofOnly<Job>,
}
  claim @screen.suits(@job.locator.calibration, @job.locator.probe)

pub fn BatchBuilder.new(job: Job) -> BatchBuilder {
  claim identical(result.job, job)

  BatchBuilder { batch: Batch { tally: Tally(job.setup, job.plan) }, job: proof_only(job) }
}

// A shot with poor contact is located like any other, since a flaw that it shows is still there.
pub fn BatchBuilder.add(edit self, job: Job, shot: Shot, amplitudes: [u8]) {
  require amplitudes.size == 2 * Int(shot.sample_count)
  proved require identical(job, @job)

  claim identical(job, @job)
  claim @batch.visits.size == old @batch.visits.size + 1
  claim every i, visit in old @batch.visits { @batch.visits[i] == visit }
  claim @batch.visits.last() is some(visit)
    and visit.around_um == shot.around_um
    and visit.contact_percent == shot.contact_percent

  locator = job.locator
  @screen.pick(locator.calibration, locator.probe, shot, amplitudes, edit @picks)
  locator.locate(u32(@batch.visits.size), shot, @picks, edit @hits)
  saw_flaw = @batch.tally.add(shot, @hits)
  @batch.visits.push(Visit(shot, Outcome { saw_weld: @sees_weld(locator, shot), saw_flaw }))
  @batch.sample_count += shot.sample_count
}

// A probe that's run around the pipe has the same aim shot after shot.
fn BatchBuilder.sees_weld(edit self, locator: Locator, shot: Shot) -> Bool {
  Shot { probe_um, facing, start_ps, interval_ps, sample_count, .. } = shot
  aim = Aim { probe_um, facing, start_ps, interval_ps, sample_count }
  if @last is some((last_aim, saw_weld)) and last_aim == aim { return saw_weld }

  saw_weld = locator.sees_weld(shot)
  @last = (aim, saw_weld)
  saw_weld
}

pub fn BatchBuilder.finish(take self) -> Batch {
  claim result.visits == old @batch.visits

  @batch.tally.condense()
  take @batch
}
