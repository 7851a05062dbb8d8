// Takes a batch of a scan's shots, one at a time. Batches don't depend on each other, so each core
// can work on one. Shots are numbered from the start of their batch.
import ./coverage { Outcome, Visit }
import ./locate { Hits, Locator }
import ./scan { Shot }
import ./screen { Picks, Screen }
import ./setup { Setup }
import ./tally { Plan, Tally }

// What every batch of a scan needs.
pub data Job { setup: Setup, plan: Plan, locator: Locator }

pub fn Job.new(setup: Setup, plan: Plan) -> Job { Job { setup, plan, locator: Locator(setup) } }

// There's a visit for each shot.
pub data Batch { visits: List<Visit> = [], sample_count: Size = 0, tally: Tally }

pub type BatchBuilder {
  batch: Batch,
  screen: Screen = Screen(),
  picks: Picks = Picks {},
  hits: Hits = Hits {},
}

pub fn BatchBuilder.new(job: Job) -> BatchBuilder {
  BatchBuilder { batch: Batch { tally: Tally(job.setup, job.plan) } }
}

// A shot with poor contact is located like any other, since a flaw that it shows is still there.
pub fn BatchBuilder.add(edit self, job: Job, shot: Shot, amplitudes: [u8]) {
  require amplitudes.size == 2 * Int(shot.sample_count)

  locator = job.locator
  @screen.pick(locator.calibration, shot, locator.probe.beam(shot), amplitudes, edit @picks)
  locator.locate(u32(@batch.visits.size), shot, @picks, edit @hits)
  saw_flaw = @batch.tally.add(shot, @hits)
  @batch.visits.push(Visit(shot, Outcome { saw_weld: locator.sees_weld(shot), saw_flaw }))
  @batch.sample_count += shot.sample_count
}

pub fn BatchBuilder.finish(take self) -> Batch {
  @batch.tally.condense()
  take @batch
}
