// A scan takes one pass over its shots, or two if the setup has the beam's spread.
//
// The first pass screens each shot as it's read, and usually tallies it there and then. But any
// shot of the scan may have the bead sample that explains another's echo as beam spread. So with a
// spread, the first pass only holds the screened shots, and a second pass tallies them.
import parallel
import ./batch { Batch, Job }
import ./beads { Beads, HeldShot, traces_of }
import ./inspection { Inspection, Results }
import ./locate { Hits }
import ./scan { Shot, Trace }
import ./screen { Picks }
import ./screener { Screener }

// The second pass runs on all cores, in at most this many batches.
const held_batches = 64

// What the first pass keeps of some shots.
type Kept<T> = tallied(T) | held(List<HeldShot>)

// The first pass over the scan so far. It's put together from portions, which cores work on apart.
pub type FirstPass {
  kept: Kept<Inspection>,
  pub readonly shot_count: Size = 0,
  pub readonly job: ProofOnly<Job>,
  // This stands in for a `proved require` on `add`, which can't be proved inside a fold.
  pub readonly is_all_one_job: ProofOnly<Bool> = proof_only(true),
  pub readonly traces: ProofOnly<List<Trace>> = proof_only([]),
}
  claim @shot_count == @traces.size
  claim if @is_all_one_job {
    match @kept {
      :tallied(it) => @job.setup.spread_deg() is none and it.is_of(@job, @traces)
      :held(shots) => @job.setup.spread_deg() is not none and @job.holds(@traces, shots)
    }
  }

pub fn FirstPass.new(job: Job) -> FirstPass {
  claim identical(result.job, job) and result.is_all_one_job and result.traces == []

  FirstPass {
    kept: if job.setup.spread_deg() is none { :tallied(Inspection(job)) } else { :held([]) },
    job: proof_only(job),
  }
}

// Portions have to be added in the order of the scan.
pub fn FirstPass.add(edit self, take next: Portion) {
  claim @is_all_one_job == (old @is_all_one_job and identical(old next.job, @job))
  claim identical(@job, old @job) and @traces == old @traces + old next.traces

  @is_all_one_job = proof_only(@is_all_one_job and identical(next.job, @job))
  @traces = proof_only(@traces + next.traces)
  @shot_count += next.shot_count()
  match take next.kept {
    :tallied(tallied) => {
      :tallied(so_far) = edit @kept else panic("a scan has only one job")
      so_far.add(tallied)
    }
    :held(shots) => {
      :held(so_far) = edit @kept else panic("a scan has only one job")
      so_far.append(shots)
    }
  }
}

// The first pass has to have had the whole scan.
pub fn results_after(job: Job, take first: FirstPass) -> Results {
  proved require first.is_all_one_job and identical(job, first.job)

  claim result.traces == old first.traces and result.shot_count == result.traces.size
  claim result.keep_the_rules(job)

  match take first.kept {
    :tallied(whole) => whole.finish(beads: none)
    :held(shots) => second_pass(job, shots)
  }
}

// Finds the bead samples of the whole scan, and then tallies its shots.
fn second_pass(job: Job, held: [HeldShot]) -> Results {
  proved require every it in held { job.can_tally(it) }

  claim result.traces == traces_of(held) and result.shot_count == result.traces.size
  claim result.keep_the_rules(job)

  spread_deg = job.setup.spread_deg() else panic("shots are only held for beam spread")
  whole_scan: ProofOnly<List<Trace>> = proof_only(traces_of(held))
  known = Beads(job.setup, spread_deg, job.locator, held)
  whole = inspect_held(job, known, held, whole_scan)
  proof batch.explains_by_its_own_shots(job, whole_scan, whole.traces, whole.echoes())
  whole.finish(known)
}

fn inspect_held(
  job: Job,
  known: Beads,
  held: [HeldShot],
  whole_scan: ProofOnly<List<Trace>>,
) -> Inspection {
  proved require known.are_of(job.setup, job.locator, whole_scan)
  proved require every it in held { job.can_tally(it) }

  claim result.is_of(job, traces_of(held))
  claim job.labels(whole_scan, result.traces, result.echoes(), 0)

  size = max(held.size.ceil_div(held_batches), 1)
  batches = parallel.filled_by(held.size.ceil_div(size), i => {
    shots = held[i * size..min((i + 1) * size, held.size)]
    batch.tally_held(job, known, shots, whole_scan)
  })

  // This spares the loop a long search.
  prove every it in batches { job.labels(whole_scan, it.traces, it.tally.echoes(), 0) }

  var so_far = Inspection(job)
  for done, next in take batches {
    invariant job.labels(whole_scan, so_far.traces, so_far.echoes(), 0)
    invariant so_far.is_of(job, traces_of(held[..min(done * size, held.size)]))

    spec (before, added) = (so_far, next)
    so_far.add(next)
    proof batch.labels_both(
      job,
      whole_scan,
      before.traces,
      before.echoes(),
      added.traces,
      added.tally.echoes(),
      0,
      so_far.traces,
      so_far.echoes(),
    )
  }

  so_far
}

// The first pass over some neighboring shots.
pub type Portion {
  kept: Kept<Batch>,
  pub readonly job: ProofOnly<Job>,
  pub readonly traces: ProofOnly<List<Trace>> = proof_only([]),
}
  claim match @kept {
    :tallied(it) =>
      @job.setup.spread_deg() is none and identical(it.job, @job) and it.traces == @traces
    :held(shots) => @job.setup.spread_deg() is not none and @job.holds(@traces, shots)
  }

pub fn Portion.shot_count(self) -> Size {
  claim result == @traces.size

  match @kept {
    :tallied(it) => it.visits.size
    :held(shots) => shots.size
  }
}

pub type PortionBuilder {
  pub readonly portion: Portion,
  screener: Screener,
  picks: Picks = Picks {},
  hits: Hits = Hits {},
}
  claim identical(@screener.job, @portion.job)
  claim if @portion.kept is :tallied(it) { it.tally.is_open() }

pub fn PortionBuilder.new(job: Job) -> PortionBuilder {
  claim identical(result.portion.job, job) and result.portion.traces == []

  kept: Kept<Batch> = if job.setup.spread_deg() is none { :tallied(Batch(job)) } else { :held([]) }
  PortionBuilder { portion: Portion { kept, job: proof_only(job) }, screener: Screener(job) }
}

pub fn PortionBuilder.add(edit self, job: Job, shot: Shot, amplitudes: [u8]) {
  require amplitudes.size == 2 * Int(shot.sample_count)
  proved require identical(job, @portion.job) and shot.around_um < job.setup.lap_um()

  spec trace = Trace { shot, amplitudes }
  claim identical(job, @portion.job) and @portion.traces == old @portion.traces + [trace]

  points = @screener.screen_shot(job, shot, amplitudes, edit @picks)
  match edit @portion.kept {
    :tallied(it) => it.add(job, shot, points, @picks, edit @hits, proof_only(trace))
    :held(shots) => {
      held = HeldShot { shot, points, picks: @picks.trimmed(), trace: proof_only(trace) }
      prove job.can_tally(held)
      shots.push(held)
    }
  }

  @portion.traces = proof_only(@portion.traces + [trace])
}

pub fn PortionBuilder.finish(take self) -> Portion {
  claim result.traces == old @portion.traces and identical(result.job, old @portion.job)

  if edit @portion.kept is :tallied(it) { it.condense() }
  take @portion
}
