// Puts together the batches of a scan. Unless the hits are to be listed, it keeps none of them, so
// a scan can be far larger than memory.
import ./batch { Batch, Job }
import ./coverage { Coverage, Stretch, Visit, is_sound, strip_end, strip_start }
import ./findings { Finding }
import ./hit_log { HitLog }
import ./section { Section }
import ./setup { Setup }
import ./tally { Tally, Totals }

pub type Inspection {
  setup: Setup,
  coverage: Coverage,
  tally: Tally,
  pub readonly shot_count: Size = 0,
  sample_count: Size = 0,
  visits: ProofOnly<List<Visit>> = proof_only([]),
}
  claim @coverage.marks.size == @setup.circumference_mm
  claim every visit in @visits { @coverage.has_warnings_of(@setup, visit) }
  claim @coverage.follows_from(@setup, @visits)

// A finding's number is its position here, counting from 1.
pub data Results {
  shot_count: Int,
  sample_count: Int,
  findings: List<Finding>,
  section: Section,
  logs: List<HitLog>,
  stretches: List<Stretch>,
}

pub fn Inspection.new(job: Job) -> Inspection {
  Inspection { setup: job.setup, coverage: Coverage(job.setup), tally: Tally(job.setup, job.plan) }
}

// Batches have to be added in the order of the scan.
pub fn Inspection.add(edit self, take batch: Batch) {
  claim @visits == old @visits + old batch.visits

  for visit in batch.visits {
    @coverage.record(@setup, visit)
    @visits = proof_only(@visits + [visit])
  }

  @tally.append(take batch.tally, u32(@shot_count))
  @shot_count += batch.visits.size
  @sample_count += batch.sample_count
}

pub fn Inspection.finish(take self) -> Results {
  // No part of a strip with poor contact or a likely flaw is in a clear stretch.
  claim every visit in old @visits {
    if visit.contact_percent < (old @setup).min_contact_percent or visit.outcome.saw_flaw {
      every mm in strip_start(old @setup, visit)..strip_end(old @setup, visit) {
        not is_cleared(result.stretches, mm.floor_mod((old @setup).circumference_mm))
      }
    }
  }

  // A millimeter is clear exactly if it has no such warning, and was examined from both sides, or
  // from one if the setup allows that.
  claim every mm in 0..(old @setup).circumference_mm {
    is_cleared(result.stretches, mm) == is_sound(old @setup, old @visits, mm)
  }

  Totals { findings, section, logs, .. } = (take @tally).finish()
  Results {
    shot_count: @shot_count,
    sample_count: @sample_count,
    findings,
    section,
    logs,
    stretches: @coverage.stretches(@setup.one_side_is_enough),
  }
}

spec fn is_cleared(stretches: [Stretch], mm: Int) -> Bool {
  any stretch in stretches {
    stretch.from_mm <= mm < stretch.to_mm and stretch.status is :clear
  }
}

pub fn Results.is_clear(self) -> Bool { @stretches.all(stretch => stretch.status is :clear) }
