// Takes a scan a shot at a time. It keeps only the hits, so a scan can be larger than memory.
import ./coverage { Coverage, Outcome, Stretch }
import ./findings { Finding }
import ./locate { Hit, Locator }
import ./scan { Shot }
import ./setup { Setup }

pub type Inspection {
  setup: Setup,
  locator: Locator,
  coverage: Coverage,
  hits: List<Hit> = [],
  shot_count: u32 = 0,
  sample_count: Int = 0,
}

// A finding's number is its position here, counting from 1.
pub data Results {
  shot_count: Int,
  sample_count: Int,
  findings: List<Finding>,
  stretches: List<Stretch>,
}

pub fn Inspection.new(setup: Setup) -> Inspection {
  Inspection { setup, locator: Locator(setup), coverage: Coverage(setup) }
}

// A shot with poor contact is located like any other, since a flaw that it shows is still there.
pub fn Inspection.add(edit self, shot: Shot, amplitudes: [u8]) {
  require amplitudes.size == 2 * Int(shot.sample_count)

  earlier = @hits.size
  saw_weld = @locator.locate(@shot_count, shot, amplitudes, edit @hits)
  saw_flaw = @hits[earlier..].any(hit => hit.zone.kind is :flaw)
  @coverage.record(@setup, shot, Outcome { saw_weld, saw_flaw })
  @shot_count += 1
  @sample_count += shot.sample_count
}

pub fn Inspection.finish(take self) -> Results {
  Results {
    shot_count: @shot_count,
    sample_count: @sample_count,
    stretches: @coverage.stretches(@setup.one_side_is_enough),
    findings: findings.gather(take @hits, @setup),
  }
}

pub fn Results.is_clear(self) -> Bool { @stretches.all(stretch => stretch.status is :clear) }
