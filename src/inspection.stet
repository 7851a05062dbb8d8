// Takes a scan a shot at a time. It keeps only the hits, so a scan can be larger than memory.
import ./coverage { Coverage, Outcome, Stretch, strip_end, strip_start }
import ./findings { Finding, times_in }
import ./locate { Hit, Locator }
import ./scan { Shot }
import ./screen { Picks, Screen }
import ./setup { Setup }

pub type Inspection {
  setup: Setup,
  locator: Locator,
  screen: Screen = Screen(),
  picks: Picks = Picks {},
  coverage: Coverage,
  hits: List<Hit> = [],
  shot_count: u32 = 0,
  sample_count: Int = 0,
  shots: ProofOnly<List<Shot>> = proof_only([]),
}
  tested claim @coverage.marks.size == @setup.circumference_mm
  tested claim @locator.probe.wall_um == @setup.wall_mm.units
  tested claim every hit in @hits { hit.depth_um <= @setup.wall_mm.units }
  tested claim every hit in @hits {
    if hit.zone.kind is :flaw { @coverage.at(hit.around_um / 1000).has_flaw }
  }
  tested claim every shot in @shots {
    if shot.contact_percent < @setup.min_contact_percent {
      every mm in strip_start(@setup, shot)..strip_end(@setup, shot) {
        @coverage.at(mm).has_poor_contact
      }
    }
  }

// A finding's number is its position here, counting from 1.
pub data Results {
  shot_count: Int,
  sample_count: Int,
  findings: List<Finding>,
  stretches: List<Stretch>,
}

pub fn Inspection.new(setup: Setup) -> Inspection {
  Inspection { setup, locator: Locator(setup), coverage: Coverage(setup) }
}

// A shot with poor contact is located like any other, since a flaw that it shows is still there.
pub fn Inspection.add(edit self, shot: Shot, amplitudes: [u8]) {
  require amplitudes.size == 2 * Int(shot.sample_count)

  tested claim @shots == old @shots + [shot]
  tested claim @hits.size >= old @hits.size and identical(@hits[..old @hits.size], (old @hits)[..])

  earlier = @hits.size
  @screen.pick(@locator.calibration, shot, @locator.probe.beam(shot), amplitudes, edit @picks)
  @locator.locate(@shot_count, shot, @picks, edit @hits)
  saw_weld = @locator.sees_weld(shot)
  saw_flaw = @hits[earlier..].any(hit => hit.zone.kind is :flaw)
  @coverage.record(@setup, shot, Outcome { saw_weld, saw_flaw })
  @shots = proof_only(@shots + [shot])
  @shot_count += 1
  @sample_count += shot.sample_count
}

pub fn Inspection.finish(take self) -> Results {
  // No part of a strip with poor contact is in a clear stretch.
  tested claim every shot in old @shots {
    if shot.contact_percent < (old @setup).min_contact_percent {
      every mm in strip_start(old @setup, shot)..strip_end(old @setup, shot) {
        not is_cleared(result.stretches, mm.floor_mod((old @setup).circumference_mm))
      }
    }
  }

  // Nor is the place of any hit that's a likely flaw.
  tested claim every hit in old @hits {
    if hit.zone.kind is :flaw {
      not is_cleared(
        result.stretches,
        Int(hit.around_um / 1000).floor_mod((old @setup).circumference_mm),
      )
    }
  }

  // Each hit is in exactly one finding, and there are no others.
  tested claim every hit: Hit {
    result.findings.sum(finding => times_in(finding.hits, hit)) == times_in(old @hits, hit)
  }

  Results {
    shot_count: @shot_count,
    sample_count: @sample_count,
    stretches: @coverage.stretches(@setup.one_side_is_enough),
    findings: findings.gather(take @hits, @setup),
  }
}

spec fn is_cleared(stretches: [Stretch], mm: Int) -> Bool {
  any stretch in stretches {
    stretch.from_mm <= mm < stretch.to_mm and stretch.status is :clear
  }
}

pub fn Results.is_clear(self) -> Bool { @stretches.all(stretch => stretch.status is :clear) }
