// Takes a scan a shot at a time. It keeps only the hits, so a scan can be larger than memory.
import ./coverage { Coverage, Outcome, Stretch, strip_end, strip_start }
import ./findings { Finding }
import ./locate { Hit, Hits, Locator }
import ./scan { Shot }
import ./screen { Picks, Screen }
import ./section { Section }
import ./setup { Setup }
import ./tally { Plan, Tally, Totals }

pub type Inspection {
  setup: Setup,
  locator: Locator,
  screen: Screen = Screen(),
  picks: Picks = Picks {},
  coverage: Coverage,
  hits: Hits = Hits {},
  tally: Tally,
  shot_count: u32 = 0,
  sample_count: Int = 0,
  shots: ProofOnly<List<Shot>> = proof_only([]),
}
  tested claim @coverage.marks.size == @setup.circumference_mm
  tested claim @locator.probe.wall_um == @setup.wall_mm.units
  tested claim every cluster in @tally.clusters {
    0 <= cluster.depth.from and cluster.depth.to <= @setup.wall_mm.units
  }
  tested claim every cluster in @tally.clusters {
    if cluster.kind() is :flaw { @coverage.at(cluster.peak.around_um / 1000).has_flaw }
  }
  tested claim every shot in @shots {
    if shot.contact_percent < @setup.min_contact_percent {
      every mm in strip_start(@setup, shot)..strip_end(@setup, shot) {
        @coverage.at(mm).has_poor_contact
      }
    }
  }

// A finding's number is its position here, counting from 1.
pub data Results {
  shot_count: Int,
  sample_count: Int,
  findings: List<Finding>,
  section: Section,
  hits: List<(Hit, Size)>,
  stretches: List<Stretch>,
}

pub fn Inspection.new(setup: Setup, plan: Plan) -> Inspection {
  Inspection {
    setup,
    locator: Locator(setup),
    coverage: Coverage(setup),
    tally: Tally(setup, plan),
  }
}

// A shot with poor contact is located like any other, since a flaw that it shows is still there.
pub fn Inspection.add(edit self, shot: Shot, amplitudes: [u8]) {
  require amplitudes.size == 2 * Int(shot.sample_count)

  tested claim @shots == old @shots + [shot]

  @screen.pick(@locator.calibration, shot, @locator.probe.beam(shot), amplitudes, edit @picks)
  @locator.locate(@shot_count, shot, @picks, edit @hits)
  saw_weld = @locator.sees_weld(shot)
  saw_flaw = @tally.add(@hits)
  @coverage.record(@setup, shot, Outcome { saw_weld, saw_flaw })
  @shots = proof_only(@shots + [shot])
  @shot_count += 1
  @sample_count += shot.sample_count
}

pub fn Inspection.finish(take self) -> Results {
  // No part of a strip with poor contact is in a clear stretch.
  tested claim every shot in old @shots {
    if shot.contact_percent < (old @setup).min_contact_percent {
      every mm in strip_start(old @setup, shot)..strip_end(old @setup, shot) {
        not is_cleared(result.stretches, mm.floor_mod((old @setup).circumference_mm))
      }
    }
  }

  // Nor is the peak of any likely flaw.
  tested claim every finding in result.findings {
    if finding.kind() is :flaw {
      not is_cleared(result.stretches, finding.peak.around_um / 1000)
    }
  }

  Totals { findings: found, section, hits } = (take @tally).finish(@setup)
  Results {
    shot_count: @shot_count,
    sample_count: @sample_count,
    stretches: @coverage.stretches(@setup.one_side_is_enough),
    findings: found,
    section,
    hits,
  }
}

spec fn is_cleared(stretches: [Stretch], mm: Int) -> Bool {
  any stretch in stretches {
    stretch.from_mm <= mm < stretch.to_mm and stretch.status is :clear
  }
}

pub fn Results.is_clear(self) -> Bool { @stretches.all(stretch => stretch.status is :clear) }
