import sim
import ./fixtures { any_between, any_setup, any_shot, example_json, example_setup, example_shot }
import ./plain
import ./scan { Shot }
import ./setup { Mm, ReportingLevel }

fn limits_of(setup: Setup, shot: Shot) -> List<u16> {
  var limits = List.filled(shot.sample_count, u16(0))
  Level(setup).set_limits(shot.start_ps, shot.interval_ps, 0, edit limits)
  limits
}

test "the quiet limit is the last amplitude that isn't above the level" (is_extreme: Bool) {
  level = ReportingLevel.units(any_between(1, if is_extreme { 100_000 } else { 1000 }))
  drawn = any_setup(is_extreme)
  reference_curve = drawn.reference_curve.map(point => {
    ReferencePoint { ..point, amplitude: min(point.amplitude, 65_534_000 / level.units) }
  })

  setup = Setup { ..drawn, reference_curve, reporting_level_percent: level }
  shot = any_shot(is_extreme, max_samples: 100)
  for sample, limit in limits_of(setup, shot) {
    expect not plain.is_above_level(setup, shot, sample, limit)
    expect plain.is_above_level(setup, shot, sample, limit + 1)
  }
}

// This is about the harm: an echo that's off the scale mustn't be too weak to report.
test "in any setup that's accepted, the loudest sample is above the level" (is_at_limit: Bool) {
  (near, far) = (any_between(1, 65_535), any_between(1, 65_535))
  highest = min(65_535_000 / max(near, far), 99_999)
  level =
    ReportingLevel.units(if is_at_limit { highest + Sim.below(2) } else { any_between(1, 100_000) })
  source = example_json
    .replace(`level_percent": 50`, "level_percent\": {level}")
    .replace(`10, "amplitude": 16000`, "10, \"amplitude\": {near}")
    .replace(`120, "amplitude": 2500`, "120, \"amplitude\": {far}")
  accepted = setup.parse(source) catch _ {
    expect F64(level) / 100.0 * F64(max(max(near, far), 8000)) > 65_534.0
    return
  }

  // Each shot has a sample within a picosecond of the path, on either side.
  for path_um in [0, 40_000, 120_000, any_between(0, 130_000)] {
    start_ps = example_shot().start_ps + path_um * 2_000_000 / 3240
    shot = Shot { ..example_shot(), start_ps, interval_ps: 1, sample_count: 2 }
    expect limits_of(accepted, shot).all(limit => limit < u16.max_value())
  }
}

// At 3,200.8 m/s, which an F64 can't hold, each sample is 4,001 µm farther than the last.
test "a tie isn't above the level, even at the foot of the steepest curve" {
  (sample, cliff_um) = (each(1..40), each(-1, 1))
  points = [(4001 * sample, 2), (4001 * sample + cliff_um, 65_535)].sorted()
  reference_curve =
    points.map(((um, amplitude)) => ReferencePoint { path_mm: Mm.units(um), amplitude })
  setup = Setup { ..example_setup(), velocity_m_s: 3200.8, reference_curve }
  shot = Shot { ..example_shot(), interval_ps: 2_500_000, sample_count: 40 }
  expect limits_of(setup, shot)[sample] == 1
}
