import sim
import ./fixtures { any_between, any_setup, example_json, example_setup }
import ./plain
import ./setup { Mm, ReferencePoint, ReportingLevel }

fn strength_at(setup: Setup, path_um: Int, amplitude: u16) -> F32 {
  Calibration(setup).strengths([amplitude; lanes], [F32(path_um); lanes])[lanes - 1]
}

test "the same reflector has the same strength at any distance" {
  for (path_um, amplitude) in [(10_000, 8000), (40_000, 4000), (60_000, 3000), (120_000, 1250)] {
    expect strength_at(example_setup(), path_um, u16(amplitude)).is_near(50.0, 0.0001)
  }
}

test "the correction is level beyond the curve's ends" {
  expect strength_at(example_setup(), 0, 16_000) == 100.0
  expect strength_at(example_setup(), 17_000_000, 2500) == 100.0
}

// The worst case is a curve that falls from 65,535 to 1, where an F32 is out by about 0.01.
test "strengths match the plain version's" (is_extreme: Bool, amplitude: u16) {
  setup = any_setup(is_extreme)
  path_um = any_between(0, if is_extreme { 17_500_000 } else { 400_000 })
  expected = plain.strength(setup, F64(path_um) / 1000.0, amplitude)
  reference = 100.0 / plain.strength(setup, F64(path_um) / 1000.0, 1)
  error = F64(strength_at(setup, path_um, amplitude)) - expected
  expect error.abs() <= expected * (0.000_001 + 0.02 / reference)
}

test "the quiet limit is the last amplitude that isn't above the level" (is_extreme: Bool) {
  level = ReportingLevel.units(any_between(1, if is_extreme { 100_000 } else { 1000 }))
  drawn = any_setup(is_extreme)
  reference_curve = drawn.reference_curve.map(point => {
    ReferencePoint { ..point, amplitude: min(point.amplitude, 65_534_000 / level.units) }
  })

  setup = Setup { ..drawn, reference_curve, reporting_level_percent: level }
  calibration = Calibration(setup)
  for _ in 0..10 {
    path_um = any_between(0, if is_extreme { 17_500_000 } else { 400_000 })
    limit = calibration.quiet_limits([F32(path_um); lanes])[0]
    expect strength_at(setup, path_um, limit) <= calibration.reporting_level
    expect strength_at(setup, path_um, limit + 1) > calibration.reporting_level
  }
}

// This is about the harm: an echo that's off the scale mustn't be too weak to report.
test "in any setup that's accepted, the loudest sample is above the level" (is_at_limit: Bool) {
  (near, far) = (any_between(1, 65_535), any_between(1, 65_535))
  highest = min(65_535_000 / max(near, far), 99_999)
  level =
    ReportingLevel.units(if is_at_limit { highest + Sim.below(2) } else { any_between(1, 100_000) })
  source = example_json
    .replace(`level_percent": 50`, "level_percent\": {level}")
    .replace(`10, "amplitude": 16000`, "10, \"amplitude\": {near}")
    .replace(`120, "amplitude": 2500`, "120, \"amplitude\": {far}")
  accepted = setup.parse(source) catch _ {
    expect F64(level) / 100.0 * F64(max(max(near, far), 8000)) > 65_534.0
    return
  }

  for path_um in [0, 40_000, 120_000, any_between(0, 130_000)] {
    expect strength_at(accepted, path_um, u16.max_value()) > Calibration(accepted).reporting_level
  }
}

// Calibration checks its curve as it's made, and these are the curves that round worst.
test "the steepest and the longest reference curves are accepted" {
  (near_um, far_um) = each((0, 1), (9_999_999, 10_000_000), (0, 10_000_000), (1, 9_999_998))
  (first, last) = each((65_535, 1), (1, 65_535))
  reference_curve: List<ReferencePoint> = [
    ReferencePoint { path_mm: Mm.units(near_um), amplitude: first },
    ReferencePoint { path_mm: Mm.units(far_um), amplitude: last },
  ]
  expect strength_at(Setup { ..example_setup(), reference_curve }, far_um, u16(last)) == 100.0
}
