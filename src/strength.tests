import ./fixtures { any_between, any_setup, example_setup }
import ./plain
import ./setup { Mm, ReferencePoint }

fn strength_at(setup: Setup, path_um: Int, amplitude: u16) -> F32 {
  Calibration(setup).strengths([amplitude; lanes], [F32(path_um); lanes])[lanes - 1]
}

test "the same reflector has the same strength at any distance" {
  for (path_um, amplitude) in [(10_000, 8000), (40_000, 4000), (60_000, 3000), (120_000, 1250)] {
    expect strength_at(example_setup(), path_um, u16(amplitude)).is_near(50.0, 0.0001)
  }
}

test "the correction is level beyond the curve's ends" {
  expect strength_at(example_setup(), 0, 16_000) == 100.0
  expect strength_at(example_setup(), 17_000_000, 2500) == 100.0
}

// The worst case is a curve that falls from 65,535 to 1, where an F32 is out by about 0.01.
test "strengths match the plain version's" (is_extreme: Bool, amplitude: u16) {
  setup = any_setup(is_extreme)
  path_um = any_between(0, if is_extreme { 17_500_000 } else { 400_000 })
  expected = plain.strength(setup, F64(path_um) / 1000.0, amplitude)
  reference = 100.0 / plain.strength(setup, F64(path_um) / 1000.0, 1)
  error = F64(strength_at(setup, path_um, amplitude)) - expected
  expect error.abs() <= expected * (0.000_001 + 0.02 / reference)
}

// These are the curves that round worst.
test "a strength is exact at the far end of the steepest and the longest reference curves" {
  (near_um, far_um) = each((0, 1), (9_999_999, 10_000_000), (0, 10_000_000), (1, 9_999_998))
  (first, last) = each((65_535, 1), (1, 65_535))
  reference_curve: List<ReferencePoint> = [
    ReferencePoint { path_mm: Mm.units(near_um), amplitude: first },
    ReferencePoint { path_mm: Mm.units(far_um), amplitude: last },
  ]
  expect strength_at(Setup { ..example_setup(), reference_curve }, far_um, u16(last)) == 100.0
}
