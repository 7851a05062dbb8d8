import sim
import ./fixtures { any_between, any_setup, any_shot, example_shot, spread_setup }
import ./plain { Heard }
import ./scan { Facing }
import ./setup { Mm }

fn ray_of(it: Heard) -> Ray { Ray(it.shot, F32(1000.0 * it.path), F32(it.strength)) }

// Returns the echo of a probe that sees the end of the bead's path this far off its axis. Its path
// is `extra_mm` longer than the way there.
fn echo_of(setup: Setup, bead: Heard, off_deg: F64, extra_mm: F64, strength: F64) -> Heard {
  (axis, seen) = (setup.beam_angle_deg.to_radians(), (setup.beam_angle_deg + off_deg).to_radians())
  down = bead.path * axis.cos()
  back_um =
    (1000.0 * down * (seen.tan() - axis.tan())).round().to_int_clamped(-4_000_000, 4_000_000)
  probe_um = (bead.shot.probe_um - back_um * bead.shot.facing.sign).clamp(-2_000_000, 2_000_000)
  path = (down / seen.cos() + extra_mm).clamp(0.001, 17_500.0)
  Heard { shot: Shot { ..bead.shot, probe_um }, path, strength }
}

// The beam spreads by 3°, and the tolerance is 1 mm.
fn is_explained(facing: Facing, off_deg: F64, extra_mm: F64, strength: F64, bead: F64) -> Bool {
  source = Heard { shot: Shot { ..example_shot(), facing }, path: 41.0, strength: bead }
  echo = echo_of(spread_setup(), source, off_deg, extra_mm, strength)
  Cone(spread_setup(), 3.0).explains(ray_of(source), ray_of(echo))
}

test "an echo has to be weaker within the spread, and under half within twice that" {
  (facing, side) = (each(Facing.all), each(-1.0, 1.0))
  expect is_explained(facing, side * 2.98, 0.0, 79.9, bead: 80.0)
  expect not is_explained(facing, side * 2.98, 0.0, 80.0, bead: 80.0)
  expect not is_explained(facing, side * 3.02, 0.0, 40.0, bead: 80.0)
  expect is_explained(facing, side * 5.98, 0.0, 39.9, bead: 80.0)
  expect not is_explained(facing, side * 6.02, 0.0, 1.0, bead: 80.0)
}

test "an echo's path has to be within the tolerance of the way to the bead" {
  (facing, side, off_deg) = (each(Facing.all), each(-1.0, 1.0), each(-5.0, 0.0, 5.0))
  expect is_explained(facing, off_deg, side * 0.98, 30.0, bead: 80.0)
  expect not is_explained(facing, off_deg, side * 1.02, 30.0, bead: 80.0)
}

test "an echo that's as strong as the reference isn't explained, however strong the bead is" {
  expect is_explained(:left, 0.0, 0.0, 99.9, bead: 900.0)
  expect not is_explained(:left, 0.0, 0.0, 100.0, bead: 900.0)
}

test "shots may be half a beam's width apart, even across the datum" {
  cone = Cone(Setup { ..spread_setup(), beam_width_mm: 4.001 }, 3.0)
  (a, b) = each((u32(5000), u32(7000)), (u32(999_000), u32(1000)))
  expect cone.is_beside(a, b) and cone.is_beside(b, a)
  expect not cone.is_beside(a, b + 1) and not cone.is_beside(b + 1, a)
}

// This is often just over a limit's allowance away from it.
fn any_near(limits: [F64]) -> F64 {
  sim.one_of([-1.0, 1.0]) * (sim.one_of(limits) + sim.one_of([-0.3, -0.011, 0.0, 0.011, 0.3]))
}

test "the rule is the plain version's" (is_extreme: Bool) {
  degrees: SpreadAngle = F64(any_between(1, 1000)) / 100.0
  setup = Setup {
    ..any_setup(is_extreme),
    circumference_mm: any_between(1, 12),
    beam_width_mm: Mm.units(any_between(1000, 8000)),
    beam_spread_deg: degrees,
  }

  cone = Cone(setup, degrees)
  for _ in 0..20 {
    bead = Heard {
      shot: Shot { ..any_shot(is_extreme, 1), around_um: any_between(0, setup.lap_um() - 1) },
      path: F64(any_between(500, if is_extreme { 17_500_000 } else { 150_000 })) / 1000.0,
      strength: F64(any_between(1, 250)),
    }

    strength = sim.one_of([bead.strength, bead.strength / 2.0, 100.0]) + any_near([0.0])
    off_deg = any_near([0.0, degrees, 2.0 * degrees])
    var echo = echo_of(setup, bead, off_deg, any_near([0.0, F64(setup.tolerance_mm)]), strength)
    echo.shot.around_um = any_between(0, setup.lap_um() - 1)
    if cone.explains(ray_of(bead), ray_of(echo)) {
      expect plain.explains(setup, bead, echo, slack: 1.0)
    } else {
      expect not plain.explains(setup, bead, echo, slack: -1.0)
    }
  }
}
