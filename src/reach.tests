import sim
import ./beam { Probe }
import ./fixtures { any_between, any_setup, any_shot, example_setup, example_shot }
import ./plain
import ./scan { Shot }
import ./setup { Mm, ReferencePoint }

fn numbers_near(setup: Setup, shot: Shot) -> List<Int> {
  found = Targets(setup).near(Probe(setup).beam(shot), shot.sample_count)
  List.filled_by(64, number => number).filter(number => (found >> number) & 1 == 1)
}

// The beam passes 1.0, 1.3 and 0.2 mm from these points, and over 3 mm from the others.
test "the points that the example's shot is near, worked by hand" {
  expect numbers_near(example_setup(), example_shot()) == [3, 4, 9]
  expect numbers_near(example_setup(), Shot { ..example_shot(), sample_count: 0 }) == []
}

fn calibrated_to(setup: Setup, path_um: Int) -> Setup {
  reference_curve = [0, path_um].map(it => ReferencePoint { path_mm: Mm.units(it), amplitude: 9 })
  Setup { ..setup, reference_curve }
}

// The beam is aimed straight at point 0, which is 4 mm along it.
test "a sample has to be within half a beam's width, and on the reference curve" {
  shot = Shot { ..example_shot(), probe_um: -14_297, interval_ps: 1000 }
  expect numbers_near(example_setup(), Shot { ..shot, sample_count: 1228 }) == []
  expect numbers_near(example_setup(), Shot { ..shot, sample_count: 1243 }) == [0]
  expect numbers_near(calibrated_to(example_setup(), 1989), shot) == []
  expect numbers_near(calibrated_to(example_setup(), 2011), shot) == [0]
}

// With a 6 mm beam, point 0 is 2.5 mm under the probe.
test "a sample from inside the wedge is near nothing" {
  setup = Setup { ..example_setup(), beam_width_mm: 6 }
  shot = Shot { ..example_shot(), probe_um: -10_542, start_ps: 0, interval_ps: 1_010_000 }
  expect numbers_near(setup, Shot { ..shot, sample_count: 5 }) == []
  expect numbers_near(setup, Shot { ..shot, sample_count: 6 }) == [0]
}

fn expect_plain_points(setup: Setup, shot: Shot) {
  found = numbers_near(setup, shot)
  (surely, maybe) = (plain.near_points(setup, shot, -0.01), plain.near_points(setup, shot, 0.01))
  expect found.all(number => maybe.get(number) == true)
  for number, is_near in surely {
    if is_near { expect found.has(number) }
  }
}

fn any_beam_setup(is_extreme: Bool) -> Setup {
  width_um = any_between(1000, if is_extreme { 100_000 } else { 9000 })
  Setup { ..any_setup(is_extreme), beam_width_mm: Mm.units(width_um) }
}

test "the points are those that trying every sample gives" (is_extreme: Bool) {
  expect_plain_points(any_beam_setup(is_extreme), any_shot(is_extreme, max_samples: 100))
}

// Few shots would come near a point by chance, so this one is moved until one of its samples is
// just inside or outside a point's reach. The reference curve may end at that sample too.
test "a sample at the edge of a point's reach is found, after any bounces" (is_extreme: Bool) {
  var setup = any_beam_setup(is_extreme), shot = any_shot(is_extreme, max_samples: 100)
  (depth, offset) = sim.one_of(plain.check_points(setup))
  distance = F64(setup.beam_width_mm) / 2.0 + sim.one_of([-0.012, 0.012])
  paths = List
    .filled_by(shot.sample_count, sample => plain.path_mm(setup, shot, sample))
    .filter(
      path => path < 9999.0 and (plain.point(setup, shot, path).depth_mm - depth).abs() < distance
    )
  if paths.is_empty() { return }

  path = sim.one_of(paths)
  at = plain.point(setup, shot, path)
  across = sim.one_of([-1.0, 1.0]) * (distance.powi(2) - (at.depth_mm - depth).powi(2)).sqrt()
  moved_um = (1000.0 * (offset + across - at.offset_mm)).round().to_int() else panic("it's finite")
  shot.probe_um = (shot.probe_um + moved_um).clamp(-2_000_000, 2_000_000)
  last_path_um = (1000.0 * path).to_int_clamped(1, 9_999_000) + 12
  setup = calibrated_to(setup, sim.one_of([last_path_um, 10_000_000]))
  expect_plain_points(setup, shot)
}
