import ./fixtures { any_between, any_setup, any_shot, example_setup, example_shot }
import ./plain
import ./setup { OutlinePoint }

// Returns a sample's depth and offset in millimeters.
fn position(setup: Setup, shot: Shot, sample: Int) -> (F64, F64) {
  lane = sample % lanes
  var samples = [u16(0); lanes]
  samples[lane] = u16(sample)
  row = Probe(setup).beam(shot).fold(samples)
  (F64(row.depth_um[lane]) / 1000.0, F64(row.offset_um[lane]) / 1000.0)
}

fn is_near(a: (F64, F64), b: (F64, F64)) -> Bool {
  (a.0 - b.0).abs() <= 0.01 and (a.1 - b.1).abs() <= 0.01
}

// At 60°, the beam drops half as far as it travels, and crosses the 20 mm wall in 34.64 mm of pipe.
test "positions on each leg, worked by hand" {
  setup = Setup { ..example_setup(), velocity_m_s: 2000.0 }
  shot = Shot { ..example_shot(), interval_ps: 1_000_000 }  // Each sample is 1 mm farther.
  expect is_near(position(setup, shot, 0), (0.0, -30.0))
  expect is_near(position(setup, shot, 20), (10.0, -12.679))
  expect is_near(position(setup, shot, 40), (20.0, 4.641))
  expect is_near(position(setup, shot, 50), (15.0, 13.301))
  expect is_near(position(setup, shot, 80), (0.0, 39.282))
  expect is_near(position(setup, shot, 90), (5.0, 47.942))
  expect is_near(position(setup, Shot { ..shot, facing: :left }, 50), (15.0, -73.301))
}

test "a sample from inside the wedge is placed where the beam enters" {
  expect position(example_setup(), Shot { ..example_shot(), start_ps: 0 }, 37) == (0.0, -30.0)
}

test "the last sample of the longest shot, after 17,000 bounces" {
  setup = Setup {
    ..example_setup(),
    wall_mm: 1,
    outline: [
      OutlinePoint { depth_mm: 0, left_mm: -1, right_mm: 1 },
      OutlinePoint { depth_mm: 1, left_mm: 0, right_mm: 0 },
    ],
    cap: none,
    root: none,
    beam_angle_deg: 10.0,
    velocity_m_s: 7000.0,
  }

  shot = Shot { ..example_shot(), start_ps: 0, interval_ps: 76_295, sample_count: 65_535 }
  point = plain.point(setup, shot, plain.path_mm(setup, shot, 65_534))
  expect point.bounces > 17_000
  expect is_near(position(setup, shot, 65_534), (point.depth_mm, point.offset_mm))
}

test "positions are in the wall, and within 0.01 mm of the plain version's" (is_extreme: Bool) {
  setup = any_setup(is_extreme)
  shot = any_shot(is_extreme, max_samples: 65_535)
  for _ in 0..20 {
    sample = any_between(0, shot.sample_count - 1)
    (depth, offset) = position(setup, shot, sample)
    point = plain.point(setup, shot, plain.path_mm(setup, shot, sample))
    expect 0.0 <= depth <= F64(setup.wall_mm)
    expect is_near((depth, offset), (point.depth_mm, point.offset_mm))
  }
}
