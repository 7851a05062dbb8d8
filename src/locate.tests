import sim
import ./fixtures { amplitude_bytes, any_between, any_setup, any_shot, example_setup, example_shot }
import ./model
import ./plain
import ./scan { Facing }
import ./screen { Screen }
import ./setup { Microseconds, Mm, ReferencePoint, ReportingLevel }

fn hits_of(setup: Setup, shot: Shot, amplitudes: [u16]) -> List<Hit> {
  var hits = Hits {}
  sized = Shot { ..shot, sample_count: u16(amplitudes.size) }
  locator = Locator(setup)
  var screen = Screen(), picks = Picks {}
  screen.pick(locator.level, sized, amplitude_bytes(amplitudes), edit picks)
  locator.locate(7, sized, picks, edit hits)
  List.filled_by(hits.count, i => hits.at(i))
}

fn sees_weld(setup: Setup, shot: Shot) -> Bool { Locator(setup).sees_weld(shot) }

// Sample 250 has a path of 20.25 mm, where the reference is 13,266.67.
test "a hit, worked by hand" {
  var amplitudes = List.filled(300, u16(100))
  amplitudes[250] = 9950
  [hit] = hits_of(example_setup(), Shot { ..example_shot(), around_um: 5 }, amplitudes)
    else panic("expected one hit")
  expect hit.strength.is_near(75.0, 0.001)
  expect hit == Hit {
    ..hit,
    shot: 7,
    sample: 250,
    zone: :parent,
    kind: :flaw,
    around_um: 5,
    depth_um: 10_125,
    offset_um: -12_463,
  }
}

test "a sample exactly at the reporting level isn't above it" {
  hits = hits_of(example_setup(), example_shot(), [8000, 8001, 7999])
  expect hits.map(hit => hit.sample) == [1]
}

// Draws a setup and a shot for which the level is often a whole amplitude, where the curve slopes.
fn any_tied_shot() -> (Setup, Shot) {
  // A tick is the shortest time whose path is a whole number of micrometers.
  tenths = sim.one_of([20_000, 32_400, 100 * any_between(100, 700), any_between(10_000, 70_000)])
  (tick_ps, tick_um) = (20_000_000 / tenths.gcd(20_000_000), tenths / tenths.gcd(20_000_000))
  ticks = any_between(1, 40)
  first_tick = any_between(0, min(3_000_000_000 / tick_ps, 10_000_000 / tick_um) - ticks)

  // At each tick, the reference is a multiple of `unit`.
  level = sim.one_of([500, any_between(1, 2000)])
  unit = 1000 / level.gcd(1000)
  most = min(65_535, 65_534_000 / level) / unit
  near = any_between(1, most)
  far = near + (any_between(1, most) - near) / ticks * ticks
  setup = Setup {
    ..example_setup(),
    velocity_m_s: F64(tenths) / 10.0,
    wedge_delay_us: Microseconds.units(any_between(0, 1_000_000)),
    reporting_level_percent: ReportingLevel.units(level),
    reference_curve: [(first_tick, near), (first_tick + ticks, far)].map(((tick, units)) => {
      ReferencePoint { path_mm: Mm.units(tick * tick_um), amplitude: units * unit }
    }),
  }

  // A scan gives the start in whole nanoseconds.
  start_tick = first_tick - first_tick % (1000 / tick_ps.gcd(1000))
  per_tick = tick_ps.gcd(sim.one_of([1, 2, 5]))
  shot = Shot {
    ..example_shot(),
    start_ps: 1000 * setup.wedge_delay_us.units + start_tick * tick_ps,
    interval_ps: tick_ps / per_tick,
    sample_count: u16((first_tick - start_tick + ticks + 2) * per_tick),
  }

  (setup, shot)
}

test "no sample at the level is a hit, and each that's a unit higher is" (_run: u8) {
  (setup, shot) = any_tied_shot()
  limits = List.filled_by(shot.sample_count, sample => {
    (numerator, denominator) = plain.level(setup, shot, sample)
    u16(numerator / denominator)
  })

  expect hits_of(setup, shot, limits).map(hit => hit.sample) == []
  expect hits_of(setup, shot, limits.map(limit => limit + 1)).size == limits.size
}

test "every sample is kept once, however the shot divides into rows" {
  count = each(0, 1, 15, 16, 17, 31, 32, 33, 63, 64, 65, 65_535)
  hits = hits_of(example_setup(), example_shot(), List.filled(count, u16(65_535)))
  expect hits.map(hit => Int(hit.sample)) == List.filled_by(count, i => i)
}

// At this shot's pace, the earlier one's last samples would be 450 km away.
test "what's left in the lists from a longer shot isn't located" {
  shot = Shot { ..example_shot(), interval_ps: u32.max_value(), start_ps: 0, sample_count: 1 }
  var picks = Picks {
    count: 1,
    samples: List.filled(20, 65_534),
    amplitudes: List.filled(20, 9000),
  }

  picks.samples[0] = 0
  var hits = Hits {}
  Locator(example_setup()).locate(7, shot, picks, edit hits)
  expect [hits.at(0)] == model.shot_hits(example_setup(), 7, shot, [9000])
}

// The example's beam reaches the fusion face's zone after 29.6 mm of path, so at sample 366.
test "a shot only looks at the weld if a calibrated sample comes from it" {
  setup = example_setup()
  expect sees_weld(setup, example_shot())
  expect not sees_weld(setup, Shot { ..example_shot(), facing: :left })
  expect not sees_weld(setup, Shot { ..example_shot(), sample_count: 0 })
  expect not sees_weld(setup, Shot { ..example_shot(), sample_count: 366 })
  expect sees_weld(setup, Shot { ..example_shot(), sample_count: 367 })
  expect not sees_weld(setup, Shot { ..example_shot(), start_ps: 60_000_000 })

  far = Shot { ..example_shot(), sample_count: 3000 }
  expect sees_weld(setup, Shot { ..far, probe_um: -100_000 })
  expect not sees_weld(setup, Shot { ..far, probe_um: -120_000 })
}

test "a probe on the weld only looks across it from before the centerline" {
  facing = each(Facing.all)
  shots = [-1, 0, 1].map(um => Shot { ..example_shot(), facing, probe_um: um * facing.sign })
  expect shots.map(shot => sees_weld(example_setup(), shot)) == [true, false, false]
}

// Its last sample is 1.7 mm from check point 3, but 1.1 mm outside the face.
test "a shot that stops short of the weld sweeps no check point, however near it comes" {
  shot = Shot { ..example_shot(), sample_count: 365 }
  locator = Locator(example_setup())
  expect locator.targets.near(locator.probe.beam(shot), shot.sample_count) == 1 << 3
  expect locator.points_swept(shot) == 0
  expect locator.points_swept(Shot { ..shot, sample_count: 367 }) == 1 << 3
}

test "the hits are the plain version's" (is_extreme: Bool) {
  setup = any_setup(is_extreme)
  shot = any_shot(is_extreme, max_samples: 70)
  amplitudes = List.filled_by(shot.sample_count, _ => u16(any_between(0, 65_535)))
  hits = hits_of(setup, shot, amplitudes)
  level = F64(setup.reporting_level_percent)

  for sample, amplitude in amplitudes {
    path = plain.path_mm(setup, shot, sample)
    found = hits.filter(hit => hit.sample == sample)
    (weakest, strongest) = plain.nearby_strengths(setup, path, amplitude)
    if weakest > level { expect found.size == 1 }
    if strongest <= level { expect found.is_empty() }

    point = plain.point(setup, shot, path)
    for hit in found {
      expect hit.depth_um <= setup.wall_mm.units
      expect (F64(hit.depth_um) / 1000.0).is_near(point.depth_mm, 0.01)
      expect (F64(hit.offset_um) / 1000.0).is_near(point.offset_mm, 0.01)
      expect weakest <= F64(hit.strength) <= strongest
      expect plain.nearby_zones(setup, shot, sample).has(hit.zone)
    }
  }
}

test "the hits are exactly those that locating every sample gives" (is_extreme: Bool) {
  setup = any_setup(is_extreme)
  shot = any_shot(is_extreme, max_samples: 200)
  amplitudes = List.filled_by(shot.sample_count, _ => u16(any_between(0, 65_535)))
  expect hits_of(setup, shot, amplitudes) == model.shot_hits(setup, 7, shot, amplitudes)
}

test "a shot looks at the weld exactly if trying every sample says so" (is_extreme: Bool) {
  setup = any_setup(is_extreme)
  for _ in 0..5 {
    shot = any_shot(is_extreme, max_samples: 200)
    expect sees_weld(setup, shot) == model.sees_weld(setup, shot)
  }
}
