// Finds the check points that a shot has a sample near. Along one leg of its zigzag the beam is
// straight, so only the leg's nearest sample to each point has to be tried.
import masks
import ./beam { Beam, lanes }
import ./check_points { CheckPoint }
import ./setup { Setup }

// Has the bit of each check point's number.
pub type PointSet = u64

// The check points, and what it takes to be near one.
pub type Targets {
  pub readonly points: List<CheckPoint>,
  // The points again, for vector code. Any lanes after the last point are unused.
  rows: List<Row>,
  radius_um: F32,
  // The reference curve's end. Beyond it, the correction is too small by an unknown amount.
  pub readonly last_path_um: F32,
  // No sample beyond these offsets is near a point.
  leftmost_um: F32,
  rightmost_um: F32,
}
  claim @points.size <= 33 and @rows.size == @points.size.ceil_div(lanes)
  claim every number, point in @points { @rows[number / lanes].has(number % lanes, point) }

data Row { depths_um: [F32; lanes] = [0.0; lanes], offsets_um: [F32; lanes] = [0.0; lanes] }

spec fn Row.has(self, lane: Int, point: CheckPoint) -> Bool {
  identical(@depths_um[lane], F32(point.depth_um))
    and identical(@offsets_um[lane], F32(point.offset_um))
}

pub fn Targets.new(setup: Setup) -> Targets {
  claim result.is_of(setup)

  points = check_points.all(setup)
  var rows = List.filled(points.size.ceil_div(lanes), Row {})
  var leftmost_um = Int.max_value(), rightmost_um = Int.min_value()
  for number, point in points {
    edit row = rows[number / lanes]
    row.depths_um[number % lanes] = F32(point.depth_um)
    row.offsets_um[number % lanes] = F32(point.offset_um)
    leftmost_um = min(leftmost_um, point.offset_um)
    rightmost_um = max(rightmost_um, point.offset_um)
  }

  width_um = setup.beam_width_mm.units
  Targets {
    points,
    rows,
    radius_um: F32(width_um) / 2.0,
    last_path_um: F32(setup.reference_curve[setup.reference_curve.size - 1].path_mm.units),
    leftmost_um: F32(leftmost_um - width_um),
    rightmost_um: F32(rightmost_um + width_um),
  }
}

pub spec fn Targets.is_of(self, setup: Setup) -> Bool {
  curve = setup.reference_curve
  @points.size == check_points.count(setup)
    and @points.last() is some(root)
    and root.is_at_root(setup)
    and identical(@radius_um, F32(setup.beam_width_mm.units) / 2.0)
    and identical(@last_path_um, F32(curve[curve.size - 1].path_mm.units))
}

// The sample is after the wedge delay, on the reference curve, and within half a beam's width of
// the point that has this number.
pub spec fn Targets.is_near(self, sound: Beam, sample: u16, number: Int) -> Bool {
  point = @points.get(number) else return false
  path_um = sound.path_um(sample)
  down_um = F32(i32.wrap(sound.depth_um(sample))) - F32(point.depth_um)
  across_um = sound.offset_um(path_um) - F32(point.offset_um)
  0.0 < path_um <= @last_path_um
    and down_um * down_um + across_um * across_um <= @radius_um * @radius_um
}

pub spec fn Targets.are_near(self, sound: Beam, sample_count: u16, points: PointSet) -> Bool {
  every number in 0..64 {
    if has_bit(points, number) {
      any sample: u16 { sample < sample_count and @is_near(sound, sample, number) }
    }
  }
}

pub simd fn Targets.near(self, sound: Beam, sample_count: u16) -> PointSet {
  claim @are_near(sound, sample_count, result)

  if sample_count == 0 { return 0 }

  left = u16(sound.sample_near(@leftmost_um, sample_count))
  right = u16(sound.sample_near(@rightmost_um, sample_count))
  end = sound.samples_up_to(@last_path_um, max(left, right) + 1)
  var first = max(min(left, right), sound.samples_up_to(0.0, end)), found: PointSet = 0
  while first < end {
    leg = sound.leg_of(first)
    leg_end = max(sound.samples_up_to(leg.last_path_um, end), first + 1)
    for i, row in @rows {
      samples = sound.nearest_samples(leg, first, leg_end - 1, row.depths_um, row.offsets_um)
      found |= @near_in_row(i, sound, samples)
    }

    first = leg_end
  }

  found
}

// Tries one sample for each point of row number `i`.
inline fn Targets.near_in_row(self, i: Size, sound: Beam, samples: [u16; lanes]) -> PointSet {
  require i < @rows.size

  claim every number in 0..64 {
    if has_bit(result, number) { @is_near(sound, samples[number % lanes], number) }
  }

  row = @rows[i]
  at = sound.fold(samples)
  size = i32(@points.size - lanes * i)
  near = masks.bitmask_x16(k => {
    down_um = F32(i32.wrap(at.depth_um[k])) - row.depths_um[k]
    across_um = at.offset_um[k] - row.offsets_um[k]
    (down_um * down_um + across_um * across_um <= @radius_um * @radius_um)
      & (0.0 < at.path_um[k])
      & (at.path_um[k] <= @last_path_um)
      & (i32(k) < size)
  })

  u64(near) << (lanes * i)
}
