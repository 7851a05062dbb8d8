// The plain version, which the vector code is tested against. It works on one sample at a time, in
// millimeters and F64, and calls none of the program's code.
import ./scan { Shot }
import ./setup { Bead, Setup }
import ./zones { Zone }

pub data Point { depth_mm: F64, offset_mm: F64, bounces: Int }

// This is negative while the sound is still in the wedge.
pub fn path_mm(setup: Setup, shot: Shot, sample: Int) -> F64 {
  time_us = F64(shot.start_ps + sample * shot.interval_ps) / 1e6 - F64(setup.wedge_delay_us)
  time_us * (setup.velocity_m_s / 1000.0) / 2.0
}

pub fn point(setup: Setup, shot: Shot, path: F64) -> Point {
  in_steel = max(path, 0.0)
  angle = setup.beam_angle_deg.to_radians()
  wall = F64(setup.wall_mm)
  down = in_steel * angle.cos()
  bounces = (down / wall).floor().to_int() else panic("the path is finite")
  last_leg = down - F64(bounces) * wall
  across = if shot.facing is :right { in_steel * angle.sin() } else { -in_steel * angle.sin() }
  Point {
    depth_mm: if bounces % 2 == 0 { last_leg } else { wall - last_leg },
    offset_mm: F64(shot.probe_um) / 1000.0 + across,
    bounces,
  }
}

fn interpolate(points: [(F64, F64)], x: F64) -> F64 {
  if x <= points[0].0 { return points[0].1 }
  for i in 1..points.size {
    (x0, y0) = points[i - 1]
    (x1, y1) = points[i]
    if x <= x1 { return y0 + (y1 - y0) * (x - x0) / (x1 - x0) }
  }

  points[points.size - 1].1
}

pub fn strength(setup: Setup, path: F64, amplitude: u16) -> F64 {
  curve = setup.reference_curve.map(point => (F64(point.path_mm), F64(point.amplitude)))
  100.0 * F64(amplitude) / interpolate(curve, path)
}

// Returns the reporting level's exact amplitude at a sample, as a numerator and a denominator. The
// velocity can have one decimal place. Lengths are in units of 0.05 picometers.
pub fn level(setup: Setup, shot: Shot, sample: Int) -> (i128, i128) {
  tenths = (10.0 * setup.velocity_m_s).round().to_int() else panic("it's finite")
  time_ps = shot.start_ps + sample * shot.interval_ps - 1000 * setup.wedge_delay_us.units
  curve =
    setup.reference_curve.map(point => (20_000_000 * point.path_mm.units, Int(point.amplitude)))
  x = (time_ps * tenths).clamp(curve[0].0, curve[curve.size - 1].0)
  next = max(curve.count(point => point.0 < x), 1)
  ((x0, y0), (x1, y1)) = (curve[next - 1], curve[next])
  weighted = i128(y0) * i128(x1 - x) + i128(y1) * i128(x - x0)
  (i128(setup.reporting_level_percent.units) * weighted, 1000 * i128(x1 - x0))
}

// It has to be above by more than a billionth of the level.
pub fn is_above_level(setup: Setup, shot: Shot, sample: Int, amplitude: u16) -> Bool {
  (numerator, denominator) = level(setup, shot, sample)
  i128(amplitude) * denominator * 1_000_000_000 > numerator * 1_000_000_001
}

pub fn zone(setup: Setup, shot: Shot, path: F64, at: Point) -> Zone {
  if path <= 0.0 { return :wedge }

  wall = F64(setup.wall_mm)
  is_rising = at.bounces % 2 == 1
  past_root = if is_rising { wall - at.depth_mm } else { at.depth_mm - wall }
  past_cap = if is_rising { -at.depth_mm } else { at.depth_mm }
  if is_in_bead(setup, shot, setup.root, past_root, at) { return :root_bead }
  if at.bounces > 0 and is_in_bead(setup, shot, setup.cap, past_cap, at) { return :cap_bead }

  left = interpolate(setup.outline.map(p => (F64(p.depth_mm), F64(p.left_mm))), at.depth_mm)
  right = interpolate(setup.outline.map(p => (F64(p.depth_mm), F64(p.right_mm))), at.depth_mm)
  tolerance = F64(setup.tolerance_mm)
  heated = F64(setup.heat_affected_mm)
  x = at.offset_mm
  if (x - left).abs() <= tolerance or (x - right).abs() <= tolerance { return :fusion_face }
  if left < x < right { return :weld_body }
  if left - heated <= x <= right + heated { :heat_affected } else { :parent }
}

// `past_surface` is how far the beam would be beyond the bead's surface if it hadn't bounced.
fn is_in_bead(setup: Setup, shot: Shot, maybe: Bead?, past_surface: F64, at: Point) -> Bool {
  bead = maybe else return false
  tolerance = F64(setup.tolerance_mm)
  middle = (F64(bead.left_mm) + F64(bead.right_mm)) / 2.0
  half_width = (F64(bead.right_mm) - F64(bead.left_mm)) / 2.0
  past_middle = if shot.facing is :right { at.offset_mm - middle } else { middle - at.offset_mm }
  meets_surface = past_middle - past_surface * setup.beam_angle_deg.to_radians().tan()
  bead.height_mm > 0
    and meets_surface > -half_width - tolerance
    and -tolerance <= past_surface <= F64(bead.height_mm) + tolerance
    and tolerance < past_middle < half_width + tolerance
}

// The zones that a sample may be in, if its path or offset is out by 0.01 mm, and its depth is a
// neighboring whole micrometer. Beside a face that's almost flat, each of those is in another zone.
pub fn nearby_zones(setup: Setup, shot: Shot, sample: Int) -> List<Zone> {
  var found = List<Zone>()
  for along in [0.0, -0.01, 0.01] {
    path = path_mm(setup, shot, sample) + along
    at = point(setup, shot, path)
    nearest_um = (1000.0 * at.depth_mm).round()
    for depth_um in [nearest_um, nearest_um - 1.0, nearest_um + 1.0] {
      for across in [0.0, -0.01, 0.01] {
        moved = Point { ..at, depth_mm: depth_um / 1000.0, offset_mm: at.offset_mm + across }
        found.push_unique(zone(setup, shot, path, moved))
      }
    }
  }

  found
}

// The least and greatest strengths that a sample may have, if its path is out by 0.01 mm and the
// arithmetic by a part in 100,000.
pub fn nearby_strengths(setup: Setup, path: F64, amplitude: u16) -> (F64, F64) {
  corners = setup.reference_curve.map(point => F64(point.path_mm))
  paths = corners.filter(corner => (corner - path).abs() < 0.01) + [path - 0.01, path + 0.01]
  var weakest = F64.infinity(), strongest = 0.0
  for each_path in paths {
    weakest = min(weakest, strength(setup, each_path, amplitude))
    strongest = max(strongest, strength(setup, each_path, amplitude))
  }

  (weakest * 0.999_99, strongest * 1.000_01)
}

// Returns each one's depth and offset, down the left face, down the right, and then the root's.
pub fn check_points(setup: Setup) -> List<(F64, F64)> {
  var layers = 1
  while layers < 16 and layers * setup.beam_width_mm.units < setup.wall_mm.units { layers += 1 }

  left = setup.outline.map(p => (F64(p.depth_mm), F64(p.left_mm)))
  right = setup.outline.map(p => (F64(p.depth_mm), F64(p.right_mm)))
  depths = List.filled_by(layers, layer => (F64(layer) + 0.5) * F64(setup.wall_mm) / F64(layers))
  wall = F64(setup.wall_mm)
  root = (wall, (interpolate(left, wall) + interpolate(right, wall)) / 2.0)
  [left, right].flat_map(face => depths.map(depth => (depth, interpolate(face, depth)))) + [root]
}

// Returns whether the shot has a sample near each check point, if each limit is `slack_mm` looser.
pub fn near_points(setup: Setup, shot: Shot, slack_mm: F64) -> List<Bool> {
  last_path = F64(setup.reference_curve[setup.reference_curve.size - 1].path_mm)
  radius = F64(setup.beam_width_mm) / 2.0 + slack_mm
  samples = List
    .filled_by(shot.sample_count, sample => path_mm(setup, shot, sample))
    .filter(path => -slack_mm < path <= last_path + slack_mm)
    .map(path => point(setup, shot, path))
  check_points(setup).map(((depth, offset)) => {
    samples.any(at => (at.depth_mm - depth).hypot(at.offset_mm - offset) <= radius)
  })
}

// A sample, with its path in millimeters.
pub data Heard { shot: Shot, path: F64, strength: F64 }

// The rule for beam spread. With a `slack` of 1, each limit is as much looser as it's allowed to
// be, and with -1, as much tighter.
pub fn explains(setup: Setup, bead: Heard, echo: Heard, slack: F64) -> Bool {
  spread = setup.spread_deg() else return false
  (a, b) = (bead.shot, echo.shot)
  if min(a.contact_percent, b.contact_percent) < setup.min_contact_percent { return false }
  if a.facing != b.facing { return false }

  lap = 1000 * setup.circumference_mm
  apart =
    min((a.around_um - b.around_um).floor_mod(lap), (b.around_um - a.around_um).floor_mod(lap))
  if F64(apart) > F64(setup.beam_width_mm.units) / 2.0 { return false }

  angle = setup.beam_angle_deg.to_radians()
  down = bead.path * angle.cos()
  offset = point(setup, a, bead.path).offset_mm - F64(b.probe_um) / 1000.0
  ahead = if b.facing is :right { offset } else { -offset }
  if (ahead.hypot(down) - echo.path).abs() > F64(setup.tolerance_mm) + 0.01 * slack { return false }

  off_axis = (ahead.atan2(down).to_degrees() - setup.beam_angle_deg).abs() - 0.01 * slack
  strength = echo.strength - 0.001 * slack
  strength < 100.0
    and ((off_axis <= spread and strength < bead.strength)
      or (off_axis <= 2.0 * spread and strength < bead.strength / 2.0))
}
