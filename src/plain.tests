// The plain version, which the vector code is tested against. It works on one sample at a time, in
// millimeters and F64, and calls none of the program's code.
import ./scan { Shot }
import ./setup { Setup }

pub data Point { depth_mm: F64, offset_mm: F64, bounces: Int }

// This is negative while the sound is still in the wedge.
pub fn path_mm(setup: Setup, shot: Shot, sample: Int) -> F64 {
  time_us = F64(shot.start_ps + sample * shot.interval_ps) / 1e6 - F64(setup.wedge_delay_us)
  time_us * (setup.velocity_m_s / 1000.0) / 2.0
}

pub fn point(setup: Setup, shot: Shot, path: F64) -> Point {
  in_steel = max(path, 0.0)
  angle = setup.beam_angle_deg.to_radians()
  wall = F64(setup.wall_mm)
  down = in_steel * angle.cos()
  bounces = (down / wall).floor().to_int() else panic("the path is finite")
  last_leg = down - F64(bounces) * wall
  across = if shot.facing is :right { in_steel * angle.sin() } else { -in_steel * angle.sin() }
  Point {
    depth_mm: if bounces % 2 == 0 { last_leg } else { wall - last_leg },
    offset_mm: F64(shot.probe_um) / 1000.0 + across,
    bounces,
  }
}

fn interpolate(points: [(F64, F64)], x: F64) -> F64 {
  if x <= points[0].0 { return points[0].1 }
  for i in 1..points.size {
    (x0, y0) = points[i - 1]
    (x1, y1) = points[i]
    if x <= x1 { return y0 + (y1 - y0) * (x - x0) / (x1 - x0) }
  }

  points[points.size - 1].1
}

pub fn strength(setup: Setup, path: F64, amplitude: u16) -> F64 {
  curve = setup.reference_curve.map(point => (F64(point.path_mm), F64(point.amplitude)))
  100.0 * F64(amplitude) / interpolate(curve, path)
}
