// Corrects amplitudes for distance. A strength is a percentage of what the calibration block's
// reflector gives at the same length of path, so a flaw has the same strength near or far.
import ./beam { lanes }
import ./polyline { Polyline }
import ./setup { Setup }

pub type Calibration {
  reference: Polyline,
  // Beyond this, the correction is too small by an unknown amount.
  pub readonly last_path_um: F32,
  pub readonly reporting_level: F32,
}

pub fn Calibration.new(setup: Setup) -> Calibration {
  points = setup.reference_curve.map(point => (point.path_mm.units, Int(point.amplitude)))
  Calibration {
    reference: Polyline(points),
    last_path_um: F32(points[points.size - 1].0),
    reporting_level: F32(F64(setup.reporting_level_percent)),
  }
}

pub inline fn Calibration.strengths(
  self,
  amplitudes: [u16; lanes],
  path_um: [F32; lanes],
) -> [F32; lanes] {
  reference = @reference.at(path_um)
  var strengths = [F32(0); lanes]
  for k in 0..lanes { strengths[k] = strength(F32(amplitudes[k]), reference[k]) }
  strengths
}

inline fn strength(amplitude: F32, reference: F32) -> F32 { amplitude * 100.0 / reference }

// Returns the greatest amplitude, at each length of path, that isn't above the reporting level.
pub inline fn Calibration.quiet_limits(self, path_um: [F32; lanes]) -> [u16; lanes] {
  reference = @reference.at(path_um)
  var limits = [u16(0); lanes]
  for k in 0..lanes {
    // Only the amplitude that's nearest to the level is close enough for rounding to matter.
    nearest = (reference[k] * @reporting_level * 0.01).round_half_even()
    limit = if strength(nearest, reference[k]) > @reporting_level { nearest - 1.0 } else { nearest }
    limits[k] = u16(limit.to_int_clamped(0, u16.max_value()))
  }

  limits
}
