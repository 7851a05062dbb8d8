// Corrects amplitudes for distance. A strength is a percentage of what the calibration block's
// reflector gives at the same length of path, so a flaw has the same strength near or far.
import ./beam { lanes }
import ./polyline { Polyline }
import ./setup { Setup }

pub type Calibration {
  reference: Polyline,
  // Beyond this, the correction is too small by an unknown amount.
  pub readonly last_path_um: F32,
  pub readonly reporting_level: F32,
}

pub fn Calibration.new(setup: Setup) -> Calibration {
  points = setup.reference_curve.map(point => (point.path_mm.units, Int(point.amplitude)))
  Calibration {
    reference: Polyline(points),
    last_path_um: F32(points[points.size - 1].0),
    reporting_level: F32(F64(setup.reporting_level_percent)),
  }
}

// `amplitudes` has a little-endian u16 for each lane.
pub inline fn Calibration.strengths(self, amplitudes: [u8], path_um: [F32; lanes]) -> [F32; lanes] {
  require amplitudes.size == 2 * lanes

  reference = @reference.at(path_um)
  var strengths = [F32(0); lanes]
  for k in 0..lanes {
    strengths[k] = F32(amplitudes.load_le16(2 * k)) * 100.0 / reference[k]
  }

  strengths
}
