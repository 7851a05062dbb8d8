// Corrects amplitudes for distance. A strength is a percentage of what the calibration block's
// reflector gives at the same length of path, so a flaw has the same strength near or far.
import ./beam { lanes }
import ./polyline { Polyline }
import ./setup { Setup }

pub type Calibration { reference: Polyline }

pub fn Calibration.new(setup: Setup) -> Calibration {
  points = setup.reference_curve.map(point => (point.path_mm.units, Int(point.amplitude)))
  Calibration { reference: Polyline(points) }
}

pub inline fn Calibration.strengths(
  self,
  amplitudes: [u16; lanes],
  path_um: [F32; lanes],
) -> [F32; lanes] {
  claim every k in 0..lanes {
    identical(result[k], @strength_at(amplitudes[k], path_um[k]))
  }

  reference = @reference.at(path_um)
  var strengths = [F32(0); lanes]
  for k in 0..lanes { strengths[k] = strength(F32(amplitudes[k]), reference[k]) }
  strengths
}

inline fn strength(amplitude: F32, reference: F32) -> F32 { amplitude * 100.0 / reference }

// The strength that a sample is reported with.
pub spec fn Calibration.strength_at(self, amplitude: u16, path_um: F32) -> F32 {
  F32(amplitude) * 100.0 / @reference.value_at(path_um)
}
