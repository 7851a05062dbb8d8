// Corrects amplitudes for distance. A strength is a percentage of what the calibration block's
// reflector gives at the same length of path, so a flaw has the same strength near or far.
import ./beam { lanes }
import ./polyline { Polyline }
import ./setup { Setup }

pub type Calibration {
  reference: Polyline,
  // Beyond this, the correction is too small by an unknown amount.
  pub readonly last_path_um: F32,
  pub readonly reporting_level: F32,
}
  // Any setup gives such a curve, but only because small whole numbers are exact in an F32. The
  // prover doesn't know that, so it's checked here.
  where reference.is_amplitude_curve()
  claim 0.09 <= @reporting_level <= 10_001.0

pub fn Calibration.new(setup: Setup) -> Calibration {
  claim result.reporting_level == F32(F64(setup.reporting_level_percent))

  points = setup.reference_curve.map(point => (point.path_mm.units, Int(point.amplitude)))

  // allow(slow-guard): the curve is checked once in a run.
  Calibration {
    reference: Polyline(points),
    last_path_um: F32(points[points.size - 1].0),
    reporting_level: F32(F64(setup.reporting_level_percent)),
  }
}

pub inline fn Calibration.strengths(
  self,
  amplitudes: [u16; lanes],
  path_um: [F32; lanes],
) -> [F32; lanes] {
  claim every k in 0..lanes {
    identical(result[k], @strength_at(amplitudes[k], path_um[k]))
  }

  reference = @reference.at(path_um)
  var strengths = [F32(0); lanes]
  for k in 0..lanes { strengths[k] = strength(F32(amplitudes[k]), reference[k]) }
  strengths
}

inline fn strength(amplitude: F32, reference: F32) -> F32 { amplitude * 100.0 / reference }

// The strength that a sample is reported with.
pub spec fn Calibration.strength_at(self, amplitude: u16, path_um: F32) -> F32 {
  F32(amplitude) * 100.0 / @reference.value_at(path_um)
}

pub spec fn Calibration.is_quiet_limit(self, limit: u16, path_um: F32) -> Bool {
  opaque
  every amplitude: u16 {
    (amplitude > limit) == (@strength_at(amplitude, path_um) > @reporting_level)
  }
}

// Returns the greatest amplitude, at each length of path, that isn't above the reporting level.
pub inline fn Calibration.quiet_limits(self, path_um: [F32; lanes]) -> [u16; lanes] {
  proved require every path in path_um { 0.0 <= path <= 1e15 }

  claim every k in 0..lanes { @is_quiet_limit(result[k], path_um[k]) }

  reference = @reference.at(path_um)
  var limits = [u16(0); lanes]
  for k in 0..lanes {
    proof polyline.stays_in_range(@reference, path_um[k])
    limits[k] = quiet_limit(reference[k], @reporting_level)
  }

  limits
}

inline fn quiet_limit(reference: F32, level: F32) -> u16 {
  proved require 0.5 <= reference <= 70_000.0 and 0.09 <= level <= 10_001.0

  claim every amplitude: u16 {
    (amplitude > result) == (F32(amplitude) * 100.0 / reference > level)
  }

  // Only the amplitude that's nearest to the level is close enough for rounding to matter.
  nearest = i32((reference * level * 0.01 + 0.5).to_int_clamped(0, u16.max_value()))
  prove every amplitude: u16 {
    amplitude == nearest or (amplitude > nearest) == (F32(amplitude) * 100.0 / reference > level)
  }

  u16.wrap(if strength(F32(nearest), reference) > level { nearest -% 1 } else { nearest })
}
