// Says which amplitudes are above the reporting level. A sample's F32 path and strength are too
// coarse to settle a tie, and round differently with each timing. So this goes by the sample's
// exact time, and works in F64.
import cpu/simd512
import ./beam { samples_by }
import ./scan { Interval, Time }
import ./setup { ReferencePoint, Setup }

// The level is raised by this much of itself, so that rounding can't take it below a tie.
const margin = 1e-9

// A straight part of the reference curve, for the samples up to `last_ps` after the pulse. It's
// measured in picometers, there and back, which an F64 holds exactly if the velocity is whole.
data Piece { last_ps: Int, from_pm: F64, amplitude: F64, slope: F64 }

pub type Level { pieces: List<Piece>, delay_ps: Size, pm_per_ps: F64, share_of_reference: F64 }
  claim @pieces.last() is some(piece) and piece.last_ps == Int.max_value()

pub spec fn Level.is_of(self, setup: Setup) -> Bool {
  identical(@share_of_reference, F64(setup.reporting_level_percent) / 100.0 * (1.0 + 1e-9))
}

pub fn Level.new(setup: Setup) -> Level {
  claim result.is_of(setup)

  (curve, delay_ps) = (setup.reference_curve, setup.delay_ps())
  var pieces = List<Piece>(), from = curve[0]
  for to in curve {
    travel_ps = (trip_pm(to) / setup.velocity_m_s).to_int() else panic("it's at most 20 ms")
    pieces.push(Piece(from, to, delay_ps + travel_ps))
    from = to
  }

  pieces.push(Piece(from, from, Int.max_value()))
  Level {
    pieces,
    delay_ps,
    pm_per_ps: setup.velocity_m_s,
    share_of_reference: F64(setup.reporting_level_percent) / 100.0 * (1.0 + margin),
  }
}

// The curve is flat beyond each end, where `from` and `to` are the same point.
fn Piece.new(from: ReferencePoint, to: ReferencePoint, last_ps: Int) -> Piece {
  rise = F64(to.amplitude - from.amplitude)
  slope = if from == to { 0.0 } else { rise / (trip_pm(to) - trip_pm(from)) }

  // A velocity that isn't whole rounds the path too, which a steep enough slope would magnify.
  allowance = 2.0 * F64.epsilon() * trip_pm(to) * slope.abs()
  Piece { last_ps, from_pm: trip_pm(from), amplitude: F64(from.amplitude) + allowance, slope }
}

fn trip_pm(point: ReferencePoint) -> F64 { F64(2_000_000 * point.path_mm.units) }

// The level, at a time after the pulse that's on this piece.
inline fn Level.amplitude_at(self, piece: Piece, time_ps: Size) -> F64 {
  past_pm = F64(time_ps - @delay_ps) * @pm_per_ps - piece.from_pm
  (piece.amplitude + past_pm * piece.slope) * @share_of_reference
}

spec fn is_quiet(amplitude: u16, level: F64) -> Bool { amplitude == 0 or F64(amplitude) <= level }

// A sample with this amplitude, this long after the pulse, is above the level. Nothing else about
// its shot comes into it.
pub spec fn Level.is_exceeded(self, amplitude: u16, time_ps: Size) -> Bool {
  opaque
  @pieces.first_where(it => time_ps <= it.last_ps) is some(piece)
    and not is_quiet(amplitude, @amplitude_at(piece, time_ps))
}

pub spec fn Level.is_quiet_limit(self, limit: u16, time_ps: Size) -> Bool {
  opaque
  every amplitude: u16 { (amplitude > limit) == @is_exceeded(amplitude, time_ps) }
}

// Each is the greatest amplitude that isn't above the level, for the sample that has its number.
pub spec fn Level.are_limits(self, start_ps: Time, interval_ps: Interval, limits: [u16]) -> Bool {
  limits.size <= 65_536
    and every sample, limit in limits { @is_quiet_limit(limit, start_ps + sample * interval_ps) }
}

// Sets the limits from sample number `from` on.
pub simd fn Level.set_limits(
  self,
  start_ps: Time,
  interval_ps: Interval,
  from: Size,
  edit limits: [u16],
) {
  require from <= limits.size <= 65_536
  proved require @are_limits(start_ps, interval_ps, limits[..from])

  claim limits.size == old limits.size and @are_limits(start_ps, interval_ps, limits)

  simd512.enable()

  var first = from
  for done, piece in @pieces {
    invariant first <= limits.size and @are_limits(start_ps, interval_ps, limits[..first])
    invariant every sample in first..limits.size {
      every it in @pieces[..done] { start_ps + sample * interval_ps > it.last_ps }
    }

    end = Int(samples_by(piece.last_ps, start_ps, interval_ps)).clamp(first, limits.size)
    for sample in first..end {
      limits[sample] = quiet_limit(@amplitude_at(piece, start_ps + sample * interval_ps))
    }

    first = end
  }
}

inline fn quiet_limit(level: F64) -> u16 {
  claim every amplitude: u16 { (amplitude <= result) == is_quiet(amplitude, level) }

  u16(level.to_int_clamped(0, u16.max_value()))
}
