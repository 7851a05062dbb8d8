// Says whether a bead sample explains a weaker echo, as the same reflector heard by the edge of the
// beam. Paths are unfolded here, so each is one straight line that starts on the outer surface.
import ./scan { Shot }
import ./setup { Setup, SpreadAngle }

// An echo that's as strong as the reference is never put down to spread.
pub const reference_percent: F32 = 100.0

// A sample's path. `entry_um` is where it enters the steel, and grows the way that the probe faces.
pub data Ray { around_um: u32, entry_um: i32, path_um: F32, strength: F32 }

pub inline fn Ray.new(shot: Shot, path_um: F32, strength: F32) -> Ray {
  Ray {
    around_um: u32(shot.around_um),
    entry_um: i32(shot.probe_um * shot.facing.sign),
    path_um,
    strength,
  }
}

// Shots that face the same way have parallel beams, so a place is measured along and across them.
pub data Place { along_um: F64, across_um: F64 }

// How far the beam spreads. The slopes are those of the setup's angle, and of twice that.
pub type Cone {
  pub readonly lap_um: Size,
  pub readonly beam_width_um: Size,
  pub readonly tolerance_um: F64,
  sine: F64,
  cosine: F64,
  inner_slope: F64,
  outer_slope: F64,
}

pub fn Cone.new(setup: Setup, spread_deg: SpreadAngle) -> Cone {
  angle = setup.beam_angle_deg.to_radians()
  Cone {
    lap_um: setup.lap_um(),
    beam_width_um: setup.beam_width_mm.units,
    tolerance_um: F64(setup.tolerance_mm.units),
    sine: angle.sin(),
    cosine: angle.cos(),
    inner_slope: spread_deg.to_radians().tan(),
    outer_slope: (2.0 * spread_deg).to_radians().tan(),
  }
}

pub inline fn Cone.start_of(self, ray: Ray) -> Place {
  Place { along_um: F64(ray.entry_um) * @sine, across_um: F64(ray.entry_um) * @cosine }
}

pub inline fn Cone.end_of(self, ray: Ray) -> Place {
  start = @start_of(ray)
  Place { ..start, along_um: start.along_um + F64(ray.path_um) }
}

// The two have to be from shots that had good contact, and that face the same way.
pub fn Cone.explains(self, bead: Ray, echo: Ray) -> Bool {
  claim if result { echo.strength < 100.0 and echo.strength < bead.strength }
  claim if result { @is_beside(bead.around_um, echo.around_um) }

  (start, end) = (@start_of(echo), @end_of(bead))
  (along_um, across_um) = (end.along_um - start.along_um, (end.across_um - start.across_um).abs())
  @is_beside(bead.around_um, echo.around_um)
    and (length(along_um, across_um) - F64(echo.path_um)).abs() <= @tolerance_um
    and @is_weak_enough(echo.strength, bead.strength, along_um, across_um)
}

// They're at most half a beam's width apart, by the shorter way around the pipe.
pub inline fn Cone.is_beside(self, a_um: u32, b_um: u32) -> Bool {
  apart_um = (Int(a_um) - b_um).abs()
  2 * min(apart_um, @lap_um - apart_um) <= @beam_width_um
}

// The bead is this far along the echo's beam, and this far off its axis. Every limit on strength
// belongs here, since the index of bead samples uses this to pass over many at once.
pub inline fn Cone.is_weak_enough(
  self,
  strength: F32,
  bead_strength: F32,
  along_um: F64,
  across_um: F64,
) -> Bool {
  strength < reference_percent
    and strength < bead_strength
    and (across_um <= along_um * @inner_slope
      or (across_um <= along_um * @outer_slope and 2.0 * strength < bead_strength))
}

pub inline fn length(along_um: F64, across_um: F64) -> F64 {
  (along_um * along_um + across_um * across_um).sqrt()
}
