// Folds a beam's zigzag into positions in the wall, a row of samples at a time.
//
// The zigzag repeats each time the beam gets back to the outer surface, so a point on it is kept as
// a phase: a u32 that's 0 at the outer surface, 2^31 at the inner one, and wraps once per round
// trip. That takes the place of a division, and loses no precision however many bounces there are.
import ./scan { Shot }
import ./setup { Setup }

// The number of samples that are worked on side by side.
pub const lanes = 16

pub const inner_surface_phase: u32 = 1 << 31

// The path of one shot's sound. Lengths are in micrometers.
pub type Beam {
  pub readonly wall_um: u32,
  probe_um: F32,
  offset_per_path: F32,
  first_path_um: F32,
  path_step_um: F32,
  // These two have 32 more bits of fraction, so that a long shot doesn't drift.
  first_phase: u64,
  phase_step: u64,
  lane_phases: [u32; lanes],
}

// Where a row of samples came from. One that came back before the sound had left the probe's wedge
// is placed where the beam enters the steel, with a path of 0.
pub data Positions {
  path_um: [F32; lanes],
  phase: [u32; lanes],
  depth_um: [u32; lanes],
  offset_um: [F32; lanes],
}

pub fn Beam.new(setup: Setup, shot: Shot) -> Beam {
  claim result.wall_um == setup.wall_mm.units

  // An echo's time covers the way there and the way back.
  path_um_per_ps = setup.velocity_m_s / 2e6
  first_path_um = F64(shot.start_ps - 1000 * setup.wedge_delay_us.units) * path_um_per_ps
  path_step_um = F64(shot.interval_ps) * path_um_per_ps

  angle = setup.beam_angle_deg.to_radians()
  trips_per_um = angle.cos() / F64(2 * setup.wall_mm.units)
  phase_step = fine_phase(path_step_um * trips_per_um)
  var lane_phases = [u32(0); lanes]
  for k in 0..lanes { lane_phases[k] = u32((phase_step *% u64(k)) >> 32) }

  Beam {
    wall_um: u32(setup.wall_mm.units),
    probe_um: F32(shot.probe_um),
    offset_per_path: F32(angle.sin() * F64(shot.facing.sign)),
    first_path_um: F32(first_path_um),
    path_step_um: F32(path_step_um),
    first_phase: fine_phase(first_path_um * trips_per_um),
    phase_step,
    lane_phases,
  }
}

// Drops the whole round trips, and returns what's left in units of 2^-64.
fn fine_phase(trips: F64) -> u64 {
  scaled = ((trips - trips.floor()) * F64(1 << 52)).to_int(0, 1 << 52)
    else panic("a fraction is from 0 to 1")
  u64(scaled) <<% 12
}

// Returns the positions of the row that begins at sample number `first`.
pub inline fn Beam.fold(self, first: u16) -> Positions {
  claim every depth in result.depth_um { depth <= @wall_um }

  row_phase = u32((@first_phase +% @phase_step *% u64(first)) >> 32)
  var path_um = [F32(0); lanes], offset_um = [F32(0); lanes]
  var phase = [u32(0); lanes], depth_um = [u32(0); lanes]
  for k in 0..lanes {
    path = @first_path_um + (F32(first) + F32(k)) * @path_step_um
    is_in_steel = path > 0.0
    path_um[k] = if is_in_steel { path } else { 0.0 }
    phase[k] = if is_in_steel { row_phase +% @lane_phases[k] } else { 0 }
    depth_um[k] = depth_at(phase[k], @wall_um)
    offset_um[k] = @probe_um + path_um[k] * @offset_per_path
  }

  Positions { path_um, phase, depth_um, offset_um }
}

inline fn depth_at(phase: u32, wall_um: u32) -> u32 {
  claim result <= wall_um

  from_outer_surface = min(phase, 0 -% phase)
  u32((u64(from_outer_surface) * u64(wall_um) + (1 << 30)) >> 31)
}
